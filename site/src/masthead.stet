// The title, and the buttons that aren't part of a game.
import icons { Icon }
import ./fleet { NetChooser }
import ./help { Help }
import ./levels { Level }
import ./play
import ./sound

var is_choosing = false

pub fn show_nets() { @is_choosing = true }

pub view Masthead() {
  var is_reading = false
  live level = play.attempt.level
  live sound_label = if sound.is_on { "Turn sound off" } else { "Turn sound on" }

  <header class="masthead">
    <hgroup>
      <h1>"A Sky Full of Balloons"</h1>
      <p id="level">"Net {Int(@level) + 1} of {Level.all.size} · {@level.title}"</p>
    </hgroup>
    <div class="buttons">
      <button aria-label="Your sky" on.click={show_nets()}>
        <Icon name={icons.cloud_sun}/><span class="caption">"Your sky"</span>
      </button>
      <button
        class="icon"
        aria-label="How to play"
        data-tip="How to play"
        on.click={@is_reading = true}
      >
        <Icon name={icons.circle_question_mark}/>
      </button>
      <button
        class="icon"
        aria-label={@sound_label}
        data-tip={@sound_label}
        on.click={sound.toggle()}
      >
        <Icon name={if sound.is_on { icons.volume_2 } else { icons.volume_x }}/>
      </button>
    </div>
  </header>
  if @is_reading { <Help on.close={@is_reading = false}/> }
  if @is_choosing { <NetChooser on.close={@is_choosing = false}/> }
}
