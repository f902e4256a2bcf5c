// The title, and the buttons that aren't part of a game.
import icons { Icon }
import ./fleet { NetChooser }
import ./levels { Level }
import ./play

var is_choosing = false

pub fn show_nets() { @is_choosing = true }

pub view Masthead() {
  live level = play.attempt.level

  <header>
    <hgroup>
      <h1>"A Sky Full of Balloons"</h1>
      <p id="level">"Net {Int(@level) + 1} of {Level.all.size} · {@level.title}"</p>
    </hgroup>
    <div class="buttons">
      <button aria-label="Your sky" on.click={show_nets()}>
        <Icon name={icons.cloud_sun}/><span class="caption">"Your sky"</span>
      </button>
    </div>
  </header>
  if @is_choosing { <NetChooser on.close={@is_choosing = false}/> }
}
