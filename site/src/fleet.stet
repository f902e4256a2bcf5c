// The nets in miniature: far off in the sky once they've flown, and in the list to choose from.
import icons { Icon }
import widgets/dialog
import ./attempt { Star }
import ./flight { Threads }
import ./lace { lace_of }
import ./layout { net_radius }
import ./levels { Level }
import ./play
import ./rigging { Rigging }
import ./saves

// Anything finer would be less than a pixel across.
const finest_lace = 7.0

pub view DistantNets() {
  <div id="distant" aria-hidden="true">
    for level in saves.logbook.flown() {
      if level == play.attempt.level { continue }
      <div class="drifting spot-{Int(level)}" style.animation-delay="{-3 * Int(level)}s">
        <Miniature level={level} is_full={true}/>
      </div>
    }
  </div>
}

pub view NetChooser(on.close) {
  fn choose(level: Level) {
    play.open(level)
    on.close()
  }

  <dialog.Dialog class="chooser" aria-label="Your sky" on.close={on.close()}>
    <header>
      <hgroup>
        <h2>"Your sky"</h2>
        <p id="nets-aloft">"{saves.logbook.flown().size} of {Level.all.size} nets aloft"</p>
      </hgroup>
      <button class="ghost icon" aria-label="Close" on.click={on.close()}>
        <Icon name={icons.x}/>
      </button>
    </header>
    <div class="nets">
      for level in Level.all { <NetButton level={level} on.choose={choose(level)}/> }
    </div>
  </dialog.Dialog>
}

view NetButton(level: Level, on.choose) {
  live stars = saves.logbook.stars(level)

  <button
    class="plain"
    aria-label="{level.title}, {@stars.with_noun("star", "stars")}"
    aria-current={level == play.attempt.level}
    on.click={on.choose()}
  >
    <Miniature level={level} is_full={@stars > 0}/>
    <span>"{Int(level) + 1}. {level.title}"</span>
    <span class="stars">
      for star in Star.all {
        <span class.earned={Int(star) < @stars}><Icon name={icons.star}/></span>
      }
    </span>
  </button>
}

view Miniature(level: Level, is_full: Bool) {
  live net = level.net()
  live lace = if is_full { lace_of(@net, finest_lace) } else { [] }

  <svg
    class="miniature"
    class.waiting={not is_full}
    viewBox="-520 -520 1040 1200"
    aria-hidden="true"
  >
    <circle r={net_radius} fill="#241c52"/>
    <Threads rim={@net.rim} circles={@net.balloons() + @lace}/>
    <circle r={net_radius} fill="url(#sheen)" opacity="0.6"/>
    <Rigging/>
  </svg>
}
