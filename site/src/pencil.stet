// The pencil's buttons, and how its sketches look.
import icons { Icon }
import ./layout { Disc, disc_of, net_radius }
import ./play

// A sketch is drawn at this radius and then scaled, as a balloon is.
const drawn_radius = 50.0

// These lie on the stage, where a short phone shows them without a scroll.
pub view PencilCase() {
  <div class="beside-zoom-buttons">
    <div id="pencil-case">
      <button class="small plain" aria-pressed={play.is_penciling} on.click={play.toggle_pencil()}>
        <Icon name={icons.pencil}/>"Pencil"
      </button>
      if play.is_penciling {
        <button class="small plain" disabled={play.sketches.is_empty()} on.click={play.inflate()}>
          "Inflate"
        </button>
      }
    </div>
  </div>
}

// This covers the net's air while the pencil is on.
pub view GraphPaper() {
  <pattern id="squares" width="50" height="50" patternUnits="userSpaceOnUse">
    <path class="square" d="M0 0 H50 V50 H0 Z"/>
  </pattern>
  <circle class="paper" r={net_radius} fill="url(#squares)"/>
}

pub view Sketches() {
  // With the pencil off, a held balloon has its true size, and an outline would be its measure.
  live has_outlines = play.is_penciling or play.held is none

  <g id="sketches" class.faint={not play.is_penciling}>
    <pattern
      id="hatching"
      width="12"
      height="12"
      patternUnits="userSpaceOnUse"
      patternTransform="rotate(40)"
    >
      <path class="hatch" d="M6 0 V12"/>
    </pattern>
    for sketch in play.sketches key sketch.gap.balloon().place() {
      <g class="sketch" class.shown={play.is_penciling and play.shown == sketch.gap}>
        <SketchedBalloon
          number={sketch.number}
          disc={disc_of(play.rim, sketch.gap.balloon())}
          has_outline={@has_outlines}
        />
      </g>
    }
  </g>
}

// The hatching tells it from a ring, and from a balloon.
view SketchedBalloon(number: Int, disc: Disc, has_outline: Bool) {
  scale = disc.radius / drawn_radius
  font = min(16.0 + 32.0 / scale, if number < 100 { 54.0 } else { 42.0 })

  <g transform="translate({disc.center.x} {disc.center.y}) scale({scale})">
    if has_outline {
      <circle class="shade" r={drawn_radius}/>
      <circle
        class="outline"
        r={drawn_radius}
        fill="url(#hatching)"
        stroke-width={min(4.0 / scale, 6.0)}
      />
    }
    <text dy="0.35em" font-size={font}>{number}</text>
  </g>
}
