// The net that's being filled.
import page { Window }
import ./attention
import ./balloon { Balloon }
import ./circle { Circle }
import ./click
import ./drag
import ./flight { Lace }
import ./gap { Gap }
import ./layout { Disc, disc_of, dot_in, outline_of, radius_of }
import ./pencil { GraphPaper, Sketches }
import ./play
import ./pointer
import ./rigging { Mesh, Rigging, Tag }
import ./sketch { penciled_on }
import ./viewport
import ./words { whereabouts }

pub view Board() {
  <div
    role="presentation"
    on.pointermove={pointer.hover(event)}
    on.pointerleave={pointer.leave()}
    on.click={click.in_net(event)}
    on.focusin={viewport.follow_focus()}
  >
    <Drawing/>
  </div>
}

view Drawing() {
  live lit: Gap? = if play.shown is some(gap) and play.playable_net.is_open(gap) {
    gap
  } else {
    none
  }

  live sketched = if play.is_penciling { play.sketches.map(sketch => sketch.gap) } else { [] }

  <svg
    id="net"
    viewBox="-530 -540 1060 1240"
    role="group"
    aria-label="The net"
    class.choosing={play.held is not none}
    class.aiming={attention.aimed is not none}
  >
    <Mesh/>
    if play.is_penciling { <GraphPaper/> }
    if @lit is some(gap) { <path class="lit" d={outline_of(play.rim, gap)}/> }
    for balloon in play.game.net.balloons() key balloon.place() {
      <g class="placed"><Balloon number={balloon.number} disc={disc_of(play.rim, balloon)}/></g>
    }
    <Sketches/>
    <Rigging/>
    <Tag number={play.rim.number}/>
    if play.knows_pattern and play.shown is some(gap) { <Rings gap={gap}/> }
    if play.game.is_won() {
      <Lace net={play.game.net}/>
    } else {
      for gap in play.playable_net.open_gaps().sorted_by(gap => gap.number()) + @sketched
          key gap.balloon().place() {
        <GapButton gap={gap}/>
      }
    }
    for gap in play.game.net.filled key gap.balloon().place() { <BalloonButton gap={gap}/> }
    if play.hinted is some(gap) { <Beacon gap={gap}/> }
    if play.news is :dropped(number, gap) and gap.judge(number) != :fits {
      <Misfit number={number} gap={gap}/>
    }
  </svg>
}

// Marks the circles in the notebook's sum, or the balloon that the sum came to.
view Rings(gap: Gap) {
  if not play.game.net.filled.has(gap) {
    <Ring circle={gap.a}/>
    <Ring circle={gap.b}/>
    <Ring circle={gap.c}/>
    <Ring circle={gap.far} is_far={true}/>
  } else {
    <Ring circle={gap.balloon()}/>
  }
}

view Ring(circle: Circle, is_far: Bool = false) {
  disc = disc_of(play.rim, circle)
  width = if circle == play.rim { 11.0 } else { min(disc.radius * 0.14, 7.0) }
  radius = (disc.radius - width / 2.0).abs()

  <g
    class="ring"
    class.far={is_far}
    transform="translate({disc.center.x} {disc.center.y})"
    stroke-width={width}
  >
    <circle r={radius} stroke="#26173f"/>
    <circle r={radius} stroke="#fff" stroke-dasharray={if is_far { width * 2.5 } else { 0.0 }}/>
  </g>
}

// This dot marks a gap, and is its button for the keyboard and for screen readers. A pointer goes
// through it, to the board, so its `on.click` is for a screen reader alone. It's still there,
// unpainted, under a cross. With the pencil on, a sketch is the button for its gap.
view GapButton(gap: Gap) {
  live room = disc_of(play.rim, gap.balloon())
  live penciled = penciled_on(play.sketches, gap.balloon())
  live is_sketch = play.is_penciling and @penciled is not none
  live name = if @is_sketch and @penciled is some(number) { "Sketch {number}" } else { "Gap" }
  live is_crossed_out = play.is_crossed_out(gap)
  live ending = if @is_crossed_out { ", too small for your hand" } else { "" }
  live dot = dot_in(@room, has_number: @penciled is not none and not @is_sketch)
  var has_focus = false

  // The keyboard holds a balloon up to the gap, as a pointer does, so that it can be judged by eye.
  // Held up to a sketch's outline, it would give the answer away. In a drag, it would show twice.
  live has_preview = @has_focus and not play.is_penciling and not drag.is_under_way

  fn choose_by_key(event: KeyEvent) {
    if event.repeat { return }
    if play.held is not none { Window.focus_match("#hand button:enabled", 0) }
    play.drop_in(gap)
  }

  if @has_preview and play.held is some(number) {
    <g class="offered" aria-hidden="true"><BalloonOver number={number} gap={gap}/></g>
  }
  <circle
    class={if @is_sketch { "sketched" } else { "gap" }}
    class.hinted={play.hinted == gap}
    class.crossed={@is_crossed_out}
    cx={@dot.center.x}
    cy={@dot.center.y}
    r={if @is_sketch { @room.radius } else { @dot.radius }}
    role="button"
    tabindex="0"
    aria-label="{@name} {whereabouts(play.rim, gap, sketches: play.sketches)}{@ending}"
    on.focus={
      @has_focus = true
      attention.aim(gap)
    }
    on.blur={
      @has_focus = false
      attention.aim(none)
    }
    on.click={click.on_gap_button(event, gap)}
    on.keydown.enter.prevent={choose_by_key(event)}
    on.keydown.space.prevent={choose_by_key(event)}
  />
  if @is_crossed_out { <Cross dot={@dot}/> }
}

// It fits within the dot that it replaces, and so stays inside its gap.
view Cross(dot: Disc) {
  <path
    class="cross"
    d="M-0.6 -0.6 L0.6 0.6 M-0.6 0.6 L0.6 -0.6"
    transform="translate({dot.center.x} {dot.center.y}) scale({dot.radius})"
  />
}

// This chooses a placed balloon. A pointer goes through it too, so its keys are for the keyboard,
// and its `on.click` is for a screen reader.
view BalloonButton(gap: Gap) {
  disc = disc_of(play.rim, gap.balloon())

  <circle
    class="filled"
    cx={disc.center.x}
    cy={disc.center.y}
    r={disc.radius}
    role="button"
    tabindex="0"
    aria-label="Balloon {gap.number()} {whereabouts(play.rim, gap)}"
    on.click={click.on_balloon_button(event, gap)}
    on.keydown.enter.prevent={attention.choose(gap)}
    on.keydown.space.prevent={attention.choose(gap)}
  />
}

view Beacon(gap: Gap) {
  disc = disc_of(play.rim, gap.balloon())

  <circle class="beacon" cx={disc.center.x} cy={disc.center.y} r={min(disc.radius + 14.0, 44.0)}/>
}

// A rejected balloon shows in the gap at its true size for a moment, so that the player sees why.
view Misfit(number: Int, gap: Gap) {
  <g class="misfit verdict-{gap.judge(number).name}" aria-hidden="true">
    <BalloonOver number={number} gap={gap}/>
    <path class="refusing" d={outline_of(play.rim, gap)}/>
  </g>
}

// A balloon at its true size, over the middle of a gap that it may not fit.
view BalloonOver(number: Int, gap: Gap) {
  center = disc_of(play.rim, gap.balloon()).center

  <Balloon number={number} disc={Disc { center, radius: radius_of(play.rim, number) }}/>
}
