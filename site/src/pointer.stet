// Where the pointer is: the gap that it aims at, and the held balloon that follows it. What a press
// does is in click.stet and drag.stet.
import page { Window }
import ./attention
import ./balloon { LooseBalloon }
import ./gap { Gap }
import ./layout { Point, filled_gap_at, gap_at, net_radius, radius_of }
import ./play

// Where the held balloon is drawn, in the window's pixels, in a hover or a drag alike.
data Carry { center: Point, net_width: F64 }

var carry: Carry? = none

// The net is measured each time, since it can be zoomed.
fn net_box() -> page.Rect? { page.rect("#net .air") }

// A zoom changes the held balloon's size while the pointer rests, and may take several frames.
task follow_zoom {
  run while @carry is not none and play.held is not none

  loop {
    _ = await Window.next_frame()
    if net_box() is some(box) and edit @carry is some(carry) { carry.net_width = box.width }
  }
}

fn is_over(selector: Str, position: Point) -> Bool {
  box = page.rect(selector) else return false
  box.x <= position.x < box.x + box.width and box.y <= position.y < box.y + box.height
}

// A zoomed net reaches behind the panels and the buttons, but only what shows can be pointed at.
pub fn point_in_net(position: Point) -> Point? {
  if not is_over(".zoomable-frame", position) { return none }
  if is_over(".zoomable-buttons", position) or is_over("#pencil-case", position) { return none }

  box = try net_box()
  scale = 2.0 * net_radius / box.width
  Point {
    x: (position.x - box.x) * scale - net_radius,
    y: (position.y - box.y) * scale - net_radius,
  }
}

pub fn playable_gap_at(point: Point) -> Gap? {
  if play.game.is_won() { return none }

  // The pencil can also write over a sketch.
  if filled_gap_at(play.playable_net, point) is some(gap) and not play.game.net.filled.has(gap) {
    return gap
  }

  gap_at(play.playable_net, point)
}

fn gap_under(position: Point) -> Gap? { playable_gap_at(try point_in_net(position)) }

pub fn gap_under_balloon() -> Gap? { gap_under(try @carry?.center) }

pub fn position_of(event: PointerEvent) -> Point { Point { x: event.client_x, y: event.client_y } }

pub fn move_to(position: Point) {
  @carry = net_box().map(box => Carry { center: position, net_width: box.width })
  attention.aim(gap_under(position))
}

pub fn hover(event: PointerEvent) {
  if not event.touch { move_to(position_of(event)) }
}

pub fn leave() {
  @carry = none
  attention.aim(none)
}

// The held balloon is shown at its true size, so that it can be judged by eye. The pencil only
// carries its number, since a balloon over a sketch's outline would give the answer away.
pub view CarriedBalloon() {
  number = play.held else return

  if play.is_penciling and @carry is some(carry) {
    <div id="nib" style.left="{carry.center.x}px" style.top="{carry.center.y}px" aria-hidden="true">
      {number}
    </div>
  } else if @carry is some(carry) {
    <div
      id="carried"
      style.left="{carry.center.x}px"
      style.top="{carry.center.y}px"
      style.width="{carry.net_width * radius_of(play.rim, number) / net_radius}px"
    >
      <LooseBalloon number={number}/>
    </div>
  }
}
