// Dragging a balloon from the hand. The browser sends its events in this order, and sends them to
// the balloon's Handle wherever the pointer has gone:
//
// 1. pointerdown, to `press`. This may still be a click.
// 2. pointermove, to `move`. Once the pointer has gone far enough, it picks the balloon up, and
//    pointer.stet draws it and aims it.
// 3. pointerup, to `lift`, which drops it. Or else pointercancel, to `cancel`, which doesn't.
// 4. The same event, as it reaches the page, to `end`.
// 5. click, to `choose`, which ignores it.
import extra/gestures
import ./layout { Point }
import ./play
import ./pointer

// A dragged balloon floats this many pixels above a finger, which would otherwise hide it.
const finger_clearance = 56.0

// The id of the pointer that's dragging. A Handle can't keep this, since it may be gone before its
// drag ends, as when another tab flies the net.
var dragger: Int? = none
pub live is_under_way = @dragger is not none

// A button that its balloon can be dragged from. `on.choose` hears any click that isn't the end of
// a drag, and is told whether it came from the keyboard.
pub view Handle(number: Int, children: view(), on.choose: Bool, ...button) {
  var pointers = gestures.Pointers.new()

  // Each Handle has its own, since two fingers can be on two balloons. It lasts until the next
  // press, so that it's still true at step 5.
  var press_became_drag = false

  fn press(event: PointerEvent) {
    @press_became_drag = false
    if event.button == 0 and play.game.hand.has(number) { @pointers.press(event) }
  }

  // From here on, Escape or a second finger may have taken the balloon away.
  fn move(event: PointerEvent) {
    if @pointers.move(event) is none { return }
    if not @press_became_drag { play.pick(number) }
    @press_became_drag = true
    if play.held == number { carry(event) }
  }

  fn lift(event: PointerEvent) {
    @pointers.lift(event)
    if not @press_became_drag { return }
    if play.held == number { let_go() } else if play.held is none { pointer.leave() }
  }

  fn cancel(event: PointerEvent) {
    @pointers.cancel(event)
    if @press_became_drag { abandon() }
  }

  fn choose(event: PointerEvent) {
    is_from_keyboard = event.click_count == 0
    if is_from_keyboard or not @press_became_drag { on.choose(is_from_keyboard) }
  }

  <button
    ...
    on.pointerdown={press(event)}
    on.pointermove={move(event)}
    on.pointerup={lift(event)}
    on.pointercancel={cancel(event)}
    on.click={choose(event)}
  >
    children()
  </button>
}

fn carry(event: PointerEvent) {
  @dragger = event.id
  clearance = if event.touch { finger_clearance } else { 0.0 }
  pointer.move_to(Point { x: event.client_x, y: event.client_y - clearance })
}

// A balloon that isn't over a gap goes back to the hand, and that's not a miss.
fn let_go() {
  if pointer.gap_under_balloon() is some(gap) { play.drop_in(gap) }
  abandon()
}

fn abandon() {
  play.put_down()
  pointer.leave()
}

pub fn end(event: PointerEvent) {
  if @dragger == event.id { @dragger = none }
}
