// Clicks and taps in the net, single and double. One click's events come in this order:
//
// 1. pointerdown, at the page, to `press`, which notes where it is and what the view is.
// 2. mousedown, at the page, to `mouse_down`. A finger's comes after step 3 instead.
// 3. pointerup, at the frame, which zooms if it's the second of two. Then at the page, to `lift`.
// 4. click, at the board, to `in_net`, which drops the held balloon or chooses what's there.
// 5. The same click, or one on a zoom button, at the stage, to `on_stage`.
//
// A double click is all five steps twice. If the first click drops a balloon, the second is its
// *echo*, and mustn't do anything. The frame can't be told to skip a double click, so whenever it
// may have zoomed for a drop, `put_view_back` undoes that. There are three such times:
//
// - At step 3, the frame has taken the echo for the second of two.
// - At step 4, it has taken the drop itself for the second of two.
// - At step 5, the echo has pressed a zoom button.
//
// A screen reader can send a click straight to one of the net's buttons, with none of those steps.
// That goes to `on_gap_button` or `on_balloon_button`.
import extra/gestures { Taps }
import extra/zoomable { Zoom }
import ./attention
import ./gap { Gap }
import ./layout { Point, filled_gap_at }
import ./play
import ./pointer
import ./viewport

// Where in the net the latest press began. By the time of its click, the frame may have zoomed.
var pressed: Point? = none

// These have seen just one tap, the latest that was made with a balloon held.
var taps = Taps.new()

// The view as that tap began, and then as its drop left it.
var kept_view = Zoom.new()

// This lasts from a drop until a click that isn't its echo.
var has_dropped = false

// Step 1.
pub fn press(event: PointerEvent) {
  @pressed = pointer.point_in_net(pointer.position_of(event))
  if play.held is not none { @kept_view = viewport.zoom }
}

// Step 2. The last drop gives the focus to Next net, and its echo would take that away.
pub fn mouse_down(event: PointerEvent) {
  if is_echo(event) { event.prevent_default() } else { @has_dropped = false }
}

// Step 3.
pub fn lift(event: PointerEvent) {
  if is_echo(event) { put_view_back() }
  if play.held is none { return }
  @taps = Taps.new()
  _ = @taps.is_double(in_window(event))
}

// Step 4.
pub fn in_net(event: PointerEvent) {
  point = @pressed else return
  filled = filled_gap_at(play.game.net, point)

  // The edge of a balloon counts as part of the gap beside it, but only for a drop.
  if pointer.playable_gap_at(point) is some(gap) and (filled is none or play.held is not none) {
    in_gap(event, gap)
  } else if not is_echo(event) {
    attention.choose(filled)
  }
}

fn in_gap(event: PointerEvent, gap: Gap) {
  if play.held is not none {
    drop_in(event, gap)
  } else if not is_echo(event) {
    attention.choose(gap)
  }
}

fn drop_in(event: PointerEvent, gap: Gap) {
  // `lift` has just noted this click's own tap, unless it's a screen reader's, which kept no view.
  if closely_follows_tap(event) { put_view_back() }
  play.drop_in(gap)
  @kept_view = viewport.zoom
  @has_dropped = true
}

// Step 5. The last drop can shrink the stage, and slide a zoom button under its echo. A click
// that's later, or somewhere else, was meant for that button.
pub fn on_stage(event: PointerEvent) {
  if is_echo(event) and closely_follows_tap(event) { put_view_back() }
}

// These two keep a screen reader's click from the board, which would go by an earlier press.
pub fn on_gap_button(event: PointerEvent, gap: Gap) {
  event.stop_propagation()
  in_gap(event, gap)
}

pub fn on_balloon_button(event: PointerEvent, gap: Gap) {
  event.stop_propagation()
  attention.choose(gap)
}

fn put_view_back() { viewport.show(@kept_view) }

// A mouse's double click can be slower than a double tap, and not every browser counts taps.
fn is_echo(event: PointerEvent) -> Bool {
  @has_dropped and play.held is none and (event.click_count > 1 or closely_follows_tap(event))
}

fn closely_follows_tap(event: PointerEvent) -> Bool {
  var trial = copy @taps
  trial.is_double(in_window(event))
}

// Each handler measures `x` and `y` from its own element, which a drop may move.
fn in_window(event: PointerEvent) -> PointerEvent {
  PointerEvent { ..event, x: event.client_x, y: event.client_y }
}
