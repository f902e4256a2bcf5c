// A drop's echo is the second click or tap of a double one, and mustn't do anything. Zoomable can't
// be told to skip a double click, so the view is put back as soon as it has zoomed.
import extra/gestures { Taps }
import extra/zoomable { Zoom }
import ./gap { Gap }
import ./play
import ./viewport

// These have seen just one tap, the latest that was made with a balloon held.
var taps = Taps.new()

// The view as that tap began, and then as its drop left it.
var kept_view = Zoom.new()

// This lasts from a drop until a click that isn't its echo.
var has_dropped = false

// A mouse's double click can be slower than a double tap, and not every browser counts taps.
pub fn is_echo(event: PointerEvent) -> Bool {
  @has_dropped and play.held is none and (event.click_count > 1 or closely_follows_tap(event))
}

fn closely_follows_tap(event: PointerEvent) -> Bool {
  var trial = copy @taps
  trial.is_double(in_window(event))
}

// Each handler measures `x` and `y` from its own element, which a drop may move.
fn in_window(event: PointerEvent) -> PointerEvent {
  PointerEvent { ..event, x: event.client_x, y: event.client_y }
}

pub fn press() {
  if play.held is not none { @kept_view = viewport.zoom }
}

// The last drop gives the focus to Next net, and its echo would take that away.
pub fn mouse_down(event: PointerEvent) {
  if is_echo(event) { event.prevent_default() } else { @has_dropped = false }
}

// By now the frame has heard this, and has zoomed if it ends a double click.
pub fn lift(event: PointerEvent) {
  if is_echo(event) { viewport.show(@kept_view) }
  if play.held is none { return }
  @taps = Taps.new()
  _ = @taps.is_double(in_window(event))
}

// The last drop can shrink the stage, and slide a zoom button under its echo.
pub fn after_click(event: PointerEvent) {
  if is_echo(event) and closely_follows_tap(event) { viewport.show(@kept_view) }
}

// Drops the held balloon by a click, which the frame may itself have taken for the second of two.
pub fn drop_in(gap: Gap, click: PointerEvent) {
  if closely_follows_tap(click) { viewport.show(@kept_view) }
  play.drop_in(gap)
  @kept_view = viewport.zoom
  @has_dropped = true
}
