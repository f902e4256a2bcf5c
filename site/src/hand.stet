// The balloons that are still to be placed.
import icons { Icon }
import page { Window }
import extra/gestures
import ./balloon { LooseBalloon }
import ./play
import ./pointer
import ./sketch { times_sketched }

pub view Hand() {
  <header>
    <h2>"Your hand"</h2>
    <p id="remaining">"{play.game.hand.size} to place"</p>
  </header>

  // A placed balloon keeps its slot, so that the others don't move under the pointer.
  <div id="hand" role="group" aria-label="Your balloons">
    for number in play.game.dealt_numbers() { <Slot number={number}/> }
  </div>
}

view Slot(number: Int) {
  live count = play.game.hand.count(other => other == number)
  live penciled = times_sketched(play.sketches, number)
  var pointers = gestures.Pointers.new()

  // This outlasts the drag, since the browser follows a drag with a click that has to be ignored.
  var has_dragged = false

  fn press(event: PointerEvent) {
    @has_dragged = false
    if event.button == 0 and @count > 0 { @pointers.press(event) }
  }

  fn move(event: PointerEvent) {
    if @pointers.move(event) is none { return }
    if not @has_dragged { play.pick(number) }
    @has_dragged = true
    if play.held == number { pointer.drag(event) }
  }

  // By now, Escape or a second finger may have taken the balloon away.
  fn lift(event: PointerEvent) {
    @pointers.lift(event)
    if not @has_dragged { return }
    if play.held == number { pointer.let_go() } else if play.held is none { pointer.leave() }
  }

  fn cancel(event: PointerEvent) {
    @pointers.cancel(event)
    if @has_dragged { pointer.abandon_drag() }
  }

  fn toggle(event: PointerEvent) {
    is_from_keyboard = event.click_count == 0
    if @has_dragged and not is_from_keyboard { return }
    if play.held == number and play.hinted is none { return play.put_down() }
    play.pick(number)
    if is_from_keyboard {
      Window.focus_match(if play.hinted is none { ".gap" } else { "#net .hinted" }, 0)
    }
  }

  <button
    class="plain slot"
    aria-label={slot_label(number, @count, @penciled)}
    aria-pressed={play.held == number}
    disabled={@count == 0}
    on.pointerdown={press(event)}
    on.pointermove={move(event)}
    on.pointerup={lift(event)}
    on.pointercancel={cancel(event)}
    on.click={toggle(event)}
  >
    <span
      class="bob"
      style.width="{slot_percent(number)}%"
      style.animation-delay="{-(number * 370 % 4000)}ms"
    >
      <LooseBalloon number={number}/>
    </span>
    if @count > 1 { <span class="count">"×{@count}"</span> }
    if @penciled > 0 {
      <span class="tally"><Icon name={icons.pencil}/>{@penciled}</span>
    }
  </button>
}

fn slot_label(number: Int, count: Int, penciled: Int) -> Text {
  var label = "Balloon {number}"
  if count > 1 { label.add(", {count} left") }
  if penciled > 0 {
    label.add(", penciled into {penciled.with_noun("gap", "gaps")}")
  }

  label
}

// True sizes would be too small to read, so the hand only keeps them in order.
fn slot_percent(number: Int) -> F64 { 58.0 + 58.0 * (F64(-play.rim.number) / F64(number)).sqrt() }
