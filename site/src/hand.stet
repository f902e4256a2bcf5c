// The balloons that are still to be placed.
import icons { Icon }
import page { Window }
import ./balloon { LooseBalloon }
import ./drag
import ./play
import ./sketch { times_sketched }

pub view Hand() {
  <header>
    <h2>"Your hand"</h2>
    <p id="remaining">"{play.game.hand.size} to place"</p>
  </header>

  // A placed balloon keeps its slot, so that the others don't move under the pointer.
  <div id="hand" role="group" aria-label="Your balloons">
    for number in play.game.dealt_numbers() { <Slot number={number}/> }
  </div>
}

view Slot(number: Int) {
  live count = play.game.hand.count(other => other == number)
  live penciled = times_sketched(play.sketches, number)

  fn toggle(is_from_keyboard: Bool) {
    if play.held == number and play.hinted is none { return play.put_down() }
    play.pick(number)
    if is_from_keyboard {
      Window.focus_match(if play.hinted is none { ".gap" } else { "#net .hinted" }, 0)
    }
  }

  <drag.Handle
    number={number}
    class="plain slot"
    aria-label={slot_label(number, @count, @penciled)}
    aria-pressed={play.held == number}
    disabled={@count == 0}
    on.choose={toggle(value)}
  >
    <span
      class="bob"
      style.width="{slot_percent(number)}%"
      style.animation-delay="{-(number * 370 % 4000)}ms"
    >
      <LooseBalloon number={number}/>
    </span>
    if @count > 1 { <span class="count">"×{@count}"</span> }
    if @penciled > 0 {
      <span class="times-sketched"><Icon name={icons.pencil}/>{@penciled}</span>
    }
  </drag.Handle>
}

fn slot_label(number: Int, count: Int, penciled: Int) -> Text {
  var label = "Balloon {number}"
  if count > 1 { label.add(", {count} left") }
  if penciled > 0 {
    label.add(", penciled into {penciled.with_noun("gap", "gaps")}")
  }

  label
}

// True sizes would be too small to read, so the hand only keeps them in order.
fn slot_percent(number: Int) -> F64 { 58.0 + 58.0 * (F64(-play.rim.number) / F64(number)).sqrt() }
