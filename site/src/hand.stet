// The balloons that are still to be placed.
import page { Window }
import ./balloon { LooseBalloon }
import ./play

pub view Hand() {
  <header>
    <h2>"Your hand"</h2>
    <p id="remaining">"{play.game.hand.size} to place"</p>
  </header>

  // A placed balloon keeps its slot, so that the others don't move under the pointer.
  <div id="hand" role="group" aria-label="Your balloons">
    for number in play.game.dealt_numbers() { <Slot number={number}/> }
  </div>
}

view Slot(number: Int) {
  live count = play.game.hand.count(other => other == number)

  fn toggle(event: PointerEvent) {
    if play.held == number { return play.put_down() }
    play.pick(number)
    is_from_keyboard = event.click_count == 0
    if is_from_keyboard { Window.focus_match("#net .gap", 0) }
  }

  <button
    class="plain slot"
    aria-label={if @count > 1 { "Balloon {number}, {@count} left" } else { "Balloon {number}" }}
    aria-pressed={play.held == number}
    disabled={@count == 0}
    on.click={toggle(event)}
  >
    <span
      class="bob"
      style.width="{slot_percent(number)}%"
      style.animation-delay="{-(number * 370 % 4000)}ms"
    >
      <LooseBalloon number={number}/>
    </span>
    if @count > 1 { <span class="count">"×{@count}"</span> }
  </button>
}

// True sizes would be too small to read, so the hand only keeps them in order.
fn slot_percent(number: Int) -> F64 { 46.0 + 76.0 * (F64(-play.rim.number) / F64(number)).sqrt() }
