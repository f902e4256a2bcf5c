// The buttons below the hand.
import icons { Icon }
import widgets/dialog
import ./play

pub view Controls() {
  live verb = if play.is_penciling { "Rub out" } else { "Take back" }
  live target: Int? = if play.is_penciling {
    play.erasable?.number
  } else {
    play.retractable.map(gap => gap.number())
  }

  <div class="controls">
    <button class="small" disabled={@target is none} on.click={play.undo()}>
      <Icon name={if play.is_penciling { icons.eraser } else { icons.undo_2 }}/>
      if @target is some(number) { "{@verb} {number}" } else { {@verb} }
    </button>
    // This takes the place of Next net, and a double click on that shouldn't cost a star.
    <button class="small" on.click={if event.click_count < 2 { play.hint() }}>
      <Icon name={icons.lightbulb}/>"Hint"
    </button>
    <button
      class="small icon"
      aria-label="Start over"
      data-tip="Start over"
      on.click={await start_over()}
    >
      <Icon name={icons.rotate_ccw}/>
    </button>
  </div>
}

fn start_over() {
  detail = "Every balloon comes back to your hand, and all three stars are yours to win."
  if await dialog.confirm("Start this net over?", detail: detail, accept: "Empty the net") {
    play.start_over()
  }
}
