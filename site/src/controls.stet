// The buttons below the hand.
import icons { Icon }
import ./play

pub view Controls() {
  <div class="controls">
    <button class="small" disabled={play.retractable is none} on.click={play.take_back()}>
      <Icon name={icons.undo_2}/>
      if play.retractable is some(gap) { "Take back {gap.number()}" } else { "Take back" }
    </button>
    <button class="small" on.click={play.hint()}><Icon name={icons.lightbulb}/>"Hint"</button>
  </div>
}
