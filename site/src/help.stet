// The instructions, and the keyboard shortcuts that they list.
import widgets/dialog
import widgets/shortcuts { Command }
import ./play

type Shortcut = take_back | hint | pencil | put_down

const commands: List<Command<Shortcut>> = [
  Command { id: :take_back, label: "Take a balloon back, or rub out", keys: "mod+z" },
  Command { id: :hint, label: "Get a hint", keys: "h" },
  Command { id: :pencil, label: "Turn the pencil on or off", keys: "p" },
  Command { id: :put_down, label: "Put the balloon down", keys: "escape" },
]

var listener = shortcuts.Listener()

// A key that's held down acts once. Otherwise it would press whichever button got the focus next,
// or take back every balloon.
pub fn handle_key(event: KeyEvent) {
  if event.repeat and event.key is " " | "Enter" { event.prevent_default() }
  shortcut = @listener.press(event, commands) else return
  if event.repeat { return }
  match shortcut {
    :take_back => play.undo()
    :hint => play.hint()
    :pencil => play.toggle_pencil()
    :put_down => play.put_down()
  }
}

pub view Help(on.close) {
  <dialog.Dialog aria-label="Instructions" on.close={on.close()}>
    <div class="stack">
      <h2 tabindex="-1" autofocus>"How to play"</h2>
      <p>
        <strong>"Place your whole hand. "</strong>
        "Drag a balloon into a gap, or choose the balloon and then the gap. It stays only if it "
        "touches all three sides. Scroll or pinch to see the small gaps. From the second net on, a "
        "× marks a gap whose sum is more than the highest number in your hand, so it's too small "
        "for anything you hold."
      </p>
      <p>
        <strong>"Think ahead. "</strong>
        "Each fit opens three new gaps. When a number fits in two places, a smaller balloon may "
        "need you to pick the right one. Every hand can be finished."
      </p>
      <p>
        <strong>"Change your mind. "</strong>
        "Take back returns your latest balloon, or one that you've chosen. A misfit costs one "
        "of a net's three stars, and hints or take-backs cost another."
      </p>
      <p>
        <strong>"Plan in pencil. "</strong>
        "From the second net on, Pencil makes each drop a sketch, which costs nothing and opens "
        "three gaps of its own, up to six balloons ahead. Their sums use your numbers, and nothing "
        "says whether those are right. Rub out removes a sketch. Inflate drops them all as real "
        "balloons, earliest first, and stops at a misfit."
      </p>
      <shortcuts.Sheet commands={commands}/>
      <button class="primary" on.click={on.close()}>"Back to the net"</button>
    </div>
  </dialog.Dialog>
}
