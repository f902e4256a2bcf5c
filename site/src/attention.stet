// Which gaps have the player's attention. The sum, Take back and Rub out all go by these.
import ./gap { Gap }

// The gap under the pointer or the keyboard's focus.
pub var aimed: Gap? = none

// The gap that the player last chose, or that the last move was made in. It stays when the pointer
// leaves, and may be empty, sketched or filled.
data Selection {
  gap: Gap,
  // The player chose it, and hasn't made a move or pressed Pencil since. Only Rub out asks.
  is_fresh_choice: Bool,
}

var selection: Selection? = none

pub live selected: Gap? = @selection?.gap

pub fn is_freshly_chosen(gap: Gap) -> Bool {
  @selection == Selection { gap, is_fresh_choice: true }
}

pub fn aim(gap: Gap?) { @aimed = gap }

// The sky and the first three balloons have no gap, so a click on those chooses none.
pub fn choose(gap: Gap?) {
  @selection = gap.map(it => Selection { gap: it, is_fresh_choice: true })
}

// The gap stays selected.
pub fn forget_choice() {
  if edit @selection is some(selection) { selection.is_fresh_choice = false }
}

// A move's own gap is shown next, and not the one that the pointer was at.
pub fn follow_move(gap: Gap) {
  @aimed = none
  @selection = Selection { gap, is_fresh_choice: false }
}

pub fn clear() {
  @aimed = none
  @selection = none
}
