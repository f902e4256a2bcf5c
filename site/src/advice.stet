// Works out a good next move from any position, for hints.
import ./game { Game }
import ./gap { Gap }
import ./net { is_open_after }

pub type Advice = fill(Gap) | take_back(Gap)

pub fn Advice.gap(self) -> Gap {
  match self {
    :fill(gap) | :take_back(gap) => gap
  }
}

// The gap is open, and its balloon is in the hand.
spec fn can_fill(game: Game, gap: Gap) -> Bool {
  is_open_after(game.net.first_gaps, game.net.filled, gap) and game.hand.has(gap.number())
}

// A hint never asks for a move that can't be made.
pub spec fn can_follow(game: Game, advice: Advice) -> Bool {
  match advice {
    :fill(gap) => can_fill(game, gap)
    :take_back(gap) => game.net.filled.has(gap)
  }
}

pub fn advise(game: Game) -> Advice? {
  claim (result is none) == game.hand.is_empty()
  claim if result is some(advice) { can_follow(game, advice) }

  if game.is_won() { return none }
  if winning_move(game) is some(gap) { return :fill(gap) }

  // The latest mistake costs the fewest balloons. If no single one is to blame, then going back
  // toward the dealer's own solution always helps.
  filled = game.net.filled
  if filled.last_where(gap => can_finish_without(copy game, gap)) is some(gap) {
    return :take_back(gap)
  }

  stray = filled.first_where(gap => not game.solution.filled.has(gap))
    else panic("a game that has kept to the solution can be finished")
  :take_back(stray)
}

// Whether balloons are left, and none of them fits any open gap.
pub fn is_stuck(game: Game) -> Bool {
  claim result == (not game.hand.is_empty() and every gap: Gap { not can_fill(game, gap) })

  not game.is_won() and not game.net.open_gaps().any(gap => game.hand.has(gap.number()))
}

// A balloon only opens gaps for smaller ones. So the largest in the hand has to go into a gap
// that's open already, and it may as well go first.
fn winning_move(game: Game) -> Gap? {
  claim if result is some(gap) { can_fill(game, gap) }

  largest = try game.hand.min()
  for gap in game.net.open_gaps() {
    if gap.number() != largest { continue }
    var next = game
    if next.drop(largest, gap) == :fits and can_finish(next) { return gap }
  }

  none
}

fn can_finish(game: Game) -> Bool { game.is_won() or winning_move(game) is not none }

fn can_finish_without(take game: Game, gap: Gap) -> Bool {
  game.take_back(gap)
  can_finish(game)
}
