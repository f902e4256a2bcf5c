// The proof that every hand can be placed. The page never calls this.
import ./attempt { Attempt }
import ./game { homes }
import ./levels { Level }

// Plays any hand that's dealt, with the page's own move, choosing only among the slots and the gaps
// that the page offers.
pub fn flown(level: Level, seed: Int) -> Attempt {
  claim result.level == level and result.seed == seed and result.game.hand.is_empty()
  claim not result.has_missed and not result.has_had_help

  var attempt = Attempt(level, seed)
  solution = copy attempt.game.solution
  for done, gap in solution.filled {
    invariant attempt.game.solution == solution
      and attempt.game.net.filled == solution.filled[..done]

    number = gap.number()
    prove homes(solution.filled[..done], number) < homes(solution.filled, number)
    prove attempt.game.hand.has(number)
    if attempt.game.dealt_numbers().has(number) and attempt.game.net.open_gaps().has(gap) {
      _ = attempt.drop(number, gap)
    }
  }

  prove if attempt.game.hand.first() is some(number) { attempt.game.hand.count_of(number) == 0 }
  attempt
}
