// Which gaps are too small for anything in the hand. No move asks, so they only guide the eye.
import ./attempt { Attempt }
import ./gap { Gap }
import ./sketch { number_on }

// The sum is the one that the player sees. Beside a sketch, the true one would tell whether that
// sketch is right.
pub fn is_too_small(attempt: Attempt, gap: Gap) -> Bool {
  // The first net is filled by eye.
  if attempt.level == :first_light { return false }
  highest = attempt.game.hand.max() else return false
  sides = [gap.a, gap.b, gap.c].sum(side => number_on(attempt.sketches, side))
  2 * sides - number_on(attempt.sketches, gap.far) > highest
}
