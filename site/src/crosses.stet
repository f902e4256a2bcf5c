// Which gaps are too small for anything in the hand. No move asks, so they only guide the eye.
import ./attempt { Attempt }
import ./gap { Gap }
import ./net { is_open_after }
import ./packing { real_gap_has_no_sketch_around }
import ./sketch { Sketch, number_on, sum_for }

// The sum is the one that the player sees. Beside a sketch, the true one would tell whether that
// sketch is right.
pub fn calls_for_cross(attempt: Attempt, gap: Gap) -> Bool {
  spec hand = attempt.game.hand
  spec has_crosses = attempt.level != :first_light and hand.size > 0
  claim result
    == (has_crosses and every number in hand { number < sum_shown(attempt.sketches, gap) })

  // Whatever is sketched, a real gap has a cross just when every balloon is too big for it.
  spec is_real = is_open_after(attempt.game.net.first_gaps, attempt.game.net.filled, gap)
  claim if is_real {
    result == (has_crosses and every number in hand { number < gap.number() })
  }

  // No real drop fits a crossed-out gap.
  claim if result and is_real {
    every number in hand { gap.judge(number) != :fits }
  }

  proof real_gap_has_no_sketch_around(attempt.game.net, attempt.sketches, gap)

  if attempt.level.is_filled_by_eye() { return false }
  highest = attempt.game.hand.max() else return false
  sum_for(attempt.sketches, gap).total() > highest
}

// This says the sum over again, so that a slip in `sum_for` would break the claims.
spec fn sum_shown(sketches: [Sketch], gap: Gap) -> Int {
  2 * (number_on(sketches, gap.a) + number_on(sketches, gap.b) + number_on(sketches, gap.c))
    - number_on(sketches, gap.far)
}
