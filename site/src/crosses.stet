// Which gaps are too small for anything in the hand. No move asks, so they only guide the eye.
import ./attempt { Attempt }
import ./gap { Gap }
import ./net { is_open_after }
import ./packing { real_gap_has_no_sketch_around }
import ./sketch { Sketch, number_on }

// The sum is the one that the player sees. Beside a sketch, the true one would tell whether that
// sketch is right.
pub fn is_too_small(attempt: Attempt, gap: Gap) -> Bool {
  spec hand = attempt.game.hand
  spec has_crosses = attempt.level != :first_light and hand.size > 0
  claim result
    == (has_crosses and every number in hand { number < sum_shown(attempt.sketches, gap) })

  // Whatever is sketched, a real gap has a cross just when every balloon is too big for it.
  spec is_real = is_open_after(attempt.game.net.first_gaps, attempt.game.net.filled, gap)
  claim if is_real {
    result == (has_crosses and every number in hand { number < gap.number() })
  }

  // No real drop fits a crossed-out gap.
  claim if result and is_real {
    every number in hand { gap.judge(number) != :fits }
  }

  proof real_gap_has_no_sketch_around(attempt.game.net, attempt.sketches, gap)

  // The first net is filled by eye.
  if attempt.level == :first_light { return false }
  highest = attempt.game.hand.max() else return false
  sides = [gap.a, gap.b, gap.c].sum(side => number_on(attempt.sketches, side))
  2 * sides - number_on(attempt.sketches, gap.far) > highest
}

spec fn sum_shown(sketches: [Sketch], gap: Gap) -> Int {
  2 * (number_on(sketches, gap.a) + number_on(sketches, gap.b) + number_on(sketches, gap.c))
    - number_on(sketches, gap.far)
}
