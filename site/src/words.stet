// What the page says about the game.
import ./advice { Advice, is_stuck }
import ./attempt { Attempt }
import ./circle { Circle }
import ./gap { Gap }
import ./layout { disc_of }
import ./sketch { Sketch, number_on, sides_in_order, times_sketched }

// The latest thing to have happened.
pub type News =
  | nothing
  | picked(Int)
  | dropped(Int, Gap)
  | took_back(Int, others: Int)
  | hinted(Advice)
  | sketched(Int, Gap)
  | too_far_ahead
  | rubbed_out(Int, others: Int)
  | inflated(Int)
  | overdrawn(Int)

const dead_end =
  "Nothing in your hand has a home now. Some balloon fits another gap too, so take it back."

pub fn News.sentence(self, attempt: Attempt) -> Text {
  // A drop is described correctly. Only a fit that leaves no move is announced in another way.
  claim if self is :dropped(number, gap) {
    if number == gap.number() and is_stuck(attempt.game) {
      result == dead_end
    } else {
      describes(result, number, gap)
    }
  }

  match self {
    :nothing => invitation(attempt)
    :picked(_) if is_stuck(attempt.game) => dead_end
    :picked(number) => "Now choose a gap for the {number}."
    :dropped(number, gap) if gap.judge(number) == :fits and is_stuck(attempt.game) => dead_end
    :dropped(number, gap) => describe_drop(number, gap)
    :took_back(number, 0) => "The {number} is back in your hand."
    :took_back(number, others) => "The {number} is back in your hand, with {others.with_noun("balloon", "balloons")} that relied on it."
    :hinted(:fill(gap)) => "Put the {gap.number()} in the marked gap, {between(gap)}."
    :hinted(:take_back(gap)) =>
      "This hand can't be finished from here. Take back the {gap.number()} {between(gap)}."
    :sketched(number, gap) => "{number} is penciled in {between(gap, sketches: attempt.sketches)}."
    :too_far_ahead => "The pencil only looks six balloons ahead."
    :rubbed_out(number, 0) => "The {number} is rubbed out."
    :rubbed_out(number, others) =>
      "The {number} is rubbed out, with {others.with_noun("sketch", "sketches")} that relied on it."
    :inflated(_) if is_stuck(attempt.game) => dead_end
    :inflated(count) => "{count.with_noun("balloon fits", "balloons fit")} exactly."
    :overdrawn(number) => describe_shortage(number, attempt)
  }
}

fn invitation(attempt: Attempt) -> Text {
  if is_stuck(attempt.game) { return dead_end }
  if attempt.level.forks > 0 and attempt.game.net.filled.is_empty() {
    return "A number can fit two gaps here. Choose the one that opens a home for a smaller balloon."
  }

  "Pick a balloon, and find the gap where it touches all three sides."
}

// The sentence starts by comparing the balloon rightly with the one that touches all three sides.
// A lower number is a larger balloon.
spec fn describes(sentence: Str, number: Int, gap: Gap) -> Bool {
  if number < gap.number() {
    return sentence.starts_with("{number} is too big for the gap ")
  }

  if number > gap.number() {
    return sentence.starts_with("{number} is too small for the gap ")
  }

  sentence.starts_with("{number} fits exactly")
}

fn describe_drop(number: Int, gap: Gap) -> Text {
  claim describes(result, number, gap)

  match gap.judge(number) {
    :fits => "{number} fits exactly, and opens three new gaps."
    :too_big => "{number} is too big for the gap {between(gap)}. It needs a higher number."
    :too_small => "{number} is too small for the gap {between(gap)}. It needs a lower number."
  }
}

fn describe_shortage(number: Int, attempt: Attempt) -> Text {
  gaps = times_sketched(attempt.sketches, number).with_noun("gap", "gaps")
  left = attempt.game.hand.count(other => other == number)
  "{number} is penciled into {gaps}, and you have {left}."
}

// A real gap has no sketch for a side, and so doesn't need `sketches`.
fn between(gap: Gap, sketches: [Sketch] = []) -> Text {
  numbers = sides_in_order(sketches, gap).map(side => number_on(sketches, side))
  first = if numbers[0] < 0 { "the net" } else { "{numbers[0]}" }
  "between {first}, {numbers[1]} and {numbers[2]}"
}

// Mirrored gaps have the same sides, so this also says which way the gap lies from the middle.
pub fn whereabouts(rim: Circle, gap: Gap, sketches: [Sketch] = []) -> Text {
  center = disc_of(rim, gap.balloon()).center
  degrees = center.x.atan2(-center.y).to_degrees().floor_mod(360.0)
  "{between(gap, sketches: sketches)}, {degrees.to_fixed(0)}° clockwise from the top"
}

// A number with a true minus sign.
pub fn signed(number: Int) -> Text {
  if number < 0 { "−{-number}" } else { "{number}" }
}
