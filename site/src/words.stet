// What the page says about the game.
import ./circle { Circle }
import ./gap { Gap }
import ./layout { disc_of }

// The latest thing to have happened.
pub type News = dawn | picked(Int) | dropped(Int, Gap)

pub fn News.sentence(self) -> Text {
  match self {
    :dawn => "Pick a balloon, and find the gap where it touches all three sides."
    :picked(number) => "Now choose a gap for the {number}."
    :dropped(number, gap) => describe_drop(number, gap)
  }
}

fn describe_drop(number: Int, gap: Gap) -> Text {
  match gap.judge(number) {
    :fits => "{number} fits exactly, and opens three new gaps."
    :too_big => "{number} is too big for the gap {between(gap)}. It needs a higher number."
    :too_small => "{number} is too small for the gap {between(gap)}. It needs a lower number."
  }
}

fn between(gap: Gap) -> Text {
  first = if gap.a.number < 0 { "the net" } else { "{gap.a.number}" }
  "between {first}, {gap.b.number} and {gap.c.number}"
}

// Mirrored gaps have the same sides, so this also says which way the gap lies from the middle.
pub fn whereabouts(rim: Circle, gap: Gap) -> Text {
  center = disc_of(rim, gap.balloon()).center
  hours = (center.x.atan2(-center.y).to_degrees() / 30.0).round().to_int_clamped(-6, 6)
  "{between(gap)}, at {if hours > 0 { hours } else { hours + 12 }} o'clock"
}

// A number with a true minus sign.
pub fn signed(number: Int) -> Text {
  if number < 0 { "−{-number}" } else { "{number}" }
}
