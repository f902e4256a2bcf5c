// What an attempt earns.
part of attempt

pub table Star | label: Str {
  aloft        | "Every balloon placed"
  sure_eye     | "No misfits"
  foresight    | "No hints or take-backs"
}

pub fn Attempt.has_earned(self, star: Star) -> Bool {
  spec is_lost = (star == :sure_eye and @has_missed) or (star == :foresight and @has_had_help)
  claim result == (@game.hand.is_empty() and not is_lost)

  @game.is_won() and match star {
    :aloft => true
    :sure_eye => not @has_missed
    :foresight => not @has_had_help
  }
}
