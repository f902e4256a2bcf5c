// One try at a level, and how well it's going.
import ./advice { Advice, advise }
import ./game { Game }
import ./gap { Gap, Verdict }
import ./levels { Level }

pub table Star | label: Str {
  aloft        | "Every balloon placed"
  sure_eye     | "No misfits"
  foresight    | "No hints or take-backs"
}

pub type Attempt {
  pub readonly level: Level,
  pub readonly seed: Int,
  pub readonly game: Game,
  pub readonly has_missed: Bool = false,
  pub readonly has_had_help: Bool = false,
}

pub fn Attempt.new(level: Level, seed: Int) -> Attempt {
  Attempt { level, seed, game: level.game(seed) }
}

pub fn Attempt.drop(edit self, number: Int, gap: Gap) -> Verdict? {
  verdict = try @game.drop(number, gap)
  if verdict != :fits { @has_missed = true }
  verdict
}

pub fn Attempt.take_back(edit self, gap: Gap) {
  @game.take_back(gap)
  @has_had_help = true
}

pub fn Attempt.hint(edit self) -> Advice? {
  hint = try advise(@game)
  @has_had_help = true
  hint
}

pub fn Attempt.has_earned(self, star: Star) -> Bool {
  @game.is_won() and match star {
    :aloft => true
    :sure_eye => not @has_missed
    :foresight => not @has_had_help
  }
}
