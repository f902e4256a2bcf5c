// One try at a level, and how well it's going.
import ./game { Game }
import ./gap { Gap, Verdict }
import ./levels { Level }

pub type Attempt {
  pub readonly level: Level,
  pub readonly seed: Int,
  pub readonly game: Game,
  pub readonly has_missed: Bool = false,
}

pub fn Attempt.new(level: Level, seed: Int) -> Attempt {
  Attempt { level, seed, game: level.game(seed) }
}

pub fn Attempt.drop(edit self, number: Int, gap: Gap) -> Verdict? {
  verdict = try @game.drop(number, gap)
  if verdict != :fits { @has_missed = true }
  verdict
}
