// One try at a level, and how well it's going.
import json { Json }
import ./advice { Advice, advise }
import ./circle { Place }
import ./game { Game }
import ./gap { Gap, Verdict }
import ./levels { Level }

pub table Star | label: Str {
  aloft        | "Every balloon placed"
  sure_eye     | "No misfits"
  foresight    | "No hints or take-backs"
}

pub type Attempt {
  pub readonly level: Level,
  pub readonly seed: Int,
  pub readonly game: Game,
  pub readonly has_missed: Bool = false,
  pub readonly has_had_help: Bool = false,
}

pub fn Attempt.new(level: Level, seed: Int) -> Attempt {
  Attempt { level, seed, game: level.game(seed) }
}

// A fresh attempt with the level's next hand. Nearby seeds can deal the same one, and the first
// level has no other.
pub fn Attempt.redealt(self) -> Attempt {
  dealt = @level.game(@seed).hand.sorted()
  for step in 1..=30 {
    next = Attempt(@level, @seed +% step)
    if next.game.hand.sorted() != dealt { return next }
  }

  Attempt(@level, @seed)
}

pub fn Attempt.drop(edit self, number: Int, gap: Gap) -> Verdict? {
  verdict = try @game.drop(number, gap)
  if verdict != :fits { @has_missed = true }
  verdict
}

pub fn Attempt.take_back(edit self, gap: Gap) {
  @game.take_back(gap)
  @has_had_help = true
}

pub fn Attempt.hint(edit self) -> Advice? {
  hint = try advise(@game)
  @has_had_help = true
  hint
}

pub fn Attempt.has_earned(self, star: Star) -> Bool {
  @game.is_won() and match star {
    :aloft => true
    :sure_eye => not @has_missed
    :foresight => not @has_had_help
  }
}

pub data SavedAttempt { seed: Int, placed: List<Place>, has_missed: Bool, has_had_help: Bool }
pub SavedAttempt is Json

pub fn Attempt.saved(self) -> SavedAttempt {
  SavedAttempt {
    seed: @seed,
    placed: @game.net.filled.map(gap => gap.balloon().place()),
    has_missed: @has_missed,
    has_had_help: @has_had_help,
  }
}

// The moves are played again, so nothing that's saved can get around the rules.
pub fn Attempt.resumed(level: Level, saved: SavedAttempt) -> Attempt {
  var game = level.game(saved.seed)
  for place in saved.placed {
    gap = game.net.open_gaps().first_where(gap => gap.balloon().place() == place) else continue
    _ = game.drop(gap.number(), gap)
  }

  Attempt {
    level,
    seed: saved.seed,
    game,
    has_missed: saved.has_missed,
    has_had_help: saved.has_had_help,
  }
}
