// The form that an attempt is saved in, and how it comes back from that.
part of attempt

pub data SavedAttempt {
  seed: Int,
  placed: List<Place>,
  has_missed: Bool,
  has_had_help: Bool,
  sketches: List<SavedSketch> = [],
}

pub SavedAttempt is Json

// `place` is that of the balloon that fits the sketch's gap, and `number` is the player's.
pub data SavedSketch { place: Place, number: Int }
pub SavedSketch is Json

spec fn are_places_of(places: [Place], filled: [Gap]) -> Bool {
  places.size == filled.size and every i, gap in filled { is_place_of(places[i], gap) }
}

pub fn Attempt.saved(self) -> SavedAttempt {
  claim result.seed == @seed and are_places_of(result.placed, @game.net.filled)
  claim result.has_missed == @has_missed and result.has_had_help == @has_had_help

  SavedAttempt {
    seed: @seed,
    placed: @game.net.filled.map(gap => gap.balloon().place()),
    has_missed: @has_missed,
    has_had_help: @has_had_help,
    sketches: @sketches.map(sketch => SavedSketch {
      place: sketch.gap.balloon().place(),
      number: sketch.number,
    }),
  }
}

// The moves are played again, so nothing that's saved can get around the rules.
pub fn Attempt.resumed(level: Level, saved: SavedAttempt) -> Attempt {
  claim result.level == level and result.seed == saved.seed
  claim if level.game(saved.seed) returns dealt { result.game.solution == dealt.solution }
  claim result.has_missed == saved.has_missed and result.has_had_help == saved.has_had_help

  // If the places were saved from a game with this deal, all its balloons are back where they were.
  claim every played: Game {
    if played.solution == result.game.solution and are_places_of(saved.placed, played.net.filled) {
      result.game.net.filled == played.net.filled
    }
  }

  var game = level.game(saved.seed)
  for done, place in saved.placed {
    invariant every played: Game {
      if played.solution == game.solution and are_places_of(saved.placed, played.net.filled) {
        game.net.filled == played.net.filled[..done]
      }
    }

    game.replay(place)
  }

  var attempt = Attempt {
    level,
    seed: saved.seed,
    game,
    has_missed: saved.has_missed,
    has_had_help: saved.has_had_help,
  }

  attempt.sketch_again(saved.sketches)
  attempt
}

fn Attempt.sketch_again(edit self, sketches: [SavedSketch]) {
  claim is_same_play(self, old self)

  var gaps = Map.of(@game.net.open_gaps(), gap => (gap.balloon().place(), gap))
  for saved in sketches {
    gap = copy (gaps.get(saved.place) else continue)
    if @sketch(saved.number, gap) != :drawn { continue }
    for opening in gap.openings() { gaps[opening.balloon().place()] = opening }
  }
}

// However an attempt came about, saving and resuming it loses no balloon and restores no star.
pub proof fn saved_attempt_comes_back(before: Attempt) {
  require before.level.game(before.seed) returns _
  require before.saved() returns _ and Attempt.resumed(before.level, before.saved()) returns _

  spec after = Attempt.resumed(before.level, before.saved())
  claim after.game.solution == before.game.solution
  claim after.game.net.filled == before.game.net.filled
  claim after.has_missed == before.has_missed and after.has_had_help == before.has_had_help
}
