// One try at a level, and how well it's going.
import json { Json }
import ./advice { Advice, advise, can_follow }
import ./circle { Place }
import ./game { Game, homes, is_taken_back }
import ./gap { Gap, Verdict, is_place_of }
import ./levels { Level }
import ./net { is_open_after }
import ./sketch {
  Sketch, are_grounded, are_survivors, chain_to, has_room, is_blank, is_overdrawn, longest_chain,
  lowest_overdrawn, standing,
}

pub table Star | label: Str {
  aloft        | "Every balloon placed"
  sure_eye     | "No misfits"
  foresight    | "No hints or take-backs"
}

pub type Attempt {
  pub readonly level: Level,
  pub readonly seed: Int,
  pub readonly game: Game,
  pub readonly has_missed: Bool = false,
  pub readonly has_had_help: Bool = false,
  pub readonly sketches: List<Sketch> = [],
}
  claim are_grounded(@game.net, @sketches)
  // Only the level and the seed are saved, so they have to give this deal again.
  claim if @level.game(@seed) returns dealt { @game.solution == dealt.solution }
  // No move changes what was dealt, or the level and the seed by which it's saved.
  claim every method { @game.solution == old @game.solution }
  claim every method { @level == old @level and @seed == old @seed }

spec fn is_fresh(attempt: Attempt) -> Bool {
  attempt.game.net.filled.is_empty()
    and attempt.sketches.is_empty()
    and not attempt.has_missed
    and not attempt.has_had_help
}

pub fn Attempt.new(level: Level, seed: Int) -> Attempt {
  claim result.level == level and result.seed == seed and is_fresh(result)
  claim if level.game(seed) returns dealt { result.game == dealt }

  Attempt { level, seed, game: level.game(seed) }
}

// A fresh attempt with the level's next hand. Nearby seeds can deal the same one, and the first
// level has no other.
pub fn Attempt.redealt(self) -> Attempt {
  claim result.level == @level and is_fresh(result)

  dealt = @level.game(@seed).hand.sorted()
  for step in 1..=30 {
    next = Attempt(@level, @seed +% step)
    if next.game.hand.sorted() != dealt { return next }
  }

  Attempt(@level, @seed)
}

pub fn Attempt.drop(edit self, number: Int, gap: Gap) -> Verdict? {
  spec before = old @game
  spec is_allowed =
    before.hand.has(number) and is_open_after(before.net.first_gaps, before.net.filled, gap)
  claim result == if is_allowed { some(gap.judge(number)) } else { none }
  claim if result == :fits {
    @game.net.filled == before.net.filled + [gap]
  } else {
    @game == before
  }

  claim if result is some(verdict) { (verdict == :fits) == is_right(Sketch { gap, number }) }
  claim @has_missed == (old @has_missed or result == :too_big or result == :too_small)
  claim @has_had_help == old @has_had_help

  // A fit replaces just the sketch in its gap, unless the net flies.
  claim if result != :fits {
    @sketches == old @sketches
  } else if @game.hand.is_empty() {
    @sketches.is_empty()
  } else {
    @sketches == (old @sketches).filter(sketch => sketch.gap != gap)
  }

  verdict = try @game.drop(number, gap)
  if verdict != :fits {
    @has_missed = true
  } else if @game.is_won() {
    @sketches.clear()
  } else {
    @sketches.retain(sketch => sketch.gap != gap)
  }

  verdict
}

pub fn Attempt.take_back(edit self, gap: Gap) {
  claim is_taken_back(gap, old @game.net, @game.net)
  claim @has_had_help and @has_missed == old @has_missed
  claim are_survivors(@game.net, old @sketches, @sketches)

  @game.take_back(gap)
  @sketches = standing(@game.net, @sketches)
  @has_had_help = true
}

pub fn Attempt.has_pencil(self) -> Bool { not @level.is_filled_by_eye() and not @game.is_won() }

pub type Stroke = drawn | too_far_ahead

// Returns none if there's no pencil, no such number was dealt, or there's no such gap.
pub fn Attempt.sketch(edit self, number: Int, gap: Gap) -> Stroke? {
  claim is_same_play(self, old self)

  // Any balloon in the hand can be sketched in any blank gap, right or wrong, but for a long chain.
  spec is_offered = old @game.hand.has(number) and is_blank(old @game.net, old @sketches, gap)
  claim if is_offered and @level != :first_light { result is not none }
  claim if result != :drawn {
    @sketches == old @sketches
  } else if (old @sketches).any(sketch => sketch.gap == gap) {
    @sketches.size == old @sketches.size and every i, before in old @sketches {
      @sketches[i] == if before.gap == gap { Sketch { gap, number } } else { before }
    }
  } else {
    @sketches == old @sketches + [Sketch { gap, number }]
  }

  if not @has_pencil() or not @game.dealt_numbers().has(number) { return none }
  if @sketches.find_where(sketch => sketch.gap == gap) is some(turn) {
    @sketches[turn].number = number
    return :drawn
  }

  if not has_room(@game.net, @sketches, gap) { return none }
  if chain_to(@sketches, gap) >= longest_chain { return :too_far_ahead }
  @sketches.push(Sketch { gap, number })
  :drawn
}

// Removes a gap's sketch, along with all those that relied on it.
pub fn Attempt.rub_out(edit self, gap: Gap) {
  claim is_same_play(self, old self)
  claim are_survivors(@game.net, (old @sketches).filter(sketch => sketch.gap != gap), @sketches)

  @sketches = standing(@game.net, @sketches.filter(sketch => sketch.gap != gap))
}

// The hand, the net and the stars are the same.
spec fn is_same_play(one: Attempt, other: Attempt) -> Bool {
  one.game == other.game
    and one.has_missed == other.has_missed
    and one.has_had_help == other.has_had_help
}

pub type Inflation = all_fit | misfit(Sketch) | overdrawn(Int)

// Drops the sketches with the player's own move, earliest first, until one doesn't fit.
pub fn Attempt.inflate(edit self) -> Inflation {
  spec plan = old @sketches
  claim (result is :overdrawn(_)) == any number: Int { is_overdrawn(plan, old @game.hand, number) }
  claim if result is :overdrawn(_) { self == old self }

  // Otherwise the sketches before the first misfit go into the net, in order, and the rest stay.
  spec fitted = plan.find_where(sketch => not is_right(sketch)) else plan.size
  claim if result is not :overdrawn(_) {
    @game.net.filled == old @game.net.filled + plan[..fitted].map(sketch => sketch.gap)
      and (@game.hand.is_empty() or @sketches == plan[fitted..])
      and if fitted < plan.size { result == :misfit(plan[fitted]) } else { result == :all_fit }
  }

  claim @has_missed == (old @has_missed or result is :misfit(_))
  claim @has_had_help == old @has_had_help

  if lowest_overdrawn(@sketches, @game.hand) is some(number) { return :overdrawn(number) }
  for done, sketch in copy @sketches {
    invariant plan[..done].all(is_right)
    invariant @game.net.filled == old @game.net.filled + plan[..done].map(fit => fit.gap)
    invariant @game.hand.is_empty() or @sketches == plan[done..]

    verdict = @drop(sketch.number, sketch.gap)
      else panic("the earliest sketch is in an open gap, and its balloon is in the hand")
    if verdict != :fits { return :misfit(sketch) }

    // No later sketch shares this one's gap, so the drop has removed no other.
    prove every later in plan[done + 1..] { later.gap != sketch.gap }
    proof only_first_goes(plan[done..], sketch.gap)
  }

  :all_fit
}

proof fn only_first_goes(sketches: [Sketch], gap: Gap) {
  require sketches.size > 0 and sketches[0].gap == gap
  require every later in sketches[1..] { later.gap != gap }
  claim sketches.filter(sketch => sketch.gap != gap) == sketches[1..]
}

spec fn is_right(sketch: Sketch) -> Bool {
  gap = sketch.gap
  sketch.number == 2 * (gap.a.number + gap.b.number + gap.c.number) - gap.far.number
}

pub fn Attempt.hint(edit self) -> Advice? {
  claim if result is some(advice) { can_follow(@game, advice) } else { @game.hand.is_empty() }
  claim @game == old @game and @has_missed == old @has_missed and @sketches == old @sketches
  claim @has_had_help == (old @has_had_help or result is not none)

  hint = try advise(@game)
  @has_had_help = true
  hint
}

pub fn Attempt.has_earned(self, star: Star) -> Bool {
  spec is_lost = (star == :sure_eye and @has_missed) or (star == :foresight and @has_had_help)
  claim result == (@game.hand.is_empty() and not is_lost)

  @game.is_won() and match star {
    :aloft => true
    :sure_eye => not @has_missed
    :foresight => not @has_had_help
  }
}

// Every hand can be placed on the page. This shows it by playing one with the page's own move,
// choosing only among the slots and the gaps that the page offers.
pub fn flown(level: Level, seed: Int) -> Attempt {
  claim result.level == level and result.seed == seed and result.game.hand.is_empty()
  claim not result.has_missed and not result.has_had_help

  var attempt = Attempt(level, seed)
  solution = copy attempt.game.solution
  for done, gap in solution.filled {
    invariant attempt.game.solution == solution
      and attempt.game.net.filled == solution.filled[..done]

    number = gap.number()
    prove homes(solution.filled[..done], number) < homes(solution.filled, number)
    prove attempt.game.hand.has(number)
    if attempt.game.dealt_numbers().has(number) and attempt.game.net.open_gaps().has(gap) {
      _ = attempt.drop(number, gap)
    }
  }

  prove if attempt.game.hand.first() is some(number) { attempt.game.hand.count_of(number) == 0 }
  attempt
}

pub data SavedAttempt {
  seed: Int,
  placed: List<Place>,
  has_missed: Bool,
  has_had_help: Bool,
  sketches: List<SavedSketch> = [],
}

pub SavedAttempt is Json

// `place` is that of the balloon that fits the sketch's gap, and `number` is the player's.
pub data SavedSketch { place: Place, number: Int }
pub SavedSketch is Json

spec fn are_places_of(places: [Place], filled: [Gap]) -> Bool {
  places.size == filled.size and every i, gap in filled { is_place_of(places[i], gap) }
}

pub fn Attempt.saved(self) -> SavedAttempt {
  claim result.seed == @seed and are_places_of(result.placed, @game.net.filled)
  claim result.has_missed == @has_missed and result.has_had_help == @has_had_help

  SavedAttempt {
    seed: @seed,
    placed: @game.net.filled.map(gap => gap.balloon().place()),
    has_missed: @has_missed,
    has_had_help: @has_had_help,
    sketches: @sketches.map(sketch => SavedSketch {
      place: sketch.gap.balloon().place(),
      number: sketch.number,
    }),
  }
}

// The moves are played again, so nothing that's saved can get around the rules.
pub fn Attempt.resumed(level: Level, saved: SavedAttempt) -> Attempt {
  claim result.level == level and result.seed == saved.seed
  claim if level.game(saved.seed) returns dealt { result.game.solution == dealt.solution }
  claim result.has_missed == saved.has_missed and result.has_had_help == saved.has_had_help

  // If the places were saved from a game with this deal, all its balloons are back where they were.
  claim every played: Game {
    if played.solution == result.game.solution and are_places_of(saved.placed, played.net.filled) {
      result.game.net.filled == played.net.filled
    }
  }

  var game = level.game(saved.seed)
  for done, place in saved.placed {
    invariant every played: Game {
      if played.solution == game.solution and are_places_of(saved.placed, played.net.filled) {
        game.net.filled == played.net.filled[..done]
      }
    }

    game.replay(place)
  }

  var attempt = Attempt {
    level,
    seed: saved.seed,
    game,
    has_missed: saved.has_missed,
    has_had_help: saved.has_had_help,
  }

  attempt.sketch_again(saved.sketches)
  attempt
}

fn Attempt.sketch_again(edit self, sketches: [SavedSketch]) {
  claim is_same_play(self, old self)

  var gaps = Map.of(@game.net.open_gaps(), gap => (gap.balloon().place(), gap))
  for saved in sketches {
    gap = copy (gaps.get(saved.place) else continue)
    if @sketch(saved.number, gap) != :drawn { continue }
    for opening in gap.openings() { gaps[opening.balloon().place()] = opening }
  }
}

// However an attempt came about, saving and resuming it loses no balloon and restores no star.
pub proof fn saved_attempt_comes_back(before: Attempt) {
  require before.level.game(before.seed) returns _
  require before.saved() returns _ and Attempt.resumed(before.level, before.saved()) returns _

  spec after = Attempt.resumed(before.level, before.saved())
  claim after.game.solution == before.game.solution
  claim after.game.net.filled == before.game.net.filled
  claim after.has_missed == before.has_missed and after.has_had_help == before.has_had_help
}
