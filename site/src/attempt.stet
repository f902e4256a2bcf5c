// One try at a level: what it holds, how it begins, and its drops, take-backs and hints.
import json { Json }
import ./advice { Advice, advise, can_follow }
import ./circle { Place }
import ./game { Game, is_taken_back }
import ./gap { Gap, Verdict, is_place_of }
import ./levels { Level }
import ./net { is_open_after }
import ./sketch {
  Sketch, are_grounded, are_survivors, chain_to, has_room, is_blank, is_overdrawn, longest_chain,
  lowest_overdrawn, standing,
}

part attempt/planning, attempt/resuming, attempt/stars

pub type Attempt {
  pub readonly level: Level,
  pub readonly seed: Int,
  pub readonly game: Game,
  pub readonly has_missed: Bool = false,
  pub readonly has_had_help: Bool = false,
  pub readonly sketches: List<Sketch> = [],
}
  claim are_grounded(@game.net, @sketches)
  // Only the level and the seed are saved, so they have to give this deal again.
  claim if @level.game(@seed) returns dealt { @game.solution == dealt.solution }
  // No move changes what was dealt, or the level and the seed by which it's saved.
  claim every method { @game.solution == old @game.solution }
  claim every method { @level == old @level and @seed == old @seed }

spec fn is_fresh(attempt: Attempt) -> Bool {
  attempt.game.net.filled.is_empty()
    and attempt.sketches.is_empty()
    and not attempt.has_missed
    and not attempt.has_had_help
}

pub fn Attempt.new(level: Level, seed: Int) -> Attempt {
  claim result.level == level and result.seed == seed and is_fresh(result)
  claim if level.game(seed) returns dealt { result.game == dealt }

  Attempt { level, seed, game: level.game(seed) }
}

// A fresh attempt with the level's next hand. Nearby seeds can deal the same one, and the first
// level has no other.
pub fn Attempt.redealt(self) -> Attempt {
  claim result.level == @level and is_fresh(result)

  dealt = @level.game(@seed).hand.sorted()
  for step in 1..=30 {
    next = Attempt(@level, @seed +% step)
    if next.game.hand.sorted() != dealt { return next }
  }

  Attempt(@level, @seed)
}

pub fn Attempt.drop(edit self, number: Int, gap: Gap) -> Verdict? {
  spec before = old @game
  spec is_allowed =
    before.hand.has(number) and is_open_after(before.net.first_gaps, before.net.filled, gap)
  claim result == if is_allowed { some(gap.judge(number)) } else { none }
  claim if result == :fits {
    @game.net.filled == before.net.filled + [gap]
  } else {
    @game == before
  }

  claim if result is some(verdict) { (verdict == :fits) == is_right(Sketch { gap, number }) }
  claim @has_missed == (old @has_missed or result == :too_big or result == :too_small)
  claim @has_had_help == old @has_had_help

  // A fit replaces just the sketch in its gap, unless the net flies.
  claim if result != :fits {
    @sketches == old @sketches
  } else if @game.hand.is_empty() {
    @sketches.is_empty()
  } else {
    @sketches == (old @sketches).filter(sketch => sketch.gap != gap)
  }

  verdict = try @game.drop(number, gap)
  if verdict != :fits {
    @has_missed = true
  } else if @game.is_won() {
    @sketches.clear()
  } else {
    @sketches.retain(sketch => sketch.gap != gap)
  }

  verdict
}

spec fn is_right(sketch: Sketch) -> Bool {
  gap = sketch.gap
  sketch.number == 2 * (gap.a.number + gap.b.number + gap.c.number) - gap.far.number
}

pub fn Attempt.take_back(edit self, gap: Gap) {
  claim is_taken_back(gap, old @game.net, @game.net)
  claim @has_had_help and @has_missed == old @has_missed
  claim are_survivors(@game.net, old @sketches, @sketches)

  @game.take_back(gap)
  @sketches = standing(@game.net, @sketches)
  @has_had_help = true
}

pub fn Attempt.hint(edit self) -> Advice? {
  claim if result is some(advice) { can_follow(@game, advice) } else { @game.hand.is_empty() }
  claim @game == old @game and @has_missed == old @has_missed and @sketches == old @sketches
  claim @has_had_help == (old @has_had_help or result is not none)

  hint = try advise(@game)
  @has_had_help = true
  hint
}
