// The pencil's moves: sketching, rubbing out and inflating.
part of attempt

pub fn Attempt.has_pencil(self) -> Bool { not @level.is_filled_by_eye() and not @game.is_won() }

pub type Stroke = drawn | too_far_ahead

// Returns none if there's no pencil, no such number was dealt, or there's no such gap.
pub fn Attempt.sketch(edit self, number: Int, gap: Gap) -> Stroke? {
  claim is_same_play(self, old self)

  // Any balloon in the hand can be sketched in any blank gap, right or wrong, but for a long chain.
  spec is_offered = old @game.hand.has(number) and is_blank(old @game.net, old @sketches, gap)
  claim if is_offered and @level != :first_light { result is not none }
  claim if result != :drawn {
    @sketches == old @sketches
  } else if (old @sketches).any(sketch => sketch.gap == gap) {
    @sketches.size == old @sketches.size and every i, before in old @sketches {
      @sketches[i] == if before.gap == gap { Sketch { gap, number } } else { before }
    }
  } else {
    @sketches == old @sketches + [Sketch { gap, number }]
  }

  if not @has_pencil() or not @game.dealt_numbers().has(number) { return none }
  if @sketches.find_where(sketch => sketch.gap == gap) is some(turn) {
    @sketches[turn].number = number
    return :drawn
  }

  if not has_room(@game.net, @sketches, gap) { return none }
  if chain_to(@sketches, gap) >= longest_chain { return :too_far_ahead }
  @sketches.push(Sketch { gap, number })
  :drawn
}

// Removes a gap's sketch, along with all those that relied on it.
pub fn Attempt.rub_out(edit self, gap: Gap) {
  claim is_same_play(self, old self)
  claim are_survivors(@game.net, (old @sketches).filter(sketch => sketch.gap != gap), @sketches)

  @sketches = standing(@game.net, @sketches.filter(sketch => sketch.gap != gap))
}

// The hand, the net and the stars are the same.
spec fn is_same_play(one: Attempt, other: Attempt) -> Bool {
  one.game == other.game
    and one.has_missed == other.has_missed
    and one.has_had_help == other.has_had_help
}

pub type Inflation = all_fit | misfit(Sketch) | overdrawn(Int)

// Drops the sketches with the player's own move, earliest first, until one doesn't fit.
pub fn Attempt.inflate(edit self) -> Inflation {
  spec plan = old @sketches
  claim (result is :overdrawn(_)) == any number: Int { is_overdrawn(plan, old @game.hand, number) }
  claim if result is :overdrawn(_) { self == old self }

  // Otherwise the sketches before the first misfit go into the net, in order, and the rest stay.
  spec fitted = plan.find_where(sketch => not is_right(sketch)) else plan.size
  claim if result is not :overdrawn(_) {
    @game.net.filled == old @game.net.filled + plan[..fitted].map(sketch => sketch.gap)
      and (@game.hand.is_empty() or @sketches == plan[fitted..])
      and if fitted < plan.size { result == :misfit(plan[fitted]) } else { result == :all_fit }
  }

  claim @has_missed == (old @has_missed or result is :misfit(_))
  claim @has_had_help == old @has_had_help

  if lowest_overdrawn(@sketches, @game.hand) is some(number) { return :overdrawn(number) }
  for done, sketch in copy @sketches {
    invariant plan[..done].all(is_right)
    invariant @game.net.filled == old @game.net.filled + plan[..done].map(fit => fit.gap)
    invariant @game.hand.is_empty() or @sketches == plan[done..]

    verdict = @drop(sketch.number, sketch.gap)
      else panic("the earliest sketch is in an open gap, and its balloon is in the hand")
    if verdict != :fits { return :misfit(sketch) }

    // No later sketch shares this one's gap, so the drop has removed no other.
    prove every later in plan[done + 1..] { later.gap != sketch.gap }
    proof only_first_goes(plan[done..], sketch.gap)
  }

  :all_fit
}

proof fn only_first_goes(sketches: [Sketch], gap: Gap) {
  require sketches.size > 0 and sketches[0].gap == gap
  require every later in sketches[1..] { later.gap != gap }
  claim sketches.filter(sketch => sketch.gap != gap) == sketches[1..]
}
