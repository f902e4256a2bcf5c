// One game: a hand of balloons, and the net that they go into.
import ./circle { Place }
import ./gap { Gap, Verdict, is_opening, is_place_of }
import ./net { Net, began_alike, is_open_after }

// A hand is made by filling a net and taking its balloons out again, so `solution` is one way to
// place it.
pub type Game { pub readonly net: Net, pub readonly hand: List<Int>, pub readonly solution: Net }
  claim began_alike(@net, @solution)
  // Every balloon that was dealt is in the hand or in the net, and there are no others.
  claim every number: Int {
    @hand.count_of(number) + homes(@net.filled, number) == homes(@solution.filled, number)
  }
  // No move changes what was dealt.
  claim every method { @solution == old @solution }

// How many of the gaps this number fits.
pub spec fn homes(gaps: [Gap], number: Int) -> Int {
  gaps.count(gap => 2 * (gap.a.number + gap.b.number + gap.c.number) - gap.far.number == number)
}

pub fn Game.new(solution: Net) -> Game {
  claim result.net.filled.is_empty() and result.solution == solution

  Game { net: solution.emptied(), hand: solution.filled.map(gap => gap.number()), solution }
}

pub fn Game.is_won(self) -> Bool {
  claim result == (@hand.size == 0)

  @hand.is_empty()
}

// Each number that was dealt, once, in rising order.
pub fn Game.dealt_numbers(self) -> List<Int> {
  // The page has a slot for each of these, so no balloon in the hand is out of reach.
  claim every number in @hand { result.has(number) }

  var numbers = List<Int>()
  for done, gap in @solution.filled {
    invariant every number: Int {
      numbers.has(number) == (homes(@solution.filled[..done], number) > 0)
    }

    if not numbers.has(gap.number()) { numbers.push(gap.number()) }
  }

  prove every number in @hand { @hand.count_of(number) > 0 and numbers.has(number) }
  numbers.sorted()
}

// Tries a balloon in a gap, where it stays if it fits. Returns none if there's no such balloon in
// the hand, or the gap isn't open.
pub fn Game.drop(edit self, number: Int, gap: Gap) -> Verdict? {
  spec is_allowed = old @hand.has(number) and old @net.is_open(gap)
  claim result == if is_allowed { some(gap.judge(number)) } else { none }
  claim if result == :fits { @net.filled == old @net.filled + [gap] } else { self == old self }

  position = try @hand.find(number)
  if not @net.is_open(gap) { return none }
  verdict = gap.judge(number)
  if verdict == :fits {
    _ = @hand.remove(position)
    @net.fill(gap)
  }

  verdict
}

// Drops the balloon that belongs in this place, if the rules allow it.
pub fn Game.replay(edit self, place: Place) {
  // If a game with this deal went on from here with a balloon in that place, then so does this one.
  spec done = old @net.filled.size
  claim every played: Game {
    if goes_on_at(old self, played, place) { @net.filled == played.net.filled[..done + 1] }
  }

  prove every played: Game {
    if goes_on_at(self, played, place) {
      is_open_after(@net.first_gaps, @net.filled, played.net.filled[done])
    }
  }

  gap = @net.open_gap_for(place) else return
  number = gap.number()
  prove every played: Game {
    if goes_on_at(self, played, place) { played.net.filled[done] == gap and @hand.has(number) }
  } by {
    prove homes(played.net.filled[..done], number) < homes(played.net.filled, number)
  }

  _ = @drop(number, gap)
}

spec fn goes_on_at(game: Game, played: Game, place: Place) -> Bool {
  done = game.net.filled.size
  played.solution == game.solution
    and done < played.net.filled.size
    and game.net.filled == played.net.filled[..done]
    and is_place_of(place, played.net.filled[done])
}

// Returns a gap's balloon to the hand, along with all those whose gaps depended on it.
pub fn Game.take_back(edit self, gap: Gap) {
  claim is_taken_back(gap, old @net, @net)

  var net = @net.emptied(), hand = @hand
  for done, filled in @net.filled {
    invariant every number: Int {
      hand.count_of(number) + homes(net.filled, number)
        == @hand.count_of(number) + homes(@net.filled[..done], number)
    }

    if filled == gap or not net.fill(filled) { hand.push(filled.number()) }
  }

  @net = net
  @hand = hand
}

// The gap is empty, and nothing new has gone in. Any other balloon stays if its gap is a first one,
// or if the balloon that opened its gap stays. By Net's own claim, the rest can't.
pub spec fn is_taken_back(gap: Gap, before: Net, after: Net) -> Bool {
  not after.filled.has(gap)
    and (every other in after.filled { before.filled.has(other) })
    and every i, other in before.filled {
      if other != gap and is_supported(after, before.filled[..i], other) { after.filled.has(other) }
    }
}

// The gap was there at dawn, or was opened by one of the `earlier` balloons that's still in the
// net.
spec fn is_supported(net: Net, earlier: [Gap], gap: Gap) -> Bool {
  net.first_gaps.has(gap)
    or earlier.any(parent => net.filled.has(parent) and is_opening(parent, gap))
}
