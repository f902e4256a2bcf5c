// A net, with the three balloons that it starts with and those that have been added since.
import ./circle { Circle, Place }
import ./gap { Gap, fills, is_between, is_opening, is_place_of }
import ./packing { place_tells_gap }

pub type Net {
  pub readonly rim: Circle,
  pub readonly first_balloons: List<Circle>,
  pub readonly first_gaps: List<Gap>,
  pub readonly filled: List<Gap> = [],
}
  claim @rim.number < 0 and are_gaps_among(@first_gaps, @rim, @first_balloons)
  // Each gap was open at the time when it was filled.
  claim every i in 0..@filled.size { is_open_after(@first_gaps, @filled[..i], @filled[i]) }
  claim every method { began_alike(self, old self) }

// Four touching circles leave four gaps, each between a different three of them.
spec fn are_gaps_among(gaps: [Gap], rim: Circle, balloons: [Circle]) -> Bool {
  [a, b, c] = balloons else return false
  gaps.size == 4
    and is_between(gaps[0], rim, a, b, c)
    and is_between(gaps[1], rim, a, c, b)
    and is_between(gaps[2], rim, b, c, a)
    and is_between(gaps[3], a, b, c, rim)
}

// The two nets were the same at dawn.
pub spec fn began_alike(one: Net, other: Net) -> Bool {
  one.rim == other.rim
    and one.first_balloons == other.first_balloons
    and one.first_gaps == other.first_gaps
}

pub spec fn is_open_after(first_gaps: [Gap], filled: [Gap], gap: Gap) -> Bool {
  has_opened(first_gaps, filled, gap) and not filled.has(gap)
}

// The gap was there at dawn, or a balloon has opened it. It may have been filled since.
pub spec fn has_opened(first_gaps: [Gap], filled: [Gap], gap: Gap) -> Bool {
  first_gaps.has(gap) or filled.any(parent => is_opening(parent, gap))
}

pub fn Net.is_open(self, gap: Gap) -> Bool {
  claim result == is_open_after(@first_gaps, @filled, gap)

  not @filled.has(gap) and (@first_gaps.has(gap) or @filled.any(parent => parent.opens(gap)))
}

pub fn Net.open_gaps(self) -> List<Gap> {
  claim every gap: Gap { result.has(gap) == is_open_after(@first_gaps, @filled, gap) }

  var gaps = copy @first_gaps
  for done, filled in @filled {
    invariant every gap: Gap {
      gaps.has(gap) == has_opened(@first_gaps, @filled[..done], gap)
    }

    gaps.append(filled.openings())
  }

  gaps.filter(gap => not @filled.has(gap))
}

// The open gap whose balloon has this place.
pub fn Net.open_gap_for(self, place: Place) -> Gap? {
  claim every gap: Gap {
    (result == gap) == (is_open_after(@first_gaps, @filled, gap) and is_place_of(place, gap))
  }

  gaps = @open_gaps()
  for done, gap in gaps {
    invariant every other in gaps[..done] { not is_place_of(place, other) }

    balloon = gap.balloon()
    if balloon.place() != place { continue }
    proof place_tells_gap(self, gap, balloon)
    return gap
  }

  none
}

// The balloons that the page draws.
pub fn Net.balloons(self) -> List<Circle> {
  claim result.size == 3 + @filled.size and result[..3] == @first_balloons
  claim every i, gap in @filled { fills(result[3 + i], gap) }

  // The player can see all three sides of every gap that's open.
  claim every gap: Gap {
    if is_open_after(@first_gaps, @filled, gap) { has_sides_in(gap, @rim, result) }
  }

  var balloons = @first_balloons
  for done, filled in @filled {
    invariant every gap: Gap {
      if has_opened(@first_gaps, @filled[..done], gap) { has_sides_in(gap, @rim, balloons) }
    }

    balloons.push(filled.balloon())
  }

  balloons
}

spec fn has_sides_in(gap: Gap, rim: Circle, balloons: [Circle]) -> Bool {
  (gap.a == rim or balloons.has(gap.a)) and balloons.has(gap.b) and balloons.has(gap.c)
}

// Returns false, and does nothing, if the gap isn't open.
pub fn Net.fill(edit self, gap: Gap) -> ignorable Bool {
  claim result == is_open_after(@first_gaps, old @filled, gap)
  claim @filled == if result { old @filled + [gap] } else { old @filled }

  if not @is_open(gap) { return false }
  @filled.push(gap)
  true
}

// The net as it was at dawn.
pub fn Net.emptied(self) -> Net { Net { ..self, filled: [] } }

pub spec fn first_numbers(net: Net) -> [Int] {
  [net.rim.number] + net.first_balloons.map(balloon => balloon.number)
}

// Lays out a net from the numbers of its rim and its three balloons, in rising order. Returns none
// unless they can all touch, and no gap between them has room for a balloon larger than its sides.
pub fn Net.of_numbers(numbers: [Int]) -> Net? {
  claim if result is some(net) { first_numbers(net) == numbers }

  [rim_number, first, second, third] = numbers else return none
  if rim_number >= 0 { return none }

  // Every such net can be placed so that all its circles have whole coordinates, and moving it by a
  // whole unit keeps them whole. So it's enough to try the centers within one unit square.
  for x in 0..-rim_number {
    for y in 0..-rim_number {
      rim = Circle.at(rim_number, x, y) else continue
      if arrange(rim, first, second, third) is some(net) { return net }
    }
  }

  none
}

fn arrange(rim: Circle, first: Int, second: Int, third: Int) -> Net? {
  claim if result is some(net) { first_numbers(net) == [rim.number, first, second, third] }

  for a in along_rim(rim, first) {
    for b in along_rim(rim, second).filter(b => b.touches(a)) {
      for c in along_rim(rim, third) {
        if Net.of_circles(rim, a, b, c) is some(net) { return net }
      }
    }
  }

  none
}

// The whole-number circles that have this number and touch the rim.
fn along_rim(rim: Circle, number: Int) -> List<Circle> {
  claim every circle in result { circle.number == number }

  reach = number / -rim.number + 1
  (middle_x, middle_y) = (number * rim.x / rim.number, number * rim.y / rim.number)
  var found = List<Circle>()
  for x in middle_x - reach..=middle_x + reach {
    for y in middle_y - reach..=middle_y + reach {
      if Circle.at(number, x, y) is some(circle) and circle.touches(rim) { found.push(circle) }
    }
  }

  found
}

fn Net.of_circles(rim: Circle, a: Circle, b: Circle, c: Circle) -> Net? {
  Net {
    rim,
    first_balloons: [a, b, c],
    first_gaps: [
      try Gap.between(rim, a, b, c),
      try Gap.between(rim, a, c, b),
      try Gap.between(rim, b, c, a),
      try Gap.between(a, b, c, rim),
    ],
  }
}
