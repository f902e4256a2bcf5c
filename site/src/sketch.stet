// Numbers that are penciled into gaps. Nothing here asks whether one fits.
import ./circle { Circle }
import ./gap { Gap, fills, is_opening }
import ./net { Net, has_opened }

pub const longest_chain = 6

// A sketch takes the room of the balloon that fits its gap, whatever its number. So the gaps that
// it opens are the true ones, and they stay put when its number changes.
pub data Sketch { gap: Gap, number: Int }

// The gap has been opened, by the net or by one of the sketches, and neither has anything in it.
pub spec fn is_blank(net: Net, sketches: [Sketch], gap: Gap) -> Bool {
  (has_opened(net.first_gaps, net.filled, gap)
      or sketches.any(parent => is_opening(parent.gap, gap)))
    and not net.filled.has(gap)
    and not sketches.any(sketch => sketch.gap == gap)
}

// Each sketch has a gap of its own, which doesn't rely on a later sketch.
pub spec fn are_grounded(net: Net, sketches: [Sketch]) -> Bool {
  every i in 0..sketches.size { is_blank(net, sketches[..i], sketches[i].gap) }
}

pub fn has_room(net: Net, sketches: [Sketch], gap: Gap) -> Bool {
  claim result == is_blank(net, sketches, gap)

  if net.filled.has(gap) or sketches.any(sketch => sketch.gap == gap) { return false }
  net.is_open(gap) or sketches.any(parent => parent.gap.opens(gap))
}

// The sketches that still have a gap, once a balloon or a sketch has come or gone.
pub fn standing(net: Net, sketches: [Sketch]) -> List<Sketch> {
  proved require sketches.all_distinct(sketch => sketch.gap)
  claim are_grounded(net, result)
  claim are_survivors(net, sketches, result)

  var kept = List<Sketch>()
  for done, sketch in sketches {
    invariant are_survivors(net, sketches[..done], kept)

    if has_room(net, kept, sketch.gap) { kept.push(sketch) }
  }

  kept
}

// Nothing new is sketched. A sketch stays if its gap is open in the net, or if the sketch that
// opened it stays. By `are_grounded`, the rest can't.
pub spec fn are_survivors(net: Net, before: [Sketch], after: [Sketch]) -> Bool {
  (every sketch in after { before.has(sketch) }) and every i, sketch in before {
    is_supported = has_opened(net.first_gaps, net.filled, sketch.gap)
      or before[..i].any(parent => after.has(parent) and is_opening(parent.gap, sketch.gap))
    if is_supported and not net.filled.has(sketch.gap) { after.has(sketch) }
  }
}

// How many sketches lead to the gap, each in a gap that the one before it opened.
pub fn chain_to(sketches: [Sketch], gap: Gap) -> Int {
  var length = 0, link = gap
  for sketch in reverse sketches {
    if not sketch.gap.opens(link) { continue }
    length += 1
    link = sketch.gap
  }

  length
}

// The net with a circle for each sketch, which has the gaps that the pencil can write in.
pub fn outlined(net: Net, sketches: [Sketch]) -> Net {
  var plan = net
  for sketch in sketches { plan.fill(sketch.gap) }

  plan
}

// The player's number, if the circle is a sketch's outline.
pub fn penciled_on(sketches: [Sketch], circle: Circle) -> Int? {
  // The page asks this many times for each gap, and a number is much quicker to work out than a
  // circle.
  sketches.first_where(
    sketch => sketch.gap.number() == circle.number and sketch.gap.balloon() == circle
  )?.number
}

// An outline's own number is the answer to its gap, so the page only ever tells this one.
pub fn number_on(sketches: [Sketch], circle: Circle) -> Int {
  claim if sketches.any(sketch => fills(circle, sketch.gap)) {
    sketches.any(sketch => fills(circle, sketch.gap) and sketch.number == result)
  } else {
    result == circle.number
  }

  penciled_on(sketches, circle) else circle.number
}

// A gap's sum, by the numbers that the player sees. The notebook shows it, and crosses follow it.
pub data Sum { doubled_sides: Int, far: Int }

pub fn Sum.total(self) -> Int { @doubled_sides - @far }

pub fn sum_for(sketches: [Sketch], gap: Gap) -> Sum {
  sides = [gap.a, gap.b, gap.c].sum(side => number_on(sketches, side))
  Sum { doubled_sides: 2 * sides, far: number_on(sketches, gap.far) }
}

// The gap's sides, by the numbers that the player sees on them, lowest first.
pub fn sides_in_order(sketches: [Sketch], gap: Gap) -> List<Circle> {
  [gap.a, gap.b, gap.c].sorted_by(side => number_on(sketches, side))
}

pub fn times_sketched(sketches: [Sketch], number: Int) -> Int {
  sketches.count(sketch => sketch.number == number)
}

pub spec fn is_overdrawn(sketches: [Sketch], hand: [Int], number: Int) -> Bool {
  sketches.count(sketch => sketch.number == number) > hand.count_of(number)
}

// The lowest number that's sketched more often than the hand holds it.
pub fn lowest_overdrawn(sketches: [Sketch], hand: [Int]) -> Int? {
  claim if result is some(number) { is_overdrawn(sketches, hand, number) }
  claim every other: Int {
    if is_overdrawn(sketches, hand, other) { result is some(number) and number <= other }
  }

  sketches
    .map(sketch => sketch.number)
    .filter(number => times_sketched(sketches, number) > hand.count(held => held == number))
    .min()
}
