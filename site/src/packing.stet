// The proof that no balloon overlaps another or leaves the net, and that no sketch is in a
// balloon's place. Nothing here runs.
//
// Each gap is fenced in by the circle through its three corners. At dawn, no circle of the net is
// inside an open gap's fence, and no fence is inside another. Filling a gap keeps that true, since
// the new balloon and the three new fences are all inside the old one.
import ./circle {
  Circle, leeway, place_tells_circle, separation, separation_is_distance, separation_is_linear,
}
import ./gap { Gap, fills, is_opening, is_place_of }
import ./net { Net, is_open_after }
import ./sketch { Sketch, are_grounded }

// Each balloon that the page draws is clear of all those before it, and is inside the rim.
pub proof fn balloons_are_packed(net: Net, later: Int) {
  require net.balloons() returns _ and 0 <= later < 3 + net.filled.size

  spec balloons = net.balloons()
  claim every earlier in 0..later { are_apart(balloons[earlier], balloons[later]) }
  claim is_inside(net.rim, balloons[later])

  balloon = balloons[later]
  if later >= 3 {
    done = later - 3
    gap = net.filled[done]
    prove fills(balloon, gap)
    sides_were_drawn(net, done, gap)
    fit_clears_circle(net, done, gap, balloon, net.rim)
    prove every earlier in 0..later { separation(balloons[earlier], balloon) >= 2 } by {
      prove if earlier >= 3 { fills(balloons[earlier], net.filled[..done][earlier - 3]) }
      fit_clears_circle(net, done, gap, balloon, balloons[earlier])
    }
  }

  separation_is_distance(net.rim, balloon)
  prove every earlier in 0..later { are_apart(balloons[earlier], balloon) } by {
    separation_is_distance(balloons[earlier], balloon)
  }
}

// Their centers are no closer than the sum of their radii.
pub spec fn are_apart(one: Circle, other: Circle) -> Bool {
  one.number > 0 and other.number > 0 and leeway(one, other) >= 0
}

// The balloon is the smaller, and their centers are no further apart than their radii differ.
pub spec fn is_inside(rim: Circle, balloon: Circle) -> Bool {
  0 < -rim.number < balloon.number and leeway(rim, balloon) <= 0
}

// No two open gaps take a balloon in the same place, so a place is enough to save a move by.
pub proof fn place_tells_gap(net: Net, gap: Gap, balloon: Circle) {
  require is_open_after(net.first_gaps, net.filled, gap) and fills(balloon, gap)
  claim every other: Gap {
    if is_open_after(net.first_gaps, net.filled, other) and is_place_of(balloon.place(), other) {
      other == gap
    }
  } by {
    prove every same: Circle {
      if same.place() == balloon.place() { same == balloon }
    } by {
      place_tells_circle(balloon, same)
    }

    circle_from_fit(other.far, other, balloon)
    if other != gap { fit_clears_gap(net, net.filled.size, gap, balloon, other) }
  }
}

// None of the four circles in a real gap's sum is a sketch's outline, so that sum is the true one.
pub proof fn real_gap_has_no_sketch_around(net: Net, sketches: [Sketch], gap: Gap) {
  require are_grounded(net, sketches)
  claim if is_open_after(net.first_gaps, net.filled, gap) {
    every sketch in sketches {
      not fills(gap.a, sketch.gap)
        and not fills(gap.b, sketch.gap)
        and not fills(gap.c, sketch.gap)
        and not fills(gap.far, sketch.gap)
    }
  }

  if not is_open_after(net.first_gaps, net.filled, gap) { return }
  sides_were_drawn(net, net.filled.size, gap)

  // All four are circles of the net, and the sketches keep clear of those.
  sketches_clear_circle(net, sketches, sketches.size, gap.a)
  sketches_clear_circle(net, sketches, sketches.size, gap.b)
  sketches_clear_circle(net, sketches, sketches.size, gap.c)
  sketches_clear_circle(net, sketches, sketches.size, gap.far)
}

// The circle is outside the gap's fence, and overlaps none of its sides.
spec fn is_clear_of(circle: Circle, gap: Gap) -> Bool {
  outsideness(circle, gap) >= 0
    and (circle == gap.a or separation(circle, gap.a) >= 2)
    and (circle == gap.b or separation(circle, gap.b) >= 2)
    and (circle == gap.c or separation(circle, gap.c) >= 2)
}

// A circle of the net is clear of the gaps of the first `count` sketches.
proof fn sketches_clear_circle(net: Net, sketches: [Sketch], count: Int, circle: Circle) {
  require are_grounded(net, sketches) and 0 <= count <= sketches.size
  require was_drawn(net, net.filled.size, circle)
  claim every sketch in sketches[..count] {
    is_clear_of(circle, sketch.gap) and not fills(circle, sketch.gap)
  }

  decreases count

  if count == 0 { return }
  sketches_clear_circle(net, sketches, count - 1, circle)
  (done, gap) = (net.filled.size, sketches[count - 1].gap)
  if was_open(net, done, gap) {
    sides_were_drawn(net, done, gap)

    // The gap is a real one, and so are its three sides.
    circles_are_apart(net, done, circle, gap.a)
    circles_are_apart(net, done, circle, gap.b)
    circles_are_apart(net, done, circle, gap.c)
    gap_is_empty(net, done, circle, gap)
  } else {
    // An earlier sketch opened the gap, which lies inside that sketch's own.
    prove every parent in sketches[..count - 1] {
      if is_opening(parent.gap, gap) { is_clear_of(circle, gap) }
    }
  }

  prove is_clear_of(circle, gap)
  if fills(circle, gap) { circle_from_fit(circle, gap, circle) }
}

// This is negative if the circle is inside the gap's fence, and 0 for the gap's own sides.
spec fn outsideness(circle: Circle, gap: Gap) -> Int {
  separation(circle, gap.a)
    + separation(circle, gap.b)
    + separation(circle, gap.c)
    - separation(circle, gap.far)
}

// This is negative if one gap's fence is inside the other's.
spec fn apartness(one: Gap, other: Gap) -> Int {
  outsideness(one.a, other)
    + outsideness(one.b, other)
    + outsideness(one.c, other)
    - outsideness(one.far, other)
}

// These two are about the net as it was after its first `done` drops.
spec fn was_open(net: Net, done: Int, gap: Gap) -> Bool {
  require 0 <= done <= net.filled.size

  is_open_after(net.first_gaps, net.filled[..done], gap)
}

spec fn was_drawn(net: Net, done: Int, circle: Circle) -> Bool {
  require 0 <= done <= net.filled.size

  circle == net.rim
    or net.first_balloons.has(circle)
    or net.filled[..done].any(gap => fills(circle, gap))
}

proof fn sides_were_drawn(net: Net, done: Int, gap: Gap) {
  require 0 <= done <= net.filled.size and was_open(net, done, gap)
  claim was_drawn(net, done, gap.a) and was_drawn(net, done, gap.b) and was_drawn(net, done, gap.c)
  claim was_drawn(net, done, gap.far)
  claim gap.c.number > -net.rim.number
  decreases done

  if done == 0 { return }
  latest = net.filled[done - 1]
  sides_were_drawn(net, done - 1, if was_open(net, done - 1, gap) { gap } else { latest })
}

proof fn circles_are_apart(net: Net, done: Int, one: Circle, other: Circle) {
  require 0 <= done <= net.filled.size and was_drawn(net, done, one) and was_drawn(net, done, other)
  claim one == other or separation(one, other) >= 2
  decreases 2 * done

  if done == 0 { return }
  latest = net.filled[done - 1]
  if was_drawn(net, done - 1, one) and was_drawn(net, done - 1, other) {
    circles_are_apart(net, done - 1, one, other)
  } else if was_drawn(net, done - 1, one) {
    // Here `other` is the latest balloon, and below `one` is.
    fit_clears_circle(net, done - 1, latest, other, one)
  } else if was_drawn(net, done - 1, other) {
    fit_clears_circle(net, done - 1, latest, one, other)
  }
}

proof fn gap_is_empty(net: Net, done: Int, circle: Circle, gap: Gap) {
  require 0 <= done <= net.filled.size and was_drawn(net, done, circle) and was_open(net, done, gap)
  claim outsideness(circle, gap) >= 0
  decreases 2 * done

  if done == 0 { return }
  latest = net.filled[done - 1]
  if was_drawn(net, done - 1, circle) and was_open(net, done - 1, gap) {
    gap_is_empty(net, done - 1, circle, gap)
  } else if was_open(net, done - 1, gap) {
    fit_clears_gap(net, done - 1, latest, circle, gap)
  } else if was_drawn(net, done - 1, circle) {
    prove is_opening(latest, gap)
    sides_were_drawn(net, done - 1, latest)

    // The circle was clear of the new gap's two old sides, and of the gap that it was cut from.
    circles_are_apart(net, done - 1, circle, gap.a)
    circles_are_apart(net, done - 1, circle, gap.b)
    gap_is_empty(net, done - 1, circle, latest)
    circle_from_opening(circle, latest, gap)
  } else {
    // Both are new, so the circle is one of the gap's own sides.
    prove is_opening(latest, gap) and fills(circle, latest)
  }
}

proof fn gaps_are_apart(net: Net, done: Int, one: Gap, other: Gap) {
  require 0 <= done <= net.filled.size and was_open(net, done, one) and was_open(net, done, other)
  require one != other
  claim apartness(one, other) >= 0
  decreases 2 * done

  if done == 0 { return }
  latest = net.filled[done - 1]
  if was_open(net, done - 1, one) and was_open(net, done - 1, other) {
    gaps_are_apart(net, done - 1, one, other)
  } else if was_open(net, done - 1, one) {
    opening_clears_gap(net, done - 1, latest, other, one)
  } else if was_open(net, done - 1, other) {
    opening_clears_gap(net, done - 1, latest, one, other)
  } else {
    openings_are_apart(latest, one, other)
  }
}

// The next three say that what a fit adds is clear of what was there.
proof fn fit_clears_circle(net: Net, done: Int, gap: Gap, balloon: Circle, circle: Circle) {
  require 0 <= done <= net.filled.size and was_open(net, done, gap) and fills(balloon, gap)
  require was_drawn(net, done, circle)
  claim separation(circle, balloon) >= 2
  decreases 2 * done + 1

  sides_were_drawn(net, done, gap)

  // The circle is clear of all three sides, unless it's one of them, and it's outside the fence.
  circles_are_apart(net, done, circle, gap.a)
  circles_are_apart(net, done, circle, gap.b)
  circles_are_apart(net, done, circle, gap.c)
  gap_is_empty(net, done, circle, gap)
  circle_from_fit(circle, gap, balloon)
}

proof fn fit_clears_gap(net: Net, done: Int, gap: Gap, balloon: Circle, other: Gap) {
  require 0 <= done <= net.filled.size and was_open(net, done, gap) and fills(balloon, gap)
  require was_open(net, done, other) and other != gap
  claim outsideness(balloon, other) >= 0
  decreases 2 * done + 1

  sides_were_drawn(net, done, gap)
  gap_is_empty(net, done, gap.a, other)
  gap_is_empty(net, done, gap.b, other)
  gap_is_empty(net, done, gap.c, other)
  gaps_are_apart(net, done, gap, other)
  gap_from_fit(other, gap, balloon)
}

proof fn opening_clears_gap(net: Net, done: Int, gap: Gap, opening: Gap, other: Gap) {
  require 0 <= done <= net.filled.size and was_open(net, done, gap) and is_opening(gap, opening)
  require was_open(net, done, other) and other != gap
  claim apartness(opening, other) >= 0
  decreases 2 * done + 1

  sides_were_drawn(net, done, gap)

  // The opening's two old sides are outside the other fence, and so is the gap that it was cut
  // from.
  gap_is_empty(net, done, opening.a, other)
  gap_is_empty(net, done, opening.b, other)
  gaps_are_apart(net, done, gap, other)
  gap_from_fit(other, gap, opening.c)
}

// The rest is algebra about one gap.
proof fn circle_from_fit(circle: Circle, gap: Gap, balloon: Circle) {
  require fills(balloon, gap)
  claim separation(circle, balloon) == separation(circle, gap.far) + 2 * outsideness(circle, gap)

  // A fit is a sum of the four circles around it, so its separation is the same sum of theirs.
  separation_is_linear(circle, balloon, gap.far, gap.a, gap.b, gap.c)
}

proof fn circle_from_opening(circle: Circle, gap: Gap, opening: Gap) {
  require is_opening(gap, opening)
  claim outsideness(circle, opening)
    == outsideness(circle, gap)
      + 2 * (separation(circle, opening.a) + separation(circle, opening.b))
}

proof fn gap_from_fit(other: Gap, gap: Gap, balloon: Circle) {
  require fills(balloon, gap)
  claim outsideness(balloon, other) == outsideness(gap.far, other) + 2 * apartness(gap, other)

  // A fence is a sum of four circles too.
  circle_from_fit(other.a, gap, balloon)
  circle_from_fit(other.b, gap, balloon)
  circle_from_fit(other.c, gap, balloon)
  circle_from_fit(other.far, gap, balloon)
}

proof fn openings_are_apart(gap: Gap, one: Gap, other: Gap) {
  require is_opening(gap, one) and is_opening(gap, other) and one != other
  claim apartness(one, other) >= 0

  prove one.c == other.c
}
