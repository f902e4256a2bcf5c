fn known(number: Int, x: Int, y: Int) -> Circle {
  Circle.at(number, x, y) else panic("not a whole-number circle")
}

// A net of radius 1 holds two balloons of radius 1/2 side by side, and one of radius 1/3.
const rim = known(-1, 0, 0)
const left = known(2, -1, 0)
const right = known(2, 1, 0)
const third = known(3, 0, 2)

fn middle() -> Gap { Gap.between(left, right, third, rim) else panic("not a gap") }

test "15 fits between 2, 2 and 3, with its center 4/15 from the net's" {
  expect middle().balloon() == known(15, 0, 4)
  expect middle().judge(15) == :fits
}

test "a lower number is too big, and a higher one too small" {
  expect middle().judge(14) == :too_big
  expect middle().judge(16) == :too_small
}

test "the relation's other root doesn't fit" {
  edge = Gap.between(rim, left, third, right) else panic("not a gap")
  expect edge.judge(2) == :too_big
  expect edge.judge(6) == :fits
}

test "a fit opens three gaps" {
  expect middle().openings().map(gap => gap.number()) == [35, 38, 38]
}

test "circles that don't touch make no gap, even if their numbers are right" {
  expect Gap.between(left, known(2, 3, 0), third, rim) is none
}
