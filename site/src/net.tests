fn net_of(numbers: [Int]) -> Net { Net.of_numbers(numbers) else panic("not a net") }

fn open_numbers(net: Net) -> List<Int> { net.open_gaps().map(gap => gap.number()).sorted() }

// This is the distance between the centers less the sum of the radii, squared and scaled up to
// whole numbers. It shares no code with `Circle.touches`.
fn clearance(a: Circle, b: Circle) -> i128 {
  across = i128(a.x) * b.number - i128(b.x) * a.number
  down = i128(a.y) * b.number - i128(b.y) * a.number
  reach = i128(a.number + b.number)
  across * across + down * down - reach * reach
}

expect open_numbers(net_of([-1, 2, 2, 3])) == [3, 6, 6, 15]
expect open_numbers(net_of([-6, 11, 14, 15])) == [23, 26, 35, 86]

test "numbers that can't all touch make no net" {
  expect Net.of_numbers([-1, 2, 2, 4]) is none
  expect Net.of_numbers([2, 2, 3, 15]) is none
  expect Net.of_numbers([-1, 2, 2]) is none
}

test "a gap can be filled once, and only after the balloon that opens it" {
  var net = net_of([-1, 2, 2, 3])
  middle = copy net.first_gaps[3]
  inner = middle.openings()[0]
  expect not net.fill(inner)
  expect net.fill(middle)
  expect not net.fill(middle)
  expect open_numbers(net) == [3, 6, 6, 35, 38, 38]
  expect net.fill(inner)
}

test "no balloon ever overlaps another, or pokes out of the net" (choices: List<u8>) {
  var net = net_of(each([-1, 2, 2, 3], [-2, 3, 6, 7], [-7, 12, 17, 20], [-21, 34, 55, 66]))
  for choice in choices[..min(choices.size, 20)] {
    gaps = net.open_gaps()
    expect net.fill(gaps[Int(choice) % gaps.size])
  }

  balloons = net.balloons()
  for i, balloon in balloons {
    expect clearance(balloon, net.rim) <= 0
    expect balloons[..i].all(earlier => clearance(earlier, balloon) >= 0)
  }
}
