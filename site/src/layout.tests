import ./levels { Level }

fn is_in_a_balloon(net: Net, point: Point) -> Bool {
  net.balloons().any(balloon => {
    disc = disc_of(net.rim, balloon)
    disc.center.distance_to(point) <= disc.radius
  })
}

test "a gap's balloon is drawn touching its three sides" (level: Level, seed: u8) {
  net = level.game(seed).solution
  for gap in net.filled {
    balloon = disc_of(net.rim, gap.balloon())
    for side in [gap.a, gap.b, gap.c].map(side => disc_of(net.rim, side)) {
      distance = balloon.center.distance_to(side.center)
      expect distance.is_near((balloon.radius + side.radius).abs(), 0.000001)
    }
  }
}

test "the middle and the corners of a gap all belong to it" (level: Level, seed: u8) {
  game = level.game(seed)
  for net in [game.net, game.solution] {
    for gap in net.open_gaps() {
      for part in gap.openings() + [gap] {
        expect gap_at(net, disc_of(net.rim, part.balloon()).center) == gap
      }
    }
  }
}

test "all the empty space in a net belongs to some gap" {
  net = Level.all[each(0..Level.all.size)].game(0).solution
  for x in -495..500 by 30 {
    for y in -495..500 by 30 {
      point = Point { x: F64(x), y: F64(y) }
      if x * x + y * y >= 500 * 500 or is_in_a_balloon(net, point) { continue }
      expect gap_at(net, point) is not none
    }
  }
}

test "there's no gap in the middle of a balloon, or out in the sky" {
  net = Level.first_light.game(0).net
  expect gap_at(net, disc_of(net.rim, net.first_balloons[2]).center) is none
  expect gap_at(net, Point { x: 400.0, y: 400.0 }) is none
}

test "there's no gap in the middle of High Noon's tiny 192" {
  net = Level.high_noon.game(2).solution
  tiny = net.balloons().first_where(balloon => balloon.number == 192) else panic("it was dealt")
  expect gap_at(net, disc_of(net.rim, tiny).center) is none
}

test "the inner half of any balloon is never a gap" (seed: u8) {
  net = Level.all[each(0..Level.all.size)].game(seed).solution
  for disc in net.balloons().map(balloon => disc_of(net.rim, balloon)) {
    for degrees in 0..360 by 45 {
      (angle, reach) = (F64(degrees).to_radians(), 0.49 * disc.radius)
      point = Point {
        x: disc.center.x + reach * angle.cos(),
        y: disc.center.y + reach * angle.sin(),
      }

      expect gap_at(net, point) is none
    }
  }
}

test "a dot is inside its gap, with a sketch's number or without" (level: Level, seed: u8) {
  net = level.game(seed).solution
  for room in net.open_gaps().map(gap => disc_of(net.rim, gap.balloon())) {
    for has_number in [false, true] {
      dot = dot_in(room, has_number)
      expect dot.center.distance_to(room.center) + dot.radius < room.radius
    }
  }
}
