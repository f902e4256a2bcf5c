fn open_gap(net: Net, a: Int, b: Int, c: Int) -> Gap {
  net.open_gaps().first_where(gap => (gap.a.number, gap.b.number, gap.c.number) == (a, b, c))
    else panic("no such gap")
}

// The hand is 44, 77 and 128. A 77 fits in two places, but only one opens a gap for the 128.
fn forked_net() -> Net {
  var net = Net.of_numbers([-12, 21, 29, 32]) else panic("not a net")
  net.fill(open_gap(net, -12, 21, 29))
  net.fill(open_gap(net, -12, 21, 44))
  net.fill(open_gap(net, -12, 21, 77))
  net
}

fn won_game() -> Game {
  var game = Game(forked_net())
  for gap in forked_net().filled { _ = game.drop(gap.number(), gap) }

  game
}

expect Game(forked_net()).hand.sorted() == [44, 77, 128]
expect won_game().is_won()

test "a balloon that doesn't fit stays in the hand" {
  var game = Game(forked_net())
  expect game.drop(44, open_gap(game.net, -12, 29, 32)) == :too_big
  expect game.drop(77, open_gap(game.net, -12, 21, 29)) == :too_small
  expect game == Game(forked_net())
}

test "a balloon that isn't in the hand can't be dropped, even where it would fit" {
  var game = Game(forked_net())
  expect game.drop(53, open_gap(game.net, -12, 21, 32)) is none
}

test "the wrong one of two fits leaves a smaller balloon without a home" {
  var game = Game(forked_net())
  expect game.drop(44, open_gap(game.net, -12, 21, 29)) == :fits
  expect game.drop(77, open_gap(game.net, -12, 29, 32)) == :fits
  expect game.hand == [128]
  expect game.net.open_gaps().all(gap => gap.judge(128) != :fits)
}

test "taking a balloon back also returns those that rest on it" {
  var game = won_game()
  game.take_back(copy game.net.filled[1])
  expect game.hand.sorted() == [77, 128]
  expect game.net.filled.map(gap => gap.number()) == [44]
}

test "taking a balloon back leaves later ones that don't rest on it" {
  var game = Game(forked_net())
  first = open_gap(game.net, -12, 21, 29)
  _ = game.drop(44, first)
  _ = game.drop(77, open_gap(game.net, -12, 29, 32))
  game.take_back(first)
  expect game.hand.sorted() == [44, 128]
}
