// How many numbers in the hand also fit a gap that the solution leaves empty, and which would open
// different gaps.
fn count_choices(solution: Net) -> Int {
  left_open = solution.open_gaps()
  contested = solution.filled.filter(home => left_open.any(other => {
    other.number() == home.number() and other.far.number != home.far.number
  }))

  Set.of(contested.map(gap => gap.number())).size
}

fn expect_deal_matches_row(level: Level, seed: Int) {
  game = level.game(seed)
  expect game.hand.size == level.size
  expect game.hand.all(number => number <= level.highest)
  expect count_choices(game.solution) >= level.forks
}

expect Level.first_light.game(0).hand.sorted() == [3, 6, 6, 6, 6]
expect Level.first_light.next() == :dewfall
expect Level.high_noon.next() is none

test "every level deals what its row says" {
  level = Level.all[each(0..Level.all.size)]
  for seed in 0..25 { expect_deal_matches_row(level, seed) }
}

test "a seed always gives the same hand, and every level after the first has several" {
  level = Level.all[each(1..Level.all.size)]
  expect level.game(7) == level.game(7)
  expect Set.of(List.filled_by(10, seed => level.game(seed).hand.sorted())).size > 1
}

// New hand walks on through the seeds, so a player isn't limited to the first few.
test "any seed deals what its level's row says" (level: Level, seed: Int) {
  expect_deal_matches_row(level, seed)
}
