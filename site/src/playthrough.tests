import ./attempt { Star }

// The proof of `flown` would also pass for an empty hand, or a deal that panics.
test "any seed deals a full hand that flies with three stars" (level: Level, seed: Int) {
  attempt = flown(level, seed)
  expect attempt.game.net.filled.size == level.size
  expect Star.all.all(star => attempt.has_earned(star))
}
