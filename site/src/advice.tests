import ./levels { Level }

fn moves(game: Game) -> List<Gap> {
  game.net.open_gaps().filter(gap => game.hand.has(gap.number()))
}

// Drops balloons wherever they fit, with no thought for the rest of the hand.
fn played_carelessly(take game: Game, choices: [u8]) -> Game {
  for choice in choices {
    gaps = moves(game)
    if gaps.is_empty() { break }
    gap = gaps[Int(choice) % gaps.size]
    _ = game.drop(gap.number(), gap)
  }

  game
}

// The slow model tries every order, where `can_finish` tries only the largest balloon first.
fn can_finish_in_any_order(game: Game) -> Bool {
  game.is_won() or moves(game).any(gap => {
    var next = game
    _ = next.drop(gap.number(), gap)
    can_finish_in_any_order(next)
  })
}

test "the search agrees with trying every order" (seed: u8, choices: [u8; 3]) {
  game = played_carelessly(each(Level.crossroads, Level.orchard).game(seed), choices)
  expect can_finish(game) == can_finish_in_any_order(game)
}

test "hints finish any game, however it began" (level: Level, seed: u8, choices: [u8; 12]) {
  set_time_limit(120s)
  var game = played_carelessly(level.game(seed), choices)
  for _ in 0..2 * level.size {
    match advise(game) {
      some(:fill(gap)) => { expect game.drop(gap.number(), gap) == :fits }
      some(:take_back(gap)) => game.take_back(gap)
      none => break
    }
  }

  expect game.is_won()
}

test "a level with a fork has a fit that leads to a dead end" {
  forked = Level.all.filter(level => level.forks > 0)
  start = forked[each(0..forked.size)].game(each(0..10))
  expect start.solution.filled.any(home => {
    var game = start
    for gap in start.solution.filled {
      if gap != home { _ = game.drop(gap.number(), gap) }
    }

    decoy = moves(game).first_where(gap => gap != home and gap.number() == home.number())
      else return false
    _ = game.drop(decoy.number(), decoy)
    advise(game) == :take_back(decoy) and is_stuck(played_carelessly(game, [0; 20]))
  })
}
