// The model of a gap shares no code with Gap. It lists the balloons that it relies on, where
// Game.take_back finds them by playing the moves again.
data ModelGap { sides: List<Place>, far: Place, relies_on: List<Place> }

fn ModelGap.balloon(self) -> Place {
  (
    2 * @sides.sum(side => side.0) - @far.0,
    2 * @sides.sum(side => side.1) - @far.1,
    2 * @sides.sum(side => side.2) - @far.2,
  )
}

fn ModelGap.openings(self) -> List<ModelGap> {
  @sides.map(far => ModelGap {
    sides: @sides.filter(side => side != far) + [@balloon()],
    far,
    relies_on: @relies_on + [@balloon()],
  })
}

data Model {
  first_circles: List<Place>,
  hand: List<Int>,
  filled: List<ModelGap> = [],
  has_missed: Bool = false,
  has_had_help: Bool = false,
}

fn Model.open_gaps(self) -> List<ModelGap> {
  first = @first_circles.map(far => {
    ModelGap { sides: @first_circles.filter(side => side != far), far, relies_on: [] }
  })

  (first + @filled.flat_map(gap => gap.openings())).filter(gap => not @filled.has(gap))
}

// `fit` drops some balloon where it fits, which a `guess` would seldom do.
type Step = fit(u8) | guess(balloon: u8, gap: u8) | take_back(u8) | hint | reload

fn chosen<T: Copy>(options: [T], choice: u8) -> T? {
  if options.is_empty() { none } else { options[Int(choice) % options.size] }
}

fn real_gap(gaps: [Gap], gap: ModelGap) -> Gap {
  gaps.first_where(real => real.balloon().place() == gap.balloon()) else panic("no such gap")
}

fn drop_in_both(edit attempt: Attempt, edit model: Model, number: Int, gap: ModelGap) {
  verdict = attempt.drop(number, real_gap(attempt.game.net.open_gaps(), gap))
  fitting = gap.balloon().0
  if number == fitting {
    expect verdict == :fits
    _ = model.hand.remove(model.hand.find(number) else panic("not in the hand"))
    model.filled.push(gap)
  } else {
    expect verdict == if number < fitting { Verdict.too_big } else { Verdict.too_small }
    model.has_missed = true
  }
}

fn step_both(edit attempt: Attempt, edit model: Model, step: Step) {
  match step {
    :fit(choice) => {
      homes = model.open_gaps().filter(gap => model.hand.has(gap.balloon().0))
      gap = chosen(homes, choice) else return
      drop_in_both(edit attempt, edit model, gap.balloon().0, gap)
    }
    :guess(balloon, choice) => {
      number = chosen(model.hand, balloon) else return
      gap = chosen(model.open_gaps(), choice) else return
      drop_in_both(edit attempt, edit model, number, gap)
    }
    :take_back(choice) => {
      gap = chosen(model.filled, choice) else return
      attempt.take_back(real_gap(attempt.game.net.filled, gap))
      back = model.filled.filter(other => other == gap or other.relies_on.has(gap.balloon()))
      model.hand += back.map(other => other.balloon().0)
      model.filled.retain(other => not back.has(other))
      model.has_had_help = true
    }
    :hint => {
      expect (attempt.hint() is none) == model.hand.is_empty()
      if not model.hand.is_empty() { model.has_had_help = true }
    }
    :reload => {
      saved = json.decode<SavedAttempt>(json.encode(attempt.saved()))
      attempt = Attempt.resumed(attempt.level, saved)
    }
  }
}

test "an attempt agrees with a plain model" (seed: u16, turns: [(u8, Step); 30]) {
  set_time_limit(120s)
  var attempt = Attempt(Level.all[each(0..Level.all.size)], seed)
  dawn = copy attempt.game.net
  var model = Model {
    first_circles: ([dawn.rim] + dawn.first_balloons).map(circle => circle.place()),
    hand: attempt.game.hand,
  }

  // Every other step is a fit, so that games get as far as a dead end or a win.
  for step in turns.flat_map(((choice, step)) => [Step.fit(choice), step]) {
    step_both(edit attempt, edit model, step)
    net = attempt.game.net
    expect attempt.game.hand.sorted() == model.hand.sorted()
    expect net.balloons().map(balloon => balloon.place())
      == model.first_circles[1..] + model.filled.map(gap => gap.balloon())
    expect net.open_gaps().map(gap => gap.balloon().place()).sorted()
      == model.open_gaps().map(gap => gap.balloon()).sorted()
    expect (attempt.has_missed, attempt.has_had_help) == (model.has_missed, model.has_had_help)
  }
}

// The proof of `flown` would also pass for an empty hand, or a deal that panics.
test "any seed deals a full hand that flies with three stars" (level: Level, seed: Int) {
  attempt = flown(level, seed)
  expect attempt.game.net.filled.size == level.size
  expect Star.all.all(star => attempt.has_earned(star))
}
