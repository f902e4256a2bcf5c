import ./crosses { calls_for_cross }

// The model of a gap shares no code with Gap. It lists the balloons that it relies on, where
// Game.take_back finds them by playing the moves again.
data ModelGap { sides: List<Place>, far: Place, relies_on: List<Place> }

fn ModelGap.balloon(self) -> Place {
  (
    2 * @sides.sum(side => side.0) - @far.0,
    2 * @sides.sum(side => side.1) - @far.1,
    2 * @sides.sum(side => side.2) - @far.2,
  )
}

fn ModelGap.openings(self) -> List<ModelGap> {
  @sides.map(far => ModelGap {
    sides: @sides.filter(side => side != far) + [@balloon()],
    far,
    relies_on: @relies_on + [@balloon()],
  })
}

data ModelSketch { gap: ModelGap, number: Int }

data Model {
  first_circles: List<Place>,
  hand: List<Int>,
  filled: List<ModelGap> = [],
  has_missed: Bool = false,
  has_had_help: Bool = false,
  sketches: List<ModelSketch> = [],
}

fn Model.open_gaps(self) -> List<ModelGap> {
  first = @first_circles.map(far => {
    ModelGap { sides: @first_circles.filter(side => side != far), far, relies_on: [] }
  })

  (first + @filled.flat_map(gap => gap.openings())).filter(gap => not @filled.has(gap))
}

// Where the pencil can write, with the newest gaps first.
fn Model.pencil_gaps(self) -> List<ModelGap> {
  (@open_gaps() + @sketches.flat_map(sketch => sketch.gap.openings())).reversed()
}

// The gap's sum, with the player's number for any circle that's a sketch.
fn Model.sum_of(self, gap: ModelGap) -> Int {
  numbers = (gap.sides + [gap.far]).map(circle => {
    @sketches.first_where(sketch => sketch.gap.balloon() == circle)?.number else circle.0
  })

  2 * (numbers[0] + numbers[1] + numbers[2]) - numbers[3]
}

fn Model.calls_for_cross(self, gap: ModelGap) -> Bool {
  is_first_light = @first_circles.map(circle => circle.0) == [-1, 2, 2, 3]
  not is_first_light and not @hand.is_empty() and @hand.all(number => number < @sum_of(gap))
}

fn Model.rub_out_after(edit self, gap: ModelGap) {
  @sketches.retain(sketch => sketch.gap != gap and not sketch.gap.relies_on.has(gap.balloon()))
}

// `fit` drops some balloon where it fits, which a `guess` would seldom do.
type Step = fit(u8) | guess(balloon: u8, gap: u8) | take_back(u8) | hint | reload

fn chosen<T: Copy>(options: [T], choice: u8) -> T? {
  if options.is_empty() { none } else { options[Int(choice) % options.size] }
}

fn real_gap(gaps: [Gap], gap: ModelGap) -> Gap {
  gaps.first_where(real => real.balloon().place() == gap.balloon()) else panic("no such gap")
}

fn drop_in_both(edit attempt: Attempt, edit model: Model, number: Int, gap: ModelGap) {
  real = real_gap(attempt.game.net.open_gaps(), gap)
  was_crossed_out = calls_for_cross(attempt, real)
  verdict = attempt.drop(number, real)
  fitting = gap.balloon().0
  if number == fitting {
    expect verdict == :fits and not was_crossed_out
    _ = model.hand.remove(model.hand.find(number) else panic("not in the hand"))
    model.filled.push(gap)
    model.sketches.retain(sketch => sketch.gap != gap and not model.hand.is_empty())
  } else {
    expect verdict == if number < fitting { Verdict.too_big } else { Verdict.too_small }
    model.has_missed = true
  }
}

fn step_both(edit attempt: Attempt, edit model: Model, step: Step) {
  match step {
    :fit(choice) => {
      homes = model.open_gaps().filter(gap => model.hand.has(gap.balloon().0))
      gap = chosen(homes, choice) else return
      drop_in_both(edit attempt, edit model, gap.balloon().0, gap)
    }
    :guess(balloon, choice) => {
      number = chosen(model.hand, balloon) else return
      gap = chosen(model.open_gaps(), choice) else return
      drop_in_both(edit attempt, edit model, number, gap)
    }
    :take_back(choice) => {
      gap = chosen(model.filled, choice) else return
      attempt.take_back(real_gap(attempt.game.net.filled, gap))
      back = model.filled.filter(other => other == gap or other.relies_on.has(gap.balloon()))
      model.hand += back.map(other => other.balloon().0)
      model.filled.retain(other => not back.has(other))
      model.rub_out_after(gap)
      model.has_had_help = true
    }
    :hint => {
      expect (attempt.hint() is none) == model.hand.is_empty()
      if not model.hand.is_empty() { model.has_had_help = true }
    }
    :reload => {
      saved = json.decode<SavedAttempt>(json.encode(attempt.saved()))
      attempt = Attempt.resumed(attempt.level, saved)
    }
  }
}

fn model_of(attempt: Attempt) -> Model {
  dawn = attempt.game.net
  Model {
    first_circles: ([dawn.rim] + dawn.first_balloons).map(circle => circle.place()),
    hand: attempt.game.hand,
  }
}

fn expect_agreement(attempt: Attempt, model: Model) {
  net = attempt.game.net
  expect attempt.game.hand.sorted() == model.hand.sorted()
  expect net.balloons().map(balloon => balloon.place())
    == model.first_circles[1..] + model.filled.map(gap => gap.balloon())
  expect net.open_gaps().map(gap => gap.balloon().place()).sorted()
    == model.open_gaps().map(gap => gap.balloon()).sorted()
  expect (attempt.has_missed, attempt.has_had_help) == (model.has_missed, model.has_had_help)
  expect attempt.sketches.map(sketch => (sketch.gap.balloon().place(), sketch.number))
    == model.sketches.map(sketch => (sketch.gap.balloon(), sketch.number))

  gaps = net.open_gaps() + attempt.sketches.flat_map(sketch => sketch.gap.openings())
  expect gaps
      .filter(gap => calls_for_cross(attempt, gap))
      .map(gap => gap.balloon().place())
      .sorted()
    == model.pencil_gaps()
      .filter(gap => model.calls_for_cross(gap))
      .map(gap => gap.balloon())
      .sorted()
}

test "an attempt agrees with a plain model" (seed: u16, turns: [(u8, Step); 30]) {
  set_time_limit(120s)
  var attempt = Attempt(Level.all[each(0..Level.all.size)], seed)
  var model = model_of(attempt)

  // Every other step is a fit, so that games get as far as a dead end or a win.
  for step in turns.flat_map(((choice, step)) => [Step.fit(choice), step]) {
    step_both(edit attempt, edit model, step)
    expect_agreement(attempt, model)
  }
}

// `plan` sketches some balloon where it would fit, and `dig` makes a chain that may be too long.
type PencilStep =
  | plan(u8)
  | scribble(balloon: u8, gap: u8)
  | dig(balloon: u8, depth: u8)
  | rub_out(u8)
  | inflate
  | play(Step)

fn sketch_in_both(edit attempt: Attempt, edit model: Model, number: Int, gap: ModelGap) {
  gaps = attempt.game.net.open_gaps() + attempt.sketches.flat_map(sketch => sketch.gap.openings())
  stroke = attempt.sketch(number, real_gap(gaps, gap))
  if model.sketches.find_where(sketch => sketch.gap == gap) is some(turn) {
    expect stroke == :drawn
    model.sketches[turn].number = number
  } else if model.sketches.count(sketch => gap.relies_on.has(sketch.gap.balloon())) == 6 {
    expect stroke == :too_far_ahead
  } else {
    expect stroke == :drawn
    model.sketches.push(ModelSketch { gap, number })
  }
}

// The model's drops are also made one at a time in a twin of the attempt.
fn inflate_both(edit attempt: Attempt, edit model: Model) {
  var twin = copy attempt
  inflation = attempt.inflate()
  numbers = model.sketches.map(sketch => sketch.number).sorted()
  short = numbers.first_where(n => numbers.count(m => m == n) > model.hand.count(m => m == n))
  if short is some(number) {
    expect inflation == :overdrawn(number) and attempt == twin
    return
  }

  for sketch in copy model.sketches {
    drop_in_both(edit twin, edit model, sketch.number, sketch.gap)
    if sketch.number != sketch.gap.balloon().0 { break }
  }

  expect attempt == twin
  expect inflation
    == if twin.sketches.first() is some(first) { Inflation.misfit(first) } else { :all_fit }
}

fn pencil_both(edit attempt: Attempt, edit model: Model, step: PencilStep) {
  match step {
    :plan(choice) => {
      homes = model.pencil_gaps().filter(gap => model.hand.has(gap.balloon().0))
      gap = chosen(homes, choice) else return
      sketch_in_both(edit attempt, edit model, gap.balloon().0, gap)
    }
    :scribble(balloon, choice) => {
      number = chosen(model.hand, balloon) else return
      gap = chosen(model.pencil_gaps(), choice) else return
      sketch_in_both(edit attempt, edit model, number, gap)
    }
    :dig(balloon, depth) => {
      number = chosen(model.hand, balloon) else return
      for _ in 0..Int(depth) % 9 {
        gap = copy model.pencil_gaps()[0]
        sketch_in_both(edit attempt, edit model, number, gap)
      }
    }
    :rub_out(choice) => {
      gap = (chosen(model.sketches, choice) else return).gap
      attempt.rub_out(real_gap(attempt.sketches.map(sketch => sketch.gap), gap))
      model.rub_out_after(gap)
    }
    :inflate => inflate_both(edit attempt, edit model)
    :play(move) => step_both(edit attempt, edit model, move)
  }
}

test "a penciled attempt agrees with a plain model" (seed: u16, turns: [(u8, PencilStep); 30]) {
  set_time_limit(120s)
  var attempt = Attempt(each(Level.dewfall, Level.crossroads, Level.high_noon), seed)
  var model = model_of(attempt)
  for step in turns.flat_map(((choice, step)) => [PencilStep.plan(choice), step]) {
    pencil_both(edit attempt, edit model, step)
    expect_agreement(attempt, model)
  }
}

test "a balloon that takes a sketch's place makes room at the end of its chain" {
  var attempt = Attempt(:crossroads, 0)
  first = copy attempt.game.net.first_gaps[0]
  var gap = first
  for _ in 0..6 {
    expect attempt.sketch(53, gap) == :drawn
    gap = gap.openings()[0]
  }

  expect attempt.sketch(53, gap) == :too_far_ahead
  expect attempt.drop(44, first) == :fits
  expect attempt.sketch(53, gap) == :drawn and attempt.sketches.size == 6
}

test "any hand that's sketched in the dealer's order inflates to three stars" (seed: u8) {
  var attempt = Attempt(Level.all[each(1..Level.all.size)], seed)
  for gap in copy attempt.game.solution.filled {
    expect attempt.sketch(gap.number(), gap) == :drawn
  }

  expect attempt.inflate() == :all_fit and Star.all.all(star => attempt.has_earned(star))
}

test "a sketch comes back though its balloon has since gone elsewhere" {
  var attempt = Attempt(:crossroads, 0)
  gaps = copy attempt.game.net.first_gaps
  expect attempt.sketch(44, gaps[3]) == :drawn and attempt.drop(44, gaps[0]) == :fits
  attempt = Attempt.resumed(:crossroads, attempt.saved())
  expect attempt.sketches == [Sketch { gap: gaps[3], number: 44 }]
  expect attempt.inflate() == :overdrawn(44)
}

test "saved sketches that break the rules are left out" {
  fresh = Attempt(:crossroads, 0)
  gaps = fresh.game.net.first_gaps
  var chain = [gaps[2]].list()
  for i in 0..7 { chain.push(chain[i].openings()[0]) }

  // The first gap is filled, no 45 was dealt, the third relies on that, and the chain is eight
  // long.
  written =
    [(gaps[0], 53), (gaps[1], 45), (gaps[1].openings()[0], 53)] + chain.map(gap => (gap, 77))
  saved = SavedAttempt {
    ..fresh.saved(),
    placed: [gaps[0].balloon().place()],
    sketches: written.map(((gap, number)) => SavedSketch { place: gap.balloon().place(), number }),
  }

  expect Attempt.resumed(:crossroads, saved).sketches
    == chain[..6].map(gap => Sketch { gap, number: 77 })
}

test "flying clears the sketches, and neither a flown net nor First Light takes one" {
  var attempt = Attempt(:crossroads, 0)
  middle = copy attempt.game.net.first_gaps[3]
  expect attempt.sketch(128, middle) == :drawn
  for gap in copy attempt.game.solution.filled {
    expect attempt.sketches.size == 1
    expect attempt.drop(gap.number(), gap) == :fits
  }

  expect attempt.sketch(128, middle) is none and attempt.sketches.is_empty()
  var first = Attempt(:first_light, 0)
  expect first.sketch(6, copy first.game.net.first_gaps[0]) is none
}
