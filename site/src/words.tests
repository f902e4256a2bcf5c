import test_tabs
import ./helpers { open_muted, placed, text_of, try_in }
import ./levels { Level }

// The number that fits, from Descartes's formula with its square root, which the code doesn't use.
fn fitting_number(gap: Gap) -> Int {
  (a, b, c) = (gap.a.number, gap.b.number, gap.c.number)
  a + b + c + 2 * (F64(a * b + b * c + c * a).sqrt().round().to_int() else panic("no root"))
}

fn sides_of(gap: Gap) -> Text {
  largest = if gap.a.number > 0 { "{gap.a.number}" } else { "the net" }
  "{largest}, {gap.b.number} and {gap.c.number}"
}

fn expected_sentence(number: Int, gap: Gap) -> Text {
  named = "the gap between {sides_of(gap)}"
  if number < fitting_number(gap) {
    return "{number} is too big for {named}. It needs a higher number."
  }

  if number > fitting_number(gap) {
    return "{number} is too small for {named}. It needs a lower number."
  }

  "{number} fits exactly, and opens three new gaps."
}

test "every balloon is described correctly in every gap, all through a game" {
  var attempt = Attempt(Level.all[each(0..Level.all.size)], each(0..3))
  for next in copy attempt.game.solution.filled {
    for gap in attempt.game.net.open_gaps() {
      for number in attempt.game.hand + [fitting_number(gap) - 1, fitting_number(gap) + 1] {
        expect News.dropped(number, gap).sentence(attempt) == expected_sentence(number, gap)
      }
    }

    expect attempt.drop(next.number(), next) == :fits
  }
}

test "in every net, the page words and draws each verdict, and a misfit changes nothing"
    with test_tabs {
  set_time_limit(120s)
  level = Level.all[each(0..Level.all.size)]
  game = level.game(0)
  hand = game.hand.sorted()
  tab = open_muted(level)
  at_dawn = (placed(tab), text_of(tab, "#hand"))
  for number in [hand[0], hand[hand.size - 1]] {
    for gap in game.net.first_gaps.filter(gap => fitting_number(gap) != number) {
      try_in(tab, number, game.net.rim, gap)
      verdict = if number < fitting_number(gap) { "too_big" } else { "too_small" }
      expect text_of(tab, "#news") == expected_sentence(number, gap)
      expect text_of(tab, ".misfit.verdict-{verdict}") == "{number}"
      expect (placed(tab), text_of(tab, "#hand")) == at_dawn
    }
  }
}

test "every hint names the balloon that fits its gap" {
  var attempt = Attempt(Level.all[each(0..Level.all.size)], 0)
  while attempt.hint() is some(:fill(gap)) {
    expect News.hinted(:fill(gap)).sentence(attempt)
      == "Put the {fitting_number(gap)} in the marked gap, between {sides_of(gap)}."
    expect attempt.drop(fitting_number(gap), gap) == :fits
  }

  expect attempt.game.is_won()
}
