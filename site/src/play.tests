import test_tabs { BrowserTab, css }
import ./game { Game }
import ./helpers {
  choose_level, fill_each, open_muted, place_between, placed, play_moves, play_solution, slot,
  text_of,
}
import ./words { whereabouts }

with test_tabs

// No claim covers a view, so this reads back the net, its gaps and the hand.
fn expect_shown(tab: BrowserTab, expected: Game) {
  expect placed(tab) == expected.net.balloons().map(balloon => "{balloon.number}").join(" ")
  expect tab.count(css(".gap")) == 4 + 2 * expected.net.filled.size
  is_first_light = expected.net.rim.number == -1
  for gap in expected.net.open_gaps() {
    is_crossed_out = not is_first_light and expected.hand.all(number => number < gap.number())
    ending = if is_crossed_out { ", too small for your hand" } else { "" }
    button = "[aria-label='Gap {whereabouts(expected.net.rim, gap)}{ending}']"
    expect tab.count(css(button)) == 1
    expect (tab.count(css("{button}.crossed + .cross")) == 1) == is_crossed_out
  }

  expect text_of(tab, "#remaining") == "{expected.hand.size} to place"
  for number in expected.dealt_numbers() {
    left = expected.hand.count(other => other == number)
    expect tab.is_disabled(slot(number)) == (left == 0)
    expect tab.is_visible(
      if left > 1 { "Balloon {number}, {left} left" } else { "Balloon {number}" }
    )
  }
}

test "every net is shown as it stands after drops, take-backs and a reload" {
  set_time_limit(120s)
  level = Level.all[each(0..Level.all.size)]
  tab = open_muted(level)
  var expected = play_moves(tab, level, level.size - 1)
  moves = copy expected.net.filled
  expect_shown(tab, expected)
  for gap in reverse moves[moves.size / 2..] {
    tab.click("Take back {gap.number()}")
    expected.take_back(gap)
    expect text_of(tab, "#news") == "The {gap.number()} is back in your hand."
  }

  expect_shown(tab, expected)
  tab.reload()
  expect_shown(tab, expected)
}

test "a reload right after a slip doesn't give its star back" {
  tab = open_muted(:first_light)
  is_misfit = each(true, false)
  if is_misfit {
    place_between(tab, 3, "2, 2 and 3")
  } else {
    place_between(tab, 3, "the net, 2 and 2")
    tab.click("Take back 3")
  }

  tab.reload()
  play_solution(tab, :first_light)
  kept = if is_misfit { "No hints or take-backs" } else { "No misfits" }
  expect text_of(tab, "#stars .earned") == "Every balloon placed | {kept}"
}

test "a second hand is the one that comes back, on starting over or opening the flown net" {
  tab = open_muted(:dewfall)
  second = Attempt(:dewfall, 0).redealt().game
  play_solution(tab, :dewfall)
  tab.click("New hand")
  tab.click("Start over")
  tab.click("Empty the net")
  expect_shown(tab, second)
  fill_each(tab, second.net.rim, second.solution.filled)
  expect tab.is_visible("Up it goes!")
  choose_level(tab, :dewfall)
  expect_shown(tab, second)
}
