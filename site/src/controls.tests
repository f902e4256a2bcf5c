import test_tabs { BrowserTab, css, open_tab, role }
import ./helpers {
  center_of, center_of_balloon, choose_level, click_at, gap_between, lower_half, lower_left, middle,
  open_muted, place, place_between, placed, placed_balloon, play_moves, play_solution, sky, slot,
  text_of, upper_left,
}
import ./levels { Level }
import ./words { whereabouts }

with test_tabs

// The 77 goes into the gap that opens no home for the 128.
fn take_wrong_turn() -> BrowserTab {
  tab = open_tab("/")
  choose_level(tab, :crossroads)
  expect text_of(tab, "#hand text") == "44 | 53 | 77 | 92 | 101 | 128"
  place_between(tab, 77, "the net, 29 and 32")
  place_between(tab, 44, "the net, 21 and 29")
  place_between(tab, 53, "the net, 21 and 32")
  place_between(tab, 92, "the net, 21 and 53")
  tab
}

test "Take back returns the latest balloon, and then the one before" {
  tab = open_tab("/")
  place(tab, 3, lower_half)
  place(tab, 6, upper_left)
  tab.click("Take back 6")
  tab.click("Take back 3")
  expect placed(tab) == "2 2 3" and tab.is_disabled("Take back")
  expect text_of(tab, "#news") == "The 3 is back in your hand."
}

test "each click on Take back is one take-back, however quickly it follows" {
  tab = open_tab("/")
  place(tab, 3, lower_half)
  place(tab, 6, upper_left)
  tab.double_click("Take back 6")
  expect placed(tab) == "2 2 3"
}

test "a clicked balloon comes back with those that relied on it, and no others" {
  tab = open_tab("/")
  place(tab, 3, lower_half)
  place(tab, 6, lower_left)
  place(tab, 6, upper_left)
  click_at(tab, lower_half)
  tab.click("Take back 3")
  expect text_of(tab, "#news") == "The 3 is back in your hand, with 1 balloon that relied on it."
  expect placed(tab) == "2 2 3 6" and tab.is_visible("Balloon 6, 3 left")
}

test "a hint picks up a balloon and marks its gap" {
  tab = open_tab("/")
  tab.click("Hint")
  expect text_of(tab, "#news") == "Put the 3 in the marked gap, between the net, 2 and 2."
  expect tab.count(css(".beacon")) == 1
  click_at(tab, lower_half)
  expect placed(tab) == "2 2 3 3" and tab.count(css(".beacon")) == 0
}

test "a dead end is announced, and a hint leads out of it" {
  tab = take_wrong_turn()
  expect text_of(tab, "#news") == "92 fits exactly, and opens three new gaps."
  place_between(tab, 101, "the net, 29 and 44")
  expect text_of(tab, "#news").starts_with("Nothing in your hand has a home now.")
  tab.click("Hint")
  expect text_of(tab, "#news").ends_with("Take back the 77 between the net, 29 and 32.")
  tab.click("Take back 77")
  place_between(tab, 77, "the net, 21 and 44")
  place_between(tab, 128, "the net, 21 and 77")
  expect text_of(tab, "#stars .earned") == "Every balloon placed | No misfits"
}

test "a misfit costs one star, and a hint or a take-back another" {
  tab = open_tab("/")
  (slip, kept) = each(
    ("none", "No misfits | No hints or take-backs"),
    ("misfit", "No hints or take-backs"),
    ("hint", "No misfits"),
    ("take back", "No misfits"),
  )
  if slip == "misfit" { place_between(tab, 3, "2, 2 and 3") }
  if slip == "hint" {
    tab.click("Hint")
    tab.press("escape")
  }

  if slip == "take back" {
    place_between(tab, 3, "the net, 2 and 2")
    tab.click("Take back 3")
  }

  play_solution(tab, :first_light)
  expect text_of(tab, "#stars .earned") == "Every balloon placed | {kept}"
}

test "reaching for the balloon that a hint names keeps the hint" {
  tab = open_tab("/")
  tab.click("Hint")
  tab.click(slot(3))
  expect tab.count(css(".beacon")) == 1
  tab.pointer_down()
  tab.point_at(css("#net"), middle.0, middle.1)
  expect tab.count(css(".beacon")) == 1
}

test "the keyboard goes to the hinted one of two gaps that take the same number" {
  tab = take_wrong_turn()
  tab.click("Hint")
  tab.click("Take back 77")
  tab.click("Hint")
  tab.press_in(slot(77), "enter")
  expect tab.is_focused(gap_between("the net, 21 and 44"))
}

test "even the smallest balloon can be clicked, and a take-back counts all that come with it" {
  set_time_limit(120s)
  tab = open_muted(:cirrus)
  filled = play_moves(tab, :cirrus, 7).net.filled
  expect placed(tab) == "38 47 62 111 266 503 138 311 566 194"
  for gap in [filled[5], filled[0]] {
    click_at(tab, center_of(:cirrus, gap))
    tab.click("Take back {gap.number()}")
  }

  expect text_of(tab, "#news") == "The 111 is back in your hand, with 3 balloons that relied on it."
  expect placed(tab) == "38 47 62 138 311"
}

test "a dead end is still announced after a reload, and when a balloon is picked" {
  tab = take_wrong_turn()
  place_between(tab, 101, "the net, 29 and 44")
  tab.reload()
  expect text_of(tab, "#news").starts_with("Nothing in your hand has a home now.")
  tab.click(slot(128))
  expect text_of(tab, "#news").starts_with("Nothing in your hand has a home now.")
}

test "the keyboard can take back an earlier balloon, and leave the later ones" {
  tab = take_wrong_turn()
  earlier = placed_balloon(77)
  expect tab.count(earlier) == 1
  tab.press_in(earlier, "enter")
  tab.press("ctrl+z")
  expect placed(tab) == "21 29 32 44 53 92"
}

test "choosing any balloon by key does what clicking it does, in a flying net too" {
  set_time_limit(120s)
  (level, moves, key) = each((Level.crossroads, 5, "enter"), (Level.first_light, 5, "space"))
  tab = open_muted(level)
  net = play_moves(tab, level, moves).net
  for gap in net.filled {
    click_at(tab, center_of(level, gap))
    clicked = text_of(tab, "#notebook, .tray")
    click_at(tab, sky)
    expect text_of(tab, "#notebook, .tray") != clicked

    name = "Balloon {gap.number()} {whereabouts(net.rim, gap)}"
    expect tab.count(role(:button, name)) == 1
    tab.press_in(name, key)
    expect text_of(tab, "#notebook, .tray") == clicked
  }
}

test "Take back still follows a hint after a look at a gap" {
  tab = take_wrong_turn()
  tab.click("Hint")
  tab.press_in(gap_between("21, 29 and 32"), "enter")
  tab.press("ctrl+z")
  expect placed(tab) == "21 29 32 44 53 92"
}

test "Take back names a hint's balloon, until the player chooses another" {
  set_time_limit(120s)
  tab = take_wrong_turn()
  tab.click("Hint")
  net = Level.crossroads.net()
  centers = net.first_balloons.map(balloon => center_of_balloon(:crossroads, balloon))
  for point in centers + [center_of(:crossroads, net.first_gaps[3]), sky] {
    click_at(tab, point)
    expect tab.count(css(".beacon")) == 1 and tab.is_visible("Take back 77")
  }

  tab.press_in(placed_balloon(44), "enter")
  expect tab.is_visible("Take back 44")
}
