import test_tabs { BrowserTab, css }
import ./helpers {
  center_of_balloon, click_at, home_of, is_pencil_on, open_muted, slot, text_of, working,
}
import ./levels { Level }

with test_tabs

// These use a mouse in Crossroads, and then move it off the net, where it would aim at a gap.
fn click_home_of(tab: BrowserTab, fitting: Int) {
  click_at(tab, home_of(:crossroads, fitting))
  tab.hover(css("h1"))
}

fn drop_in_home_of(tab: BrowserTab, fitting: Int, number: Int) {
  tab.click(slot(number))
  click_home_of(tab, fitting)
}

test "turning the pencil off and on forgets the chosen sketch, but its sum still shows" {
  tab = open_muted(:crossroads, size: (1366, 768))
  tab.click("Pencil")
  for number in [44, 53] { drop_in_home_of(tab, number, number) }
  click_home_of(tab, 44)
  expect tab.is_visible("Rub out 44")
  for _ in 0..2 { tab.press("p") }
  expect working(tab) == "2 × (−12 + 21 + 29) − 32 = 76 − 32 = ?"
  tab.click("Rub out 53")
  expect text_of(tab, "#news") == "The 53 is rubbed out."
  expect working(tab) == "2 × (−12 + 21 + 32) − 29 = 82 − 29 = ?"
}

test "a chosen balloon outlasts the pencil, but not a click on one of the first three" {
  tab = open_muted(:crossroads, size: (1366, 768))
  for number in [44, 53] { drop_in_home_of(tab, number, number) }
  click_home_of(tab, 44)
  expect tab.is_visible("Take back 44")
  for _ in 0..2 { tab.press("p") }
  expect tab.is_visible("Take back 44") and working(tab) != ""
  click_at(tab, center_of_balloon(:crossroads, Level.crossroads.net().first_balloons[0]))
  tab.hover(css("h1"))
  expect tab.is_visible("Take back 53") and working(tab) == ""
}

test "Inflate leaves the sum of the last gap that it tried" {
  tab = open_muted(:crossroads, size: (1366, 768))
  tab.click("Pencil")
  for (fitting, number) in [(44, 44), (53, 92), (77, 77)] { drop_in_home_of(tab, fitting, number) }
  tab.click("Inflate")
  tab.hover(css("h1"))
  expect text_of(tab, "#news").starts_with("92 is too small") and is_pencil_on(tab)
  expect working(tab) == "2 × (−12 + 21 + 32) − 29 = 82 − 29 = ?"
  drop_in_home_of(tab, 53, 53)
  tab.click("Inflate")
  tab.hover(css("h1"))
  expect text_of(tab, "#news") == "2 balloons fit exactly."
  expect working(tab) == "2 × (−12 + 29 + 32) − 21 = 98 − 21 = 77"
}
