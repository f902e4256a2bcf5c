import test_tabs { open_tab }
import ./helpers { place_between, placed, play_solution, text_of }

with test_tabs

test "the shortcuts do what the instructions say" {
  tab = open_tab("/")
  tab.click("How to play")
  expect tab.is_visible("Get a hint")
  tab.press("h")
  tab.click("Back to the net")
  expect text_of(tab, "#news").starts_with("Pick a balloon")
  tab.press("h")
  expect text_of(tab, "#news").starts_with("Put the 3")
  tab.press("escape")
  place_between(tab, 3, "the net, 2 and 2")
  expect placed(tab) == "2 2 3 3"
  tab.press("ctrl+z")
  expect placed(tab) == "2 2 3"
}

test "no shortcut pulls a flying net back down" {
  tab = open_tab("/")
  play_solution(tab, :first_light)
  tab.press("h")
  tab.press("ctrl+z")
  expect text_of(tab, "#stars .earned")
    == "Every balloon placed | No misfits | No hints or take-backs"
}
