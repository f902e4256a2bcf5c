import test_tabs { BrowserTab, css, open_tab }
import ./helpers { gap_button, place_between, placed, play_moves, play_solution, slot, text_of }
import ./levels { Level }

with test_tabs

test "the shortcuts do what the instructions say" {
  tab = open_tab("/")
  tab.click("How to play")
  expect tab.is_visible("Get a hint")
  tab.press("h")
  tab.click("Back to the net")
  expect text_of(tab, "#news").starts_with("Pick a balloon")
  tab.press("h")
  expect text_of(tab, "#news").starts_with("Put the 3")
  tab.press("escape")
  place_between(tab, 3, "the net, 2 and 2")
  expect placed(tab) == "2 2 3 3"
  tab.press("ctrl+z")
  expect placed(tab) == "2 2 3"
}

test "no shortcut pulls a flying net back down" {
  tab = open_tab("/")
  play_solution(tab, :first_light)
  tab.press("h")
  tab.press("ctrl+z")
  expect text_of(tab, "#stars .earned")
    == "Every balloon placed | No misfits | No hints or take-backs"
}

test "holding Space on the last gap doesn't skip the flight" {
  tab = open_tab("/")
  play_moves(tab, :first_light, 4)
  tab.press_in(slot(6), "enter")
  hold(tab, "space")
  expect text_of(tab, ".tray h2") == "Up it goes!"
}

// `keys` is as in "ctrl+z". The last of them repeats.
fn hold(tab: BrowserTab, keys: Str) {
  names = keys.split('+').list()
  for name in names { tab.key_down(name) }
  for _ in 0..3 { tab.key_repeat(names[names.size - 1]) }
  for name in reverse names { tab.key_up(name) }
}

test "a key that's held does just what one press does" {
  set_time_limit(120s)
  net = Level.first_light.net()
  middle_gap = gap_button(net.rim, net.first_gaps[3])
  (target, keys) = each(
    (middle_gap, "space"),
    (middle_gap, "enter"),
    (css("#hand button:enabled"), "space"),
    (css(".controls button:first-child"), "enter"),
    (css(".controls button:first-child"), "ctrl+z"),
    (css(".controls button:first-child"), "h"),
  )
  screens = ["pressed", "held"].map(browser => {
    tab = open_tab("/", browser: browser)
    play_moves(tab, :first_light, 3)
    tab.click(slot(6))
    tab.focus(target)
    if browser == "held" { hold(tab, keys) } else { tab.press(keys) }
    tab.screen()
  })

  expect screens[0] == screens[1]
}

test "the instructions explain the pencil, and list its key" {
  tab = open_tab("/")
  tab.click("How to play")
  expect tab.is_visible("Turn the pencil on or off")
  for word in ["Plan in pencil.", "Rub out", "Inflate"] { expect tab.has_text(css("dialog"), word) }
}

test "the instructions explain the crosses" {
  tab = open_tab("/")
  tab.click("How to play")
  expect tab.has_text(css("dialog"), "a × marks a gap whose sum is more than the highest number")
}
