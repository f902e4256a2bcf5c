import test_tabs { css, open_tab }
import ./helpers {
  choose_level, gap_between, is_pencil_on, open_pencil, place_between, placed, play_solution,
  sketched, text_of,
}

with test_tabs

test "every net can be flown, and joins the sky" {
  set_time_limit(180s)
  tab = open_tab("/")

  // Without sound, this can run in the simulated browser, which is much quicker.
  tab.click("Turn sound off")
  for flown, level in Level.all {
    expect tab.count(css("#distant svg")) == flown
    play_solution(tab, level)
    tab.click(if level == :high_noon { "See your sky" } else { "Next net" })
  }

  expect text_of(tab, "#nets-aloft") == "12 of 12 nets aloft"
  expect tab.count(css("dialog .earned")) == 36
}

test "a worse flight doesn't replace a better one" {
  tab = open_tab("/")
  place_between(tab, 3, "2, 2 and 3")
  play_solution(tab, :first_light)
  tab.click("Play again")
  tab.click("Hint")
  tab.press_in(gap_between("2, 2 and 3"), "enter")
  play_solution(tab, :first_light)
  expect text_of(tab, "#stars .earned") == "Every balloon placed"
  tab.click("Your sky")
  expect tab.is_visible("First Light, 2 stars") and tab.is_visible("Dewfall, 0 stars")
  expect text_of(tab, "#nets-aloft") == "1 of 12 nets aloft"
    and tab.count(css("dialog .earned")) == 2
}

test "a half-filled net waits while another is played, and a held balloon stays behind" {
  tab = open_tab("/")
  place_between(tab, 3, "the net, 2 and 2")
  tab.click("Balloon 6, 4 left")
  choose_level(tab, :skylark)
  expect placed(tab) == "5 8 8" and text_of(tab, "#news").starts_with("Pick a balloon")
  choose_level(tab, :first_light)
  expect placed(tab) == "2 2 3 3"
}

test "each net keeps its own sketches while another is played" {
  tab = open_pencil(:crossroads)
  place_between(tab, 53, "the net, 21 and 29")
  choose_level(tab, :dewfall)
  expect sketched(tab) == "" and not is_pencil_on(tab)
  choose_level(tab, :crossroads)
  expect sketched(tab) == "53"
}
