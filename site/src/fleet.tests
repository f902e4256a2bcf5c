import test_tabs { BrowserTab, css, open_tab }
import ./helpers {
  choose_level, gap_between, is_pencil_on, open_muted, open_pencil, place_between, placed,
  play_solution, sketched, text_of,
}

with test_tabs

test "every net can be flown, and joins the sky" {
  set_time_limit(180s)
  tab = open_tab("/")

  // Without sound, this can run in the simulated browser, which is much quicker.
  tab.click("Turn sound off")
  for flown, level in Level.all {
    expect tab.count(css("#distant svg")) == flown
    play_solution(tab, level)
    tab.click(if level == :high_noon { "See your sky" } else { "Next net" })
  }

  expect text_of(tab, "#tally") == "12 of 12 nets aloft"
  expect tab.count(css("dialog .earned")) == 36
}

test "a worse flight doesn't replace a better one" {
  tab = open_tab("/")
  place_between(tab, 3, "2, 2 and 3")
  play_solution(tab, :first_light)
  tab.click("Play again")
  tab.click("Hint")
  tab.press_in(gap_between("2, 2 and 3"), "enter")
  play_solution(tab, :first_light)
  expect text_of(tab, "#stars .earned") == "Every balloon placed"
  tab.click("Your sky")
  expect tab.is_visible("First Light, 2 stars") and tab.is_visible("Dewfall, 0 stars")
  expect text_of(tab, "#tally") == "1 of 12 nets aloft" and tab.count(css("dialog .earned")) == 2
}

test "a half-filled net waits while another is played, and a held balloon stays behind" {
  tab = open_tab("/")
  place_between(tab, 3, "the net, 2 and 2")
  tab.click("Balloon 6, 4 left")
  choose_level(tab, :skylark)
  expect placed(tab) == "5 8 8" and text_of(tab, "#news").starts_with("Pick a balloon")
  choose_level(tab, :first_light)
  expect placed(tab) == "2 2 3 3"
}

test "two tabs play their own games, and both flights are kept" {
  (first, second) = (open_tab("/"), open_tab("/"))
  choose_level(second, :dewfall)
  play_solution(first, :first_light)
  expect placed(second) == "3 6 7"
  play_solution(second, :dewfall)
  first.click("Your sky")
  expect text_of(first, "#tally") == "2 of 12 nets aloft"
}

test "a tab that was left open doesn't erase what another has placed in its net" {
  forgotten = open_muted(:crossroads)
  other = open_tab("/")
  place_between(other, 44, "the net, 21 and 29")
  place_between(other, 53, "the net, 21 and 32")
  other.close()
  forgotten.click("Hint")
  forgotten.reload()
  expect placed(forgotten) == "21 29 32 44 53"
}

type Move = follow_hint | take_back | start_over | reload

fn make(tab: BrowserTab, move: Move) {
  match move {
    :follow_hint => {
      tab.press("h")
      tab.press_in(css(".gap.hinted"), "enter")
    }
    :take_back => tab.press("ctrl+z")
    :start_over => {
      tab.click("Start over")
      tab.click("Empty the net")
    }
    :reload => tab.reload()
  }
}

test "moves that are shared between two tabs come to the same game as in one" {
  set_time_limit(120s)
  turns = [(true, Move.all[each(0..Move.all.size)]), (false, Move.all[each(0..Move.all.size)])]
  (first, second) = (open_muted(:skylark), open_tab("/"))
  alone = open_muted(:skylark, browser: "another")

  // Before each move, the other tab places a balloon that the move could lose.
  for (is_first, move) in turns {
    make(if is_first { second } else { first }, :follow_hint)
    make(if is_first { first } else { second }, move)
    make(alone, :follow_hint)
    make(alone, move)
    expect placed(first) == placed(alone) and placed(second) == placed(alone)
    expect first.stored(:local, "logbook") == alone.stored(:local, "logbook")
  }
}

test "a held balloon stays held while another tab plays another net, or clears what's saved" {
  (first, second) = (open_muted(:first_light), open_tab("/"))
  place_between(first, 3, "the net, 2 and 2")
  first.click("Balloon 6, 4 left")
  choose_level(second, :dewfall)
  make(second, :follow_hint)
  first.store(:local, "logbook", none)
  expect placed(first) == "2 2 3 3" and text_of(first, "#news") == "Now choose a gap for the 6."
}

test "a tab that was frozen in the background catches up when it's shown" {
  elsewhere = open_muted(:first_light)
  frozen = open_tab("/", browser: "another")
  frozen.hide()
  place_between(elsewhere, 3, "the net, 2 and 2")
  frozen.store(:local, "logbook", elsewhere.stored(:local, "logbook"), is_heard: false)
  frozen.show()
  expect placed(frozen) == "2 2 3 3"
}

test "catching up doesn't undo moves that couldn't be saved" {
  (tab, other) = (open_muted(:first_light), open_tab("/"))
  tab.set_storage_full(true)
  place_between(tab, 3, "the net, 2 and 2")
  tab.hide()
  if each(false, true) {
    tab.set_storage_full(false)
    choose_level(other, :dewfall)
  }

  tab.show()
  expect placed(tab) == "2 2 3 3"
}

test "two tabs share a net's sketches, and each keeps its own pencil" {
  set_time_limit(120s)
  (first, second) = (open_pencil(:crossroads), open_tab("/"))
  place_between(first, 53, "the net, 21 and 29")
  expect sketched(second) == "53" and not is_pencil_on(second)
  second.press("p")
  place_between(second, 77, "the net, 21 and 53")
  place_between(first, 92, "the net, 21 and 32")
  expect sketched(first) == "53 77 92" and sketched(second) == "53 77 92"
  second.press("ctrl+z")
  second.press("p")
  place_between(second, 44, "the net, 21 and 29")
  expect sketched(first) == "77" and is_pencil_on(first)
  first.click("Inflate")
  expect placed(second) == "21 29 32 44 77" and sketched(second) == ""
}

test "a net that flies in another tab takes this tab's pencil away" {
  set_time_limit(120s)
  (first, second) = (open_pencil(:dewfall), open_tab("/"))
  play_solution(second, :dewfall)
  expect first.is_visible("Up it goes!") and first.count(css(".paper")) == 0
  second.click("New hand")
  expect not is_pencil_on(first)
}

test "each net keeps its own sketches while another is played" {
  tab = open_pencil(:crossroads)
  place_between(tab, 53, "the net, 21 and 29")
  choose_level(tab, :dewfall)
  expect sketched(tab) == "" and not is_pencil_on(tab)
  choose_level(tab, :crossroads)
  expect sketched(tab) == "53"
}
