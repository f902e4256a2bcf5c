import test_tabs { BrowserTab, css, open_blank_tab, open_tab, wait }
import ./helpers {
  choose_level, gap_between, is_pencil_on, open_muted, open_pencil, open_phone, place_between,
  placed, play_solution, short_phone, sketched, slot, text_of,
}

with test_tabs

test "two tabs play their own games, and both flights are kept" {
  (first, second) = (open_tab("/"), open_tab("/"))
  choose_level(second, :dewfall)
  play_solution(first, :first_light)
  expect placed(second) == "3 6 7"
  play_solution(second, :dewfall)
  first.click("Your sky")
  expect text_of(first, "#nets-aloft") == "2 of 12 nets aloft"
}

test "a tab that was left open doesn't erase what another has placed in its net" {
  forgotten = open_muted(:crossroads)
  other = open_tab("/")
  place_between(other, 44, "the net, 21 and 29")
  place_between(other, 53, "the net, 21 and 32")
  other.close()
  forgotten.click("Hint")
  forgotten.reload()
  expect placed(forgotten) == "21 29 32 44 53"
}

type Move = follow_hint | take_back | start_over | reload

fn make(tab: BrowserTab, move: Move) {
  match move {
    :follow_hint => {
      tab.press("h")
      tab.press_in(css(".gap.hinted"), "enter")
    }
    :take_back => tab.press("ctrl+z")
    :start_over => {
      tab.click("Start over")
      tab.click("Empty the net")
    }
    :reload => tab.reload()
  }
}

test "moves that are shared between two tabs come to the same game as in one" {
  set_time_limit(120s)
  turns = [(true, Move.all[each(0..Move.all.size)]), (false, Move.all[each(0..Move.all.size)])]
  (first, second) = (open_muted(:skylark), open_tab("/"))
  alone = open_muted(:skylark, browser: "another")

  // Before each move, the other tab places a balloon that the move could lose.
  for (is_first, move) in turns {
    make(if is_first { second } else { first }, :follow_hint)
    make(if is_first { first } else { second }, move)
    make(alone, :follow_hint)
    make(alone, move)
    expect placed(first) == placed(alone) and placed(second) == placed(alone)
    expect first.stored(:local, "logbook") == alone.stored(:local, "logbook")
  }
}

test "a held balloon stays held while another tab plays another net, or clears what's saved" {
  (first, second) = (open_muted(:first_light), open_tab("/"))
  place_between(first, 3, "the net, 2 and 2")
  first.click("Balloon 6, 4 left")
  choose_level(second, :dewfall)
  make(second, :follow_hint)
  first.store(:local, "logbook", none)
  expect placed(first) == "2 2 3 3" and text_of(first, "#news") == "Now choose a gap for the 6."
}

test "a tab that was frozen in the background catches up when it's shown" {
  elsewhere = open_muted(:first_light)
  frozen = open_tab("/", browser: "another")
  frozen.hide()
  place_between(elsewhere, 3, "the net, 2 and 2")
  frozen.store(:local, "logbook", elsewhere.stored(:local, "logbook"), is_heard: false)
  frozen.show()
  expect placed(frozen) == "2 2 3 3"
}

test "catching up doesn't undo moves that couldn't be saved" {
  (tab, other) = (open_muted(:first_light), open_tab("/"))
  tab.set_storage_full(true)
  place_between(tab, 3, "the net, 2 and 2")
  tab.hide()
  if each(false, true) {
    tab.set_storage_full(false)
    choose_level(other, :dewfall)
  }

  tab.show()
  expect placed(tab) == "2 2 3 3"
}

test "two tabs share a net's sketches, and each keeps its own pencil" {
  set_time_limit(120s)
  (first, second) = (open_pencil(:crossroads), open_tab("/"))
  place_between(first, 53, "the net, 21 and 29")
  expect sketched(second) == "53" and not is_pencil_on(second)
  second.press("p")
  place_between(second, 77, "the net, 21 and 53")
  place_between(first, 92, "the net, 21 and 32")
  expect sketched(first) == "53 77 92" and sketched(second) == "53 77 92"
  second.press("ctrl+z")
  second.press("p")
  place_between(second, 44, "the net, 21 and 29")
  expect sketched(first) == "77" and is_pencil_on(first)
  first.click("Inflate")
  expect placed(second) == "21 29 32 44 77" and sketched(second) == ""
}

test "a net that flies in another tab takes this tab's pencil away" {
  set_time_limit(120s)
  (first, second) = (open_pencil(:dewfall), open_tab("/"))
  play_solution(second, :dewfall)
  expect first.is_visible("Up it goes!") and first.count(css(".paper")) == 0
  second.click("New hand")
  expect not is_pencil_on(first)
}

const notice = "Your saved games couldn't be read, so your sky starts empty."

fn open_with(saved: Str?) -> BrowserTab {
  tab = open_blank_tab()
  tab.store(:local, "logbook", saved)
  tab.visit("/")
  tab
}

test "an unreadable logbook is announced until a game is saved, and is kept aside" {
  tab = open_with("oops")
  expect placed(tab) == "2 2 3" and tab.is_visible(notice)
  tab.click(slot(3))
  tab.click("Turn sound off")
  wait(1h)
  expect tab.is_visible(notice)
  tab.press_in(gap_between("the net, 2 and 2"), "enter")
  expect not tab.is_visible(notice) and tab.stored(:local, "logbook.unread") == "oops"
  tab.reload()
  expect placed(tab) == "2 2 3 3" and not tab.is_visible(notice)
}

test "a first visit has no notice, and nor has storage that was cleared" {
  tab = open_with(none)
  expect not tab.is_visible(notice)
  tab.click("Hint")
  tab.store(:local, "logbook", none)
  expect not tab.is_visible(notice)
  tab.reload()
  expect not tab.is_visible(notice)
}

// This is what the page saves once First Light has flown, and Dewfall has a balloon and a misfit.
const two_games =
  `{"current":"dewfall","entries":[{"level":"first_light","stars":3,"latest":{"seed":0,`
    + `"placed":[[6,-3,-4],[6,3,-4],[3,0,2],[6,-3,4],[6,3,4]],"has_missed":false,`
    + `"has_had_help":false}},{"level":"dewfall","stars":0,"latest":{"seed":0,`
    + `"placed":[[7,2,-2]],"has_missed":true,"has_had_help":false}}]}`

test "a logbook comes back with its hand, its balloons and its stars" {
  tab = open_with(two_games)
  expect not tab.is_visible(notice)
  expect placed(tab) == "3 6 7 7" and text_of(tab, "#hand text") == "7 | 10 | 15 | 19 | 22"
  tab.click("Your sky")
  expect tab.is_visible("First Light, 3 stars")
}

const spoiled_logbooks: List<Text> = [
  "",
  "null",
  `{}`,
  `{"entries":null}`,
  two_games.first_bytes(150),
  two_games.replace("dewfall", "dusk"),
  two_games.replace("entries", "games"),
]

test "however the logbook is spoiled, the page says so until a save succeeds" {
  set_time_limit(120s)
  spoiled = spoiled_logbooks[each(0..spoiled_logbooks.size)]
  tab = open_with(none)
  tab.click("Turn sound off")
  tab.store(:local, "logbook", spoiled)
  expect tab.is_visible(notice)
  tab.reload()
  expect tab.count(css("#distant svg")) == 0 and tab.is_visible(notice)
  tab.set_storage_full(true)
  for _ in 0..2 {
    tab.press("h")
    expect tab.is_visible(notice)
  }

  tab.set_storage_full(false)
  tab.press("h")
  expect not tab.is_visible(notice) and tab.stored(:local, "logbook.unread") == spoiled
}

// A tab doesn't hear of a write while it's frozen, or of one that's made in its own console.
type Discovery = from_another_tab | on_being_shown | on_saving

test "a tab that's open when the logbook is spoiled keeps its games, and saves them" {
  set_time_limit(120s)
  spoiled = spoiled_logbooks[each(0..spoiled_logbooks.size)]
  discovery = Discovery.all[each(0..Discovery.all.size)]
  tab = open_with(two_games)
  if discovery == :on_being_shown { tab.hide() }
  tab.store(:local, "logbook", spoiled, is_heard: discovery == :from_another_tab)
  if discovery == :on_being_shown { tab.show() }
  expect tab.count(css("#distant svg")) == 1 and not tab.is_visible(notice)
  tab.press("h")
  tab.reload()
  expect tab.count(css("#distant svg")) == 1 and placed(tab) == "3 6 7 7"
  expect tab.stored(:local, "logbook.unread") == spoiled
}

test "the notice is in view in any window, wherever the page is scrolled" {
  set_time_limit(120s)
  tab = open_with("oops")
  for (width, height) in [(320, 480), (360, 640), (568, 320), (820, 1180), (1366, 768)] {
    tab.resize(width, height)
    for end in ["Your sky", "Start over"] {
      tab.focus(end)
      box = tab.bounding_box(css("p", text: notice))
      expect 0.0 <= box.x and box.x + box.width <= F64(width)
      expect 0.0 <= box.y and box.y + box.height <= F64(height)
      expect not box.overlaps(tab.bounding_box(css("#net .air")))
    }
  }
}

test "Dismiss removes the notice that a save failed, on a short phone" {
  tab = open_phone(:high_noon, short_phone)
  tab.set_storage_full(true)
  place_between(tab, 24, "the net, 12 and 17")
  failure = "Your changes couldn't be saved on this device."
  expect tab.screen().contains(failure)
  tab.tap("Dismiss")
  expect not tab.screen().contains(failure)
}
