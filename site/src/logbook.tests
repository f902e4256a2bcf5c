import test_tabs { BrowserTab, css, open_blank_tab, open_tab, wait }
import ./helpers {
  choose_level, gap_between, open_muted, open_phone, place_between, placed, play_solution,
  short_phone, slot, text_of,
}

test "a reload keeps the net, the hand and any star that was lost" with test_tabs {
  tab = open_tab("/")
  place_between(tab, 3, "2, 2 and 3")
  tab.click("Hint")
  tab.reload()
  play_solution(tab, :first_light)
  expect text_of(tab, "#stars .earned") == "Every balloon placed"
  tab.click("Next net")
  place_between(tab, 7, "the net, 3 and 6")
  tab.reload()
  expect placed(tab) == "3 6 7 7" and text_of(tab, "#remaining") == "5 to place"
}

test "saved moves that break the rules are left out" with test_tabs {
  // The 15 isn't in the hand, there's no 4, and the 3 is given twice.
  latest = `{"seed":0,"placed":[[15,0,-4],[4,0,2],[3,0,2],[3,0,2]],"has_missed":false,"has_had_help":false}`
  tab = open_blank_tab()
  tab.store(
    :local,
    "logbook",
    `{"entries":[{"level":"first_light","stars":0,"latest":` + latest + `}]}`,
  )
  tab.visit("/")
  expect placed(tab) == "2 2 3 3"
}

test "starting over asks first, and gives back the stars" with test_tabs {
  tab = open_tab("/")
  place_between(tab, 6, "2, 2 and 3")
  place_between(tab, 3, "the net, 2 and 2")
  tab.click("Start over")
  tab.click("Cancel")
  expect placed(tab) == "2 2 3 3"
  tab.click("Start over")
  tab.click("Empty the net")
  play_solution(tab, :first_light)
  expect text_of(tab, "#stars .earned")
    == "Every balloon placed | No misfits | No hints or take-backs"
}

test "a hand that was learned from a hint earns three stars after starting over" with test_tabs {
  tab = open_muted(:first_light)
  tab.click("Hint")
  tab.click("Start over")
  tab.click("Empty the net")
  play_solution(tab, :first_light)
  expect tab.count(css("#stars .earned")) == 3
}

test "a reload opens the net that was last played in any tab" with test_tabs {
  (first, second) = (open_muted(:dewfall), open_tab("/"))
  choose_level(second, :skylark)
  first.reload()
  expect text_of(first, "#level") == "Net 3 of 12 · Skylark"
}

test "a new hand is never the one before" {
  before = Attempt(Level.all[each(1..Level.all.size)], each(0..5))
  expect before.redealt().game.hand.sorted() != before.game.hand.sorted()
}

test "New hand deals different balloons, which outlast a reload" with test_tabs {
  tab = open_tab("/")
  choose_level(tab, :dewfall)
  first_hand = text_of(tab, "#hand")
  play_solution(tab, :dewfall)
  tab.click("New hand")
  second_hand = text_of(tab, "#hand")
  expect second_hand != first_hand and placed(tab) == "3 6 7"
  tab.reload()
  expect text_of(tab, "#hand") == second_hand
}

const notice = "Your saved games couldn't be read, so your sky starts empty."

fn open_with(saved: Str?) -> BrowserTab {
  tab = open_blank_tab()
  tab.store(:local, "logbook", saved)
  tab.visit("/")
  tab
}

test "an unreadable logbook is announced until a game is saved, and is kept aside" with test_tabs {
  tab = open_with("oops")
  expect placed(tab) == "2 2 3" and tab.is_visible(notice)
  tab.click(slot(3))
  tab.click("Turn sound off")
  wait(1h)
  expect tab.is_visible(notice)
  tab.press_in(gap_between("the net, 2 and 2"), "enter")
  expect not tab.is_visible(notice) and tab.stored(:local, "logbook.unread") == "oops"
  tab.reload()
  expect placed(tab) == "2 2 3 3" and not tab.is_visible(notice)
}

test "a first visit has no notice, and nor has storage that was cleared" with test_tabs {
  tab = open_with(none)
  expect not tab.is_visible(notice)
  tab.click("Hint")
  tab.store(:local, "logbook", none)
  expect not tab.is_visible(notice)
  tab.reload()
  expect not tab.is_visible(notice)
}

// This is what the page saves once First Light has flown, and Dewfall has a balloon and a misfit.
const two_games =
  `{"current":"dewfall","entries":[{"level":"first_light","stars":3,"latest":{"seed":0,`
    + `"placed":[[6,-3,-4],[6,3,-4],[3,0,2],[6,-3,4],[6,3,4]],"has_missed":false,`
    + `"has_had_help":false}},{"level":"dewfall","stars":0,"latest":{"seed":0,`
    + `"placed":[[7,2,-2]],"has_missed":true,"has_had_help":false}}]}`

test "a logbook comes back with its hand, its balloons and its stars" with test_tabs {
  tab = open_with(two_games)
  expect not tab.is_visible(notice)
  expect placed(tab) == "3 6 7 7" and text_of(tab, "#hand text") == "7 | 10 | 15 | 19 | 22"
  tab.click("Your sky")
  expect tab.is_visible("First Light, 3 stars")
}

const spoiled_logbooks: List<Text> = [
  "",
  "null",
  `{}`,
  `{"entries":null}`,
  two_games.first_bytes(150),
  two_games.replace("dewfall", "dusk"),
  two_games.replace("entries", "games"),
]

test "however the logbook is spoiled, the page says so until a save succeeds" with test_tabs {
  set_time_limit(120s)
  spoiled = spoiled_logbooks[each(0..spoiled_logbooks.size)]
  tab = open_with(none)
  tab.click("Turn sound off")
  tab.store(:local, "logbook", spoiled)
  expect tab.is_visible(notice)
  tab.reload()
  expect tab.count(css("#distant svg")) == 0 and tab.is_visible(notice)
  tab.set_storage_full(true)
  for _ in 0..2 {
    tab.press("h")
    expect tab.is_visible(notice)
  }

  tab.set_storage_full(false)
  tab.press("h")
  expect not tab.is_visible(notice) and tab.stored(:local, "logbook.unread") == spoiled
}

// A tab doesn't hear of a write while it's frozen, or of one that's made in its own console.
type Discovery = from_another_tab | on_being_shown | on_saving

test "a tab that's open when the logbook is spoiled keeps its games, and saves them"
    with test_tabs {
  set_time_limit(120s)
  spoiled = spoiled_logbooks[each(0..spoiled_logbooks.size)]
  discovery = Discovery.all[each(0..Discovery.all.size)]
  tab = open_with(two_games)
  if discovery == :on_being_shown { tab.hide() }
  tab.store(:local, "logbook", spoiled, is_heard: discovery == :from_another_tab)
  if discovery == :on_being_shown { tab.show() }
  expect tab.count(css("#distant svg")) == 1 and not tab.is_visible(notice)
  tab.press("h")
  tab.reload()
  expect tab.count(css("#distant svg")) == 1 and placed(tab) == "3 6 7 7"
  expect tab.stored(:local, "logbook.unread") == spoiled
}

test "the notice is in view in any window, wherever the page is scrolled" with test_tabs {
  set_time_limit(120s)
  tab = open_with("oops")
  for (width, height) in [(320, 480), (360, 640), (568, 320), (820, 1180), (1366, 768)] {
    tab.resize(width, height)
    for end in ["Your sky", "Start over"] {
      tab.focus(end)
      box = tab.bounding_box(css("p", text: notice))
      expect 0.0 <= box.x and box.x + box.width <= F64(width)
      expect 0.0 <= box.y and box.y + box.height <= F64(height)
      expect not box.overlaps(tab.bounding_box(css("#net .air")))
    }
  }
}

test "Dismiss removes the notice that a save failed, on a short phone" with test_tabs {
  tab = open_phone(:high_noon, short_phone)
  tab.set_storage_full(true)
  place_between(tab, 24, "the net, 12 and 17")
  failure = "Your changes couldn't be saved on this device."
  expect tab.screen().contains(failure)
  tab.tap("Dismiss")
  expect not tab.screen().contains(failure)
}
