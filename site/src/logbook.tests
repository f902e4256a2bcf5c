import test_tabs { BrowserTab, css, open_blank_tab, open_tab, wait }
import ./helpers { choose_level, place_between, placed, play_solution, slot, text_of }

test "a reload keeps the net, the hand and any star that was lost" with test_tabs {
  tab = open_tab("/")
  place_between(tab, 3, "2, 2 and 3")
  tab.click("Hint")
  tab.reload()
  play_solution(tab, :first_light)
  expect text_of(tab, "#stars .earned") == "Every balloon placed"
  tab.click("Next net")
  place_between(tab, 7, "the net, 3 and 6")
  tab.reload()
  expect placed(tab) == "3 6 7 7" and text_of(tab, "#remaining") == "5 to place"
}

test "saved moves that break the rules are left out" with test_tabs {
  // The 15 isn't in the hand, there's no 4, and the 3 is given twice.
  latest = `{"seed":0,"placed":[[15,0,-4],[4,0,2],[3,0,2],[3,0,2]],"has_missed":false,"has_had_help":false}`
  tab = open_blank_tab()
  tab.store(
    :local,
    "logbook",
    `{"entries":[{"level":"first_light","stars":0,"latest":` + latest + `}]}`,
  )
  tab.visit("/")
  expect placed(tab) == "2 2 3 3"
}

test "starting over asks first, and gives back the stars" with test_tabs {
  tab = open_tab("/")
  place_between(tab, 6, "2, 2 and 3")
  place_between(tab, 3, "the net, 2 and 2")
  tab.click("Start over")
  tab.click("Cancel")
  expect placed(tab) == "2 2 3 3"
  tab.click("Start over")
  tab.click("Empty the net")
  play_solution(tab, :first_light)
  expect text_of(tab, "#stars .earned")
    == "Every balloon placed | No misfits | No hints or take-backs"
}

test "a new hand is never the one before" {
  before = Attempt(Level.all[each(1..Level.all.size)], each(0..5))
  expect before.redealt().game.hand.sorted() != before.game.hand.sorted()
}

test "New hand deals different balloons, which outlast a reload" with test_tabs {
  tab = open_tab("/")
  choose_level(tab, :dewfall)
  first_hand = text_of(tab, "#hand")
  play_solution(tab, :dewfall)
  tab.click("New hand")
  second_hand = text_of(tab, "#hand")
  expect second_hand != first_hand and placed(tab) == "3 6 7"
  tab.reload()
  expect text_of(tab, "#hand") == second_hand
}

const notice = "Your saved games couldn't be read, so your sky starts empty."

fn open_with(saved: Str?) -> BrowserTab {
  tab = open_blank_tab()
  tab.store(:local, "logbook", saved)
  tab.visit("/")
  tab
}

test "an unreadable logbook is announced until a game is saved, and is kept aside" with test_tabs {
  tab = open_with("oops")
  expect placed(tab) == "2 2 3" and tab.is_visible(notice)
  tab.click(slot(3))
  tab.click("Turn sound off")
  wait(1h)
  expect tab.is_visible(notice)
  tab.press_in(css("[aria-label^='Gap between the net, 2 and 2,']"), "enter")
  expect not tab.is_visible(notice) and tab.stored(:local, "logbook.unread") == "oops"
  tab.reload()
  expect placed(tab) == "2 2 3 3" and not tab.is_visible(notice)
}

test "a first visit has no notice, and nor has storage that was cleared" with test_tabs {
  tab = open_with(none)
  expect not tab.is_visible(notice)
  tab.click("Hint")
  tab.store(:local, "logbook", none)
  expect not tab.is_visible(notice)
  tab.reload()
  expect not tab.is_visible(notice)
}
