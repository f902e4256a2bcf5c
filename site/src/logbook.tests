import test_tabs { css, open_blank_tab, open_tab }
import ./helpers { choose_level, open_muted, place_between, placed, play_solution, text_of }

test "a reload keeps the net, the hand and any star that was lost" with test_tabs {
  tab = open_tab("/")
  place_between(tab, 3, "2, 2 and 3")
  tab.click("Hint")
  tab.reload()
  play_solution(tab, :first_light)
  expect text_of(tab, "#stars .earned") == "Every balloon placed"
  tab.click("Next net")
  place_between(tab, 7, "the net, 3 and 6")
  tab.reload()
  expect placed(tab) == "3 6 7 7" and text_of(tab, "#remaining") == "5 to place"
}

test "saved moves that break the rules are left out" with test_tabs {
  // The 15 isn't in the hand, there's no 4, and the 3 is given twice.
  latest = `{"seed":0,"placed":[[15,0,-4],[4,0,2],[3,0,2],[3,0,2]],"has_missed":false,"has_had_help":false}`
  tab = open_blank_tab()
  tab.store(
    :local,
    "logbook",
    `{"entries":[{"level":"first_light","stars":0,"latest":` + latest + `}]}`,
  )
  tab.visit("/")
  expect placed(tab) == "2 2 3 3"
}

test "starting over asks first, and gives back the stars" with test_tabs {
  tab = open_tab("/")
  place_between(tab, 6, "2, 2 and 3")
  place_between(tab, 3, "the net, 2 and 2")
  tab.click("Start over")
  tab.click("Cancel")
  expect placed(tab) == "2 2 3 3"
  tab.click("Start over")
  tab.click("Empty the net")
  play_solution(tab, :first_light)
  expect text_of(tab, "#stars .earned")
    == "Every balloon placed | No misfits | No hints or take-backs"
}

test "a hand that was learned from a hint earns three stars after starting over" with test_tabs {
  tab = open_muted(:first_light)
  tab.click("Hint")
  tab.click("Start over")
  tab.click("Empty the net")
  play_solution(tab, :first_light)
  expect tab.count(css("#stars .earned")) == 3
}

test "a reload opens the net that was last played in any tab" with test_tabs {
  (first, second) = (open_muted(:dewfall), open_tab("/"))
  choose_level(second, :skylark)
  first.reload()
  expect text_of(first, "#level") == "Net 3 of 12 · Skylark"
}

test "a new hand is never the one before" {
  before = Attempt(Level.all[each(1..Level.all.size)], each(0..5))
  expect before.redealt().game.hand.sorted() != before.game.hand.sorted()
}

test "New hand deals different balloons, which outlast a reload" with test_tabs {
  tab = open_tab("/")
  choose_level(tab, :dewfall)
  first_hand = text_of(tab, "#hand")
  play_solution(tab, :dewfall)
  tab.click("New hand")
  second_hand = text_of(tab, "#hand")
  expect second_hand != first_hand and placed(tab) == "3 6 7"
  tab.reload()
  expect text_of(tab, "#hand") == second_hand
}
