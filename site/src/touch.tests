// A finger chooses what a mouse would, though a browser moves a tap onto any button that's near it.
import test_tabs { BrowserTab, css, wait }
import ./helpers {
  center_of, open_short_phone, place_each, placed, sketched, slot, tap_at, text_of,
}
import ./levels { Level }

with test_tabs

// On a short phone, the 113 is 17 pixels wide, and has dots all around it.
fn place_three(tab: BrowserTab) {
  place_each(tab, [(24, "the net, 12 and 17"), (113, "12, 17 and 24"), (33, "the net, 12 and 20")])
}

fn middle_of(number: Int) -> (F64, F64) {
  first_gaps = Level.high_noon.net().first_gaps
  gaps = first_gaps.list() + first_gaps[0].openings().list()
  center_of(:high_noon, gaps.first_where(gap => gap.number() == number) else panic("no such gap"))
}

// The pause keeps the next tap from making this a double one.
fn tap_once(tab: BrowserTab, point: (F64, F64)) {
  tap_at(tab, point)
  wait(1s)
}

test "a tap on a small balloon chooses it, and drops nothing in the gaps beside it" {
  set_time_limit(120s)
  tab = open_short_phone(:high_noon)
  place_three(tab)
  saved = tab.stored(:local, "logbook")
  tab.tap(slot(41))
  tap_once(tab, middle_of(113))
  expect text_of(tab, "#news") == "Now choose a gap for the 41."
  expect tab.stored(:local, "logbook") == saved

  tab.tap(slot(48))
  tap_once(tab, middle_of(48))
  expect text_of(tab, "#news") == "48 fits exactly, and opens three new gaps."
  tap_once(tab, middle_of(113))
  expect tab.is_visible("Take back 113")

  tab.tap(slot(41))
  tap_at(tab, middle_of(113))
  tap_once(tab, middle_of(113))
  expect tab.count(css(".viewport.zoomed")) == 1
  expect text_of(tab, "#news") == "Now choose a gap for the 41."
  expect placed(tab) == "12 17 20 24 113 33 48"
}

test "a tap on a small sketch chooses it, or writes over it" {
  set_time_limit(120s)
  tab = open_short_phone(:high_noon)
  tab.tap("Pencil")
  place_three(tab)
  tap_once(tab, middle_of(113))
  expect tab.is_visible("Rub out 113")
  tab.tap(slot(104))
  tap_once(tab, middle_of(113))
  expect text_of(tab, "#news") == "104 is penciled in between 12, 17 and 24."
  expect sketched(tab) == "24 104 33"
}
