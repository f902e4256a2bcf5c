import test_tabs { css, open_tab }
import ./helpers {
  center_of, click_at, fill_first_net, gap_between, hover_at, middle, open_muted, open_pencil,
  place_between, sketch_between, text_of, usual_note,
}
import ./levels { Level }

with test_tabs

test "the pattern stays hidden until the first net is full" {
  tab = open_tab("/")
  click_at(tab, middle)
  expect tab.count(css(".working, .ring")) == 0
  fill_first_net(tab)
  expect text_of(tab, ".working p") == "2 × (−1 + 2 + 3) − 2 | = 8 − 2 = 6"
  expect text_of(tab, "#relation") == "10² = 2 × 50"
}

test "First Light is filled by eye when it's played again, too" {
  tab = open_muted(:first_light)
  fill_first_net(tab)
  expect text_of(tab, "#notebook h2") == "The pattern"
  tab.click("Play again")
  expect text_of(tab, "#hand text") == "3 | 6" and tab.is_visible("Balloon 3")
  expect tab.is_visible("Balloon 6, 4 left") and text_of(tab, "#notebook h2") == "A hidden pattern"
  hover_at(tab, middle)
  expect tab.count(css(".lit")) == 1 and tab.count(css(".working, .ring, .cross")) == 0
  expect not tab.is_visible("Pencil")
}

test "an open gap's sum is shown without its answer" {
  tab = open_tab("/")
  fill_first_net(tab)
  tab.click("Next net")
  tab.focus(gap_between("3, 6 and 7"))
  expect text_of(tab, ".working p") == "2 × (3 + 6 + 7) − −2 | = 32 + 2 = ?"
  expect tab.count(css(".ring")) == 4
}

test "the sums are right in a late net, where the numbers are large" {
  tab = open_muted(:cirrus)
  tab.focus(gap_between("the net, 47 and 62"))
  expect text_of(tab, ".working p") == "2 × (−21 + 47 + 62) − 38 | = 176 − 38 = ?"
  place_between(tab, 315, "38, 47 and 62")
  expect text_of(tab, ".working p") == "2 × (38 + 47 + 62) − −21 | = 294 + 21 = 315"
  expect text_of(tab, "#relation") == "462² = 2 × 106,722"
}

test "a crossed-out gap's note says that it's too small, and its sum still has no answer" {
  tab = open_muted(:crossroads)
  tab.resize(1366, 768)
  gaps = Level.crossroads.net().first_gaps
  hover_at(tab, center_of(:crossroads, gaps[3]))
  expect text_of(tab, ".working p") == "2 × (21 + 29 + 32) − −12 | = 164 + 12 = ?"
  expect text_of(tab, ".detail") == "This gap is too small for anything in your hand."
  hover_at(tab, center_of(:crossroads, gaps[0]))
  expect text_of(tab, ".working p") == "2 × (−12 + 21 + 29) − 32 | = 76 − 32 = ?"
  expect text_of(tab, ".detail") == usual_note
}

test "a sketch in a gap that's too small has the usual note, until the pencil is off" {
  tab = open_pencil(:crossroads)
  place_between(tab, 44, "21, 29 and 32")
  tab.focus(sketch_between("21, 29 and 32"))
  expect text_of(tab, ".detail") == usual_note
  tab.press("p")
  expect text_of(tab, ".detail") == "This gap is too small for anything in your hand."
}
