import test_tabs { BrowserTab, css, open_tab }
import ./helpers {
  choose_level, is_pencil_on, open_muted, open_pencil, place_between, place_each, placed,
  play_solution, sketch_between, sketched, slot, text_of,
}

with test_tabs

fn sum_of(tab: BrowserTab, target: Str) -> Text {
  tab.focus(target)
  tab.texts(css(".working p")).join(" ")
}

fn gap_between(sides: Str) -> Text { css("[aria-label^='Gap between {sides},']") }

test "the pencil goes on and off by its button or its key, and the net shows which" {
  tab = open_muted(:crossroads)
  for (is_key, is_on) in [(false, true), (true, false), (true, true), (false, false)] {
    if is_key { tab.press("p") } else { tab.click("Pencil") }
    expect is_pencil_on(tab) == is_on and (tab.count(css("#net .paper")) == 1) == is_on
  }
}

test "First Light and a flown net have no pencil, and P does nothing there" {
  tab = open_muted(:first_light)
  tab.press("p")
  place_between(tab, 3, "the net, 2 and 2")
  expect not tab.is_visible("Pencil") and placed(tab) == "2 2 3 3"
  choose_level(tab, :dewfall)
  expect tab.is_visible("Pencil")
  play_solution(tab, :dewfall)
  tab.press("p")
  expect not tab.is_visible("Pencil") and tab.count(css("#net .paper")) == 0
  tab.click("New hand")
  expect not is_pencil_on(tab)
}

test "a hint, a reload, Start over and opening a net turn the pencil off" {
  (way, left) = each(("hint", "53"), ("reload", "53"), ("open", "53"), ("start over", ""))
  tab = open_pencil(:crossroads)
  place_between(tab, 53, "the net, 21 and 29")
  if way == "hint" { tab.click("Hint") }
  if way == "reload" { tab.reload() }
  if way == "open" { choose_level(tab, :crossroads) }
  if way == "start over" {
    tab.click("Start over")
    tab.click("Empty the net")
  }

  expect not is_pencil_on(tab) and sketched(tab) == left
}

test "a wrong sketch opens three gaps that use its number, and that follow it when it's changed" {
  tab = open_pencil(:crossroads)
  place_between(tab, 53, "the net, 21 and 29")
  expect text_of(tab, "#news") == "53 is penciled in between the net, 21 and 29."
  expect tab.count(css(".gap")) == 6 and tab.count(css(".ring")) == 4
  expect sum_of(tab, sketch_between("the net, 21 and 29"))
    == "2 × (−12 + 21 + 29) − 32 = 76 − 32 = ?"
  expect sum_of(tab, gap_between("the net, 21 and 53")) == "2 × (−12 + 21 + 53) − 29 = 124 − 29 = ?"
  place_between(tab, 77, "the net, 21 and 53")
  expect text_of(tab, "#news") == "77 is penciled in between the net, 21 and 53."
  expect sum_of(tab, gap_between("the net, 21 and 77")) == "2 × (−12 + 21 + 77) − 53 = 172 − 53 = ?"
  tab.press_in(slot(44), "enter")
  tab.press_in(sketch_between("the net, 21 and 29"), "enter")
  expect sketched(tab) == "44 77"
  expect sum_of(tab, sketch_between("the net, 21 and 44"))
    == "2 × (−12 + 21 + 44) − 29 = 106 − 29 = ?"
  expect placed(tab) == "21 29 32" and text_of(tab, "#remaining") == "6 to place"
}

test "a gap's sides are given lowest first, by the player's numbers" {
  tab = open_pencil(:crossroads)
  place_each(tab, [(128, "the net, 21 and 29"), (44, "the net, 21 and 128")])
  expect sum_of(tab, gap_between("21, 44 and 128")) == "2 × (21 + 44 + 128) − −12 = 386 + 12 = ?"
}

test "with the pencil off, sketches are faint, and their gaps and sums are put away" {
  tab = open_pencil(:crossroads)
  place_between(tab, 53, "the net, 21 and 29")
  tab.press_in(gap_between("the net, 21 and 53"), "enter")
  expect tab.count(css(".faint .sketch")) == 0 and tab.count(css(".working")) == 1
  tab.press("p")
  expect tab.count(css(".faint .sketch")) == 1 and tab.count(css(".working, .ring, .lit")) == 0
  expect tab.count(css("#net [tabindex]")) == 4
  place_between(tab, 53, "the net, 21 and 29")
  expect text_of(tab, "#news").starts_with("53 is too small") and sketched(tab) == "53"
}

test "dead ends and hints ignore sketches" {
  tab = open_pencil(:crossroads)
  place_between(tab, 128, "21, 29 and 32")
  tab.click("Pencil")
  place_each(tab, [
    (44, "the net, 21 and 29"),
    (53, "the net, 21 and 32"),
    (92, "the net, 21 and 53"),
    (101, "the net, 29 and 44"),
    (77, "the net, 29 and 32"),
  ])
  expect text_of(tab, "#news").starts_with("Nothing in your hand has a home now.")
  tab.click("Pencil")
  tab.click("Hint")
  expect not is_pencil_on(tab) and sketched(tab) == "128"
  expect text_of(tab, "#news")
    == "This hand can't be finished from here. Take back the 77 between the net, 29 and 32."
}
