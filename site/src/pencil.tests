import test_tabs { BrowserTab, css, open_tab }
import ./helpers {
  center_of, choose_level, click_at, fill_each, gap_between, is_pencil_on, open_muted, open_pencil,
  place, place_between, place_each, placed, placed_balloon, play_solution, sketch_between, sketched,
  slot, text_of, usual_note, working,
}
import ./levels { Level }

with test_tabs

fn sum_of(tab: BrowserTab, target: Str) -> Text {
  tab.focus(target)
  working(tab)
}

test "the pencil goes on and off by its button or its key, and the net shows which" {
  tab = open_muted(:crossroads)
  for (is_key, is_on) in [(false, true), (true, false), (true, true), (false, false)] {
    if is_key { tab.press("p") } else { tab.click("Pencil") }
    expect is_pencil_on(tab) == is_on and (tab.count(css("#net .paper")) == 1) == is_on
  }
}

test "First Light and a flown net have no pencil, and P does nothing there" {
  set_time_limit(120s)
  tab = open_muted(:first_light)
  tab.press("p")
  place_between(tab, 3, "the net, 2 and 2")
  expect not tab.is_visible("Pencil") and placed(tab) == "2 2 3 3"
  choose_level(tab, :dewfall)
  expect tab.is_visible("Pencil")
  play_solution(tab, :dewfall)
  tab.press("p")
  expect not tab.is_visible("Pencil") and tab.count(css("#net .paper")) == 0
  tab.click("New hand")
  expect not is_pencil_on(tab)
}

test "a net that's replayed has the pencil" {
  set_time_limit(120s)
  tab = open_muted(:dewfall)
  play_solution(tab, :dewfall)
  if each(true, false) { tab.click("New hand") } else { choose_level(tab, :dewfall) }
  tab.click("Pencil")
  expect is_pencil_on(tab)
}

test "a hint, a reload, Start over and opening a net turn the pencil off" {
  set_time_limit(120s)
  (way, left) = each(("hint", "53"), ("reload", "53"), ("open", "53"), ("start over", ""))
  tab = open_pencil(:crossroads)
  place_between(tab, 53, "the net, 21 and 29")
  if way == "hint" { tab.click("Hint") }
  if way == "reload" { tab.reload() }
  if way == "open" { choose_level(tab, :crossroads) }
  if way == "start over" {
    tab.click("Start over")
    tab.click("Empty the net")
  }

  expect not is_pencil_on(tab) and sketched(tab) == left
}

test "a wrong sketch opens three gaps that use its number, and that follow it when it's changed" {
  tab = open_pencil(:crossroads)
  place_between(tab, 53, "the net, 21 and 29")
  expect text_of(tab, "#news") == "53 is penciled in between the net, 21 and 29."
  expect tab.count(css(".gap")) == 6 and tab.count(css(".ring")) == 4
  expect sum_of(tab, sketch_between("the net, 21 and 29"))
    == "2 × (−12 + 21 + 29) − 32 = 76 − 32 = ?"
  expect sum_of(tab, gap_between("the net, 21 and 53")) == "2 × (−12 + 21 + 53) − 29 = 124 − 29 = ?"
  place_between(tab, 77, "the net, 21 and 53")
  expect text_of(tab, "#news") == "77 is penciled in between the net, 21 and 53."
  expect sum_of(tab, gap_between("the net, 21 and 77")) == "2 × (−12 + 21 + 77) − 53 = 172 − 53 = ?"
  tab.press_in(slot(44), "enter")
  tab.press_in(sketch_between("the net, 21 and 29"), "enter")
  expect sketched(tab) == "44 77"
  expect sum_of(tab, sketch_between("the net, 21 and 44"))
    == "2 × (−12 + 21 + 44) − 29 = 106 − 29 = ?"
  expect placed(tab) == "21 29 32" and text_of(tab, "#remaining") == "6 to place"
  tab.click("Inflate")
  expect text_of(tab, "#news") == "2 balloons fit exactly." and tab.is_disabled("Inflate")
  tab.click("Pencil")
  expect not tab.is_visible("Inflate")
  tab.click("Take back 77")
  expect placed(tab) == "21 29 32 44"
}

test "a gap's sides are given lowest first, by the player's numbers" {
  tab = open_pencil(:crossroads)
  place_each(tab, [(128, "the net, 21 and 29"), (44, "the net, 21 and 128")])
  expect sum_of(tab, gap_between("21, 44 and 128")) == "2 × (21 + 44 + 128) − −12 = 386 + 12 = ?"
}

test "with the pencil off, sketches are faint, and their gaps and sums are put away" {
  tab = open_pencil(:crossroads)
  place_between(tab, 53, "the net, 21 and 29")
  tab.press_in(gap_between("the net, 21 and 53"), "enter")
  expect tab.count(css(".faint .sketch")) == 0 and tab.count(css(".working")) == 1
  tab.press("p")
  expect tab.count(css(".faint .sketch")) == 1 and tab.count(css(".working, .ring, .lit")) == 0
  expect tab.count(css("#net [tabindex]")) == 4
  place_between(tab, 53, "the net, 21 and 29")
  expect text_of(tab, "#news").starts_with("53 is too small") and sketched(tab) == "53"
}

test "a chain stops at six, and rubbing out its second sketch leaves the first and every star" {
  tab = open_pencil(:crossroads)
  place_between(tab, 44, "the net, 21 and 29")
  for _ in 0..5 { place_between(tab, 44, "the net, 21 and 44") }
  expect sketched(tab) == "44 44 44 44 44 44"
  place_between(tab, 44, "the net, 21 and 44")
  expect text_of(tab, "#news") == "The pencil only looks six balloons ahead."
  expect sketched(tab) == "44 44 44 44 44 44"
  second = Level.crossroads.net().first_gaps[0].openings()[0]
  click_at(tab, center_of(:crossroads, second))
  tab.click("Rub out 44")
  expect text_of(tab, "#news") == "The 44 is rubbed out, with 4 sketches that relied on it."
  expect sketched(tab) == "44" and tab.count(sketch_between("the net, 21 and 29")) == 1
  tab.click("Pencil")
  play_solution(tab, :crossroads)
  expect tab.count(css("#stars .earned")) == 3 and sketched(tab) == ""
}

test "Rub out goes back through the sketches by their turns, and never takes a balloon" {
  tab = open_muted(:crossroads)
  place_between(tab, 53, "the net, 21 and 32")
  tab.press("p")
  place_each(tab, [(92, "the net, 21 and 29"), (77, "the net, 29 and 32")])
  tab.press_in(slot(44), "enter")
  tab.press_in(sketch_between("the net, 21 and 29"), "enter")
  tab.click("Rub out 77")
  expect text_of(tab, "#news") == "The 77 is rubbed out." and sketched(tab) == "44"
  tab.press_in(placed_balloon(53), "enter")
  for _ in 0..2 { tab.press("ctrl+z") }
  expect sketched(tab) == "" and placed(tab) == "21 29 32 53" and tab.is_disabled("Rub out")
  tab.reload()
  expect sketched(tab) == "" and tab.is_visible("Take back 53")
}

test "a real drop on a sketch goes into the real gap, and a take-back rubs out what relied on it" {
  tab = open_pencil(:crossroads)
  place_each(tab, [
    (53, "the net, 21 and 29"), (77, "the net, 21 and 53"), (92, "the net, 21 and 32"),
  ])
  tab.click("Pencil")
  place(tab, 44, center_of(:crossroads, Level.crossroads.net().first_gaps[0].openings()[0]))
  expect placed(tab) == "21 29 32 44" and sketched(tab) == "77 92"
  tab.reload()
  expect placed(tab) == "21 29 32 44" and not is_pencil_on(tab)
  tab.press("p")
  expect tab.attribute(sketch_between("the net, 21 and 44"), "aria-label")?.first_bytes(9)
    == "Sketch 77"
  expect tab.attribute(sketch_between("the net, 21 and 32"), "aria-label")?.first_bytes(9)
    == "Sketch 92"
  tab.press("p")
  tab.click("Take back 44")
  expect placed(tab) == "21 29 32" and sketched(tab) == "92"
}

test "both homes of the 77 can be tried in pencil, and the better one flies with three stars" {
  tab = open_pencil(:crossroads)
  place_each(tab, [
    (44, "the net, 21 and 29"), (77, "the net, 29 and 32"), (77, "the net, 21 and 44"),
  ])
  expect sum_of(tab, gap_between("the net, 21 and 77")) == "2 × (−12 + 21 + 77) − 44 = 172 − 44 = ?"
  expect sum_of(tab, gap_between("the net, 29 and 77")) == "2 × (−12 + 29 + 77) − 32 = 188 − 32 = ?"
  before = tab.stored(:local, "logbook")
  tab.click("Inflate")
  expect text_of(tab, "#news") == "77 is penciled into 2 gaps, and you have 1."
  expect text_of(tab, "#remaining") == "6 to place" and tab.stored(:local, "logbook") == before
  expect placed(tab) == "21 29 32" and sketched(tab) == "44 77 77"

  tab.press_in(sketch_between("the net, 29 and 32"), "enter")
  tab.click("Rub out 77")
  place_each(tab, [
    (128, "the net, 21 and 77"),
    (101, "the net, 29 and 44"),
    (53, "the net, 21 and 32"),
    (92, "the net, 21 and 53"),
  ])
  tab.click("Inflate")
  expect tab.is_visible("Up it goes!") and tab.count(css("#stars .earned")) == 3
  expect tab.count(css(".sketch, .paper, #pencil-case")) == 0 and tab.is_focused("Next net")
}

test "Inflate stops at the first misfit, which costs its star" {
  tab = open_pencil(:crossroads)
  place_each(tab, [
    (44, "the net, 21 and 29"), (92, "the net, 21 and 32"), (77, "the net, 21 and 44"),
  ])
  tab.click("Inflate")
  expect text_of(tab, "#news")
    == "92 is too small for the gap between the net, 21 and 32. It needs a lower number."
  expect text_of(tab, ".misfit.verdict-too_small") == "92" and tab.is_visible("Rub out 77")
  tab.reload()
  expect placed(tab) == "21 29 32 44" and sketched(tab) == "92 77"
  expect text_of(tab, "#remaining") == "5 to place"
  solution = Level.crossroads.game(0).solution
  fill_each(tab, solution.rim, solution.filled.filter(gap => gap.number() != 44))
  expect text_of(tab, "#stars .earned") == "Every balloon placed | No hints or take-backs"
}

test "Inflate counts one balloon, announces a dead end, and names the lowest number that's short" {
  tab = open_pencil(:crossroads)
  place_each(tab, [(128, "21, 29 and 32"), (128, "the net, 21 and 29"), (77, "the net, 21 and 32")])
  tab.press("p")
  place_between(tab, 77, "the net, 29 and 32")
  tab.press("p")
  tab.click("Inflate")
  expect text_of(tab, "#news") == "77 is penciled into 1 gap, and you have 0."
  for _ in 0..3 { tab.press("ctrl+z") }
  place_between(tab, 44, "the net, 21 and 29")
  tab.click("Inflate")
  expect text_of(tab, "#news") == "1 balloon fits exactly."
  place_each(tab, [
    (53, "the net, 21 and 32"), (92, "the net, 21 and 53"), (101, "the net, 29 and 44"),
  ])
  expect text_of(tab, "#news") == "101 is penciled in between the net, 29 and 44."
  tab.click("Inflate")
  expect text_of(tab, "#news").starts_with("Nothing in your hand has a home now.")
}

// What the page shows and says at each stop of Tab in the net, with a balloon held.
fn tour(tab: BrowserTab, held: Int) -> List<Text> {
  tab.press_in(slot(held), "enter")
  tab.focus("View of the net")
  List.filled_by(tab.count(css("#net [tabindex]")), _ => {
    tab.press("tab")
    label = tab.attribute(css("#net :focus"), "aria-label") else panic("a stop has a name")
    "{label} | {text_of(tab, "#net text")} | {tab.screen()}"
  })
}

fn without_numbers(text: Str) -> Text {
  var rest = ""
  for char in text.chars {
    if not char.is_digit() { rest.push_char(char) }
  }

  rest
}

// A cross follows from the player's numbers, so this checks it against the stop's own sum, and then
// leaves it out. The highest number in the hand is 128.
fn without_cross(stop: Str) -> Text {
  working = stop.cut_text(" = ?").0
  words = working[working.find_last('=') else panic("a stop has a sum")..].words().list()
  [_, doubled, sign, far] = words else panic("a sum has two terms")
  sum = number_in(doubled) + if sign == "+" { number_in(far) } else { -number_in(far) }
  is_crossed_out = stop.starts_with("Gap") and sum > 128
  ending = ", too small for your hand"
  expect stop.cut_text(" | ").0.ends_with(ending) == is_crossed_out
  note = "This gap is too small for anything in your hand."
  expect stop.contains(note) == is_crossed_out
  stop.replace(ending, "").replace(note, usual_note)
}

fn number_in(word: Str) -> Int { word.to_int() else panic("not a number") }

test "right sketches and wrong ones look and read the same, apart from the player's numbers" {
  set_time_limit(120s)
  seen = [(44, 77), (77, 44)].map(((first, second)) => {
    tab = open_tab("/", browser: "{first}")
    choose_level(tab, :crossroads)
    tab.press("p")
    place_each(tab, [(first, "the net, 21 and 29"), (second, "the net, 21 and {first}")])
    news = without_numbers(text_of(tab, "#news"))
    stops = tour(tab, 44).map(stop => without_numbers(without_cross(stop)))
    (news, stops, tab.bounding_boxes(css("#net circle, #net .lit")))
  })

  expect seen[0] == seen[1] and seen[0].1.size == 10
}

test "the number that fits a sketched gap is never told" {
  set_time_limit(120s)
  tab = open_pencil(:crossroads)
  place_each(tab, [(53, "21, 29 and 32"), (77, "21, 29 and 53"), (92, "21, 53 and 77")])

  // These fit the three gaps, and none is in the hand.
  answers = ["176", "420", "1205"]
  stops = tour(tab, 44)
  expect stops.size == 13 and stops.all(stop => stop.contains("= ?"))
  expect not stops.any(stop => answers.any(answer => stop.contains(answer)))

  // The sum that was showing can't outlast the sketches that it used.
  tab.press("escape")
  tab.press_in(gap_between("53, 77 and 92"), "enter")
  for _ in 0..3 {
    tab.press("ctrl+z")
    expect not answers.any(answer => tab.screen().contains(answer))
  }
}

test "the pencil doesn't hold a balloon up to an outline at its true size" {
  tab = open_pencil(:crossroads)
  place_between(tab, 44, "the net, 21 and 29")
  tab.press_in(slot(44), "enter")
  tab.focus(sketch_between("the net, 21 and 29"))
  tab.hover(css("#net"))
  expect text_of(tab, "#nib") == "44" and tab.count(css("#carried, .offered")) == 0
  tab.press("p")
  expect tab.count(css("#nib")) == 0 and tab.count(css("#carried, .offered")) == 2
}

test "with the pencil off, a sketch shows only its number while a balloon is held" {
  tab = open_pencil(:crossroads)
  place_between(tab, 44, "the net, 21 and 29")
  tab.click("Pencil")
  for is_hint in [false, true] {
    tab.click(if is_hint { "Hint" } else { slot(53) })
    expect sketched(tab) == "44" and tab.count(css(".sketch circle")) == 0
    tab.press("escape")
    expect sketched(tab) == "44" and tab.count(css(".faint .outline")) == 1
  }

  tab.click(slot(53))
  tab.press("p")
  expect tab.count(css("#hand [aria-pressed='true']")) == 1 and tab.count(css(".outline")) == 1
}

test "the keyboard goes to a hinted gap that has a sketch, and keeps its place as the pencil goes" {
  tab = open_pencil(:crossroads)
  place_each(tab, [(92, "the net, 21 and 29"), (53, "the net, 21 and 32")])
  tab.press("h")
  tab.press("p")
  tab.press_in(slot(44), "enter")
  expect tab.is_focused(sketch_between("the net, 21 and 29"))
  tab.press("p")
  expect tab.is_focused(gap_between("the net, 21 and 29"))
  tab.press("tab")
  expect tab.count(css(".offered")) == 1
}

test "dead ends and hints ignore sketches" {
  tab = open_pencil(:crossroads)
  place_between(tab, 128, "21, 29 and 32")
  tab.click("Pencil")
  place_each(tab, [
    (44, "the net, 21 and 29"),
    (53, "the net, 21 and 32"),
    (92, "the net, 21 and 53"),
    (101, "the net, 29 and 44"),
    (77, "the net, 29 and 32"),
  ])
  expect text_of(tab, "#news").starts_with("Nothing in your hand has a home now.")
  tab.click("Pencil")
  tab.click("Hint")
  expect not is_pencil_on(tab) and sketched(tab) == "128"
  expect text_of(tab, "#news")
    == "This hand can't be finished from here. Take back the 77 between the net, 29 and 32."
}
