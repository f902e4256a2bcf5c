import test_tabs { BrowserTab, css, open_tab }
import ./helpers {
  center_of, gap_between, open_muted, open_pencil, place, place_between, place_each, play_moves,
  play_solution, sketch_between, slot, text_of, working,
}
import ./layout { disc_of }
import ./levels { Level }

with test_tabs

// Every gap's mark and name.
fn expect_marks(tab: BrowserTab, dots: [Str], crosses: [Str]) {
  expect tab.count(css(".gap")) == dots.size + crosses.size
  expect tab.count(css(".cross")) == crosses.size
  for sides in dots {
    expect tab.count(gap_between(sides, more: "[aria-label$=' from the top']:not(.crossed)")) == 1
  }

  for sides in crosses {
    ending = " from the top, too small for your hand"
    expect tab.count(gap_between(sides, more: "[aria-label$='{ending}'].crossed + .cross")) == 1
  }
}

fn expect_fresh_crossroads(tab: BrowserTab) {
  expect_marks(
    tab,
    ["the net, 21 and 29", "the net, 21 and 32", "the net, 29 and 32"],
    ["21, 29 and 32"],
  )
}

fn place_44_77_and_53(tab: BrowserTab) {
  place_each(tab, [
    (44, "the net, 21 and 29"), (77, "the net, 21 and 44"), (53, "the net, 21 and 32"),
  ])
}

// The sum between the net, 21 and 77 is just 128, and that between the net, 32 and 53 is 125.
fn expect_three_placed(tab: BrowserTab) {
  expect_marks(
    tab,
    [
      "the net, 29 and 32", "the net, 29 and 44", "the net, 21 and 53", "the net, 21 and 77",
      "the net, 32 and 53",
    ],
    ["21, 29 and 32", "21, 29 and 44", "21, 44 and 77", "the net, 44 and 77", "21, 32 and 53"],
  )
}

fn expect_four_placed(tab: BrowserTab) {
  expect_marks(
    tab,
    ["the net, 29 and 32", "the net, 29 and 44", "the net, 21 and 53"],
    [
      "21, 29 and 32",
      "21, 29 and 44",
      "21, 44 and 77",
      "the net, 44 and 77",
      "21, 32 and 53",
      "the net, 32 and 53",
      "the net, 21 and 128",
      "the net, 77 and 128",
      "21, 77 and 128",
    ],
  )
}

test "the crosses follow the highest number left, through drops, a reload and a take-back" {
  tab = open_muted(:crossroads)
  expect_fresh_crossroads(tab)
  place_44_77_and_53(tab)
  expect_three_placed(tab)
  place_between(tab, 128, "the net, 21 and 77")
  expect_four_placed(tab)
  tab.reload()
  expect_four_placed(tab)
  tab.click("Take back 128")
  expect_three_placed(tab)
}

test "the crosses follow a move in another tab" {
  tab = open_muted(:crossroads)
  place_44_77_and_53(open_tab("/"))
  expect_three_placed(tab)
}

test "a crossed-out gap takes a drop, by Tab or by pointer, and it's a misfit like any other" {
  set_time_limit(120s)
  tab = open_muted(:crossroads)
  if each(true, false) {
    tab.press_in(slot(128), "enter")
    for _ in 0..3 { tab.press("tab") }
    expect tab.is_focused(gap_between("21, 29 and 32"))
    tab.press("enter")
  } else {
    place(tab, 128, center_of(:crossroads, Level.crossroads.net().first_gaps[3]))
  }

  expect text_of(tab, "#news")
    == "128 is too big for the gap between 21, 29 and 32. It needs a higher number."
  play_solution(tab, :crossroads)
  expect text_of(tab, "#stars .earned") == "Every balloon placed | No hints or take-backs"
  expect tab.count(css(".cross")) == 0
}

test "a sketch's gaps are crossed out too, at no cost" {
  tab = open_pencil(:crossroads)
  place_between(tab, 44, "the net, 21 and 29")
  expect_marks(
    tab,
    ["the net, 21 and 32", "the net, 29 and 32", "the net, 21 and 44", "the net, 29 and 44"],
    ["21, 29 and 32", "21, 29 and 44"],
  )
  tab.click("Rub out 44")
  expect_fresh_crossroads(tab)
  tab.click("Pencil")
  play_solution(tab, :crossroads)
  expect tab.count(css("#stars .earned")) == 3
}

test "beside a wrong sketch, the crosses go by the player's number" {
  tab = open_pencil(:crossroads)

  // The 77 and the 101 would really fit two of these gaps, and the 128 is still in the hand.
  place_each(tab, [(128, "the net, 21 and 29"), (53, "the net, 21 and 32")])
  dots = ["the net, 29 and 32", "the net, 21 and 53", "the net, 32 and 53"].list()
  crosses = ["21, 29 and 32", "21, 32 and 53"].list()
  expect_marks(
    tab,
    dots,
    crosses + ["the net, 21 and 128", "the net, 29 and 128", "21, 29 and 128"],
  )
  tab.press_in(slot(44), "enter")
  tab.press_in(sketch_between("the net, 21 and 29"), "enter")
  expect_marks(
    tab,
    dots + ["the net, 21 and 44", "the net, 29 and 44"],
    crosses + ["21, 29 and 44"],
  )
}

test "a cross follows the sum that's shown, even when wrong sketches take that below zero" {
  tab = open_pencil(:crossroads)
  place_each(tab, [(128, "the net, 21 and 29"), (44, "the net, 21 and 128")])
  expect_marks(
    tab,
    ["the net, 21 and 32", "the net, 29 and 32", "the net, 21 and 44"],
    [
      "21, 29 and 32",
      "the net, 29 and 128",
      "21, 29 and 128",
      "the net, 44 and 128",
      "21, 44 and 128",
    ],
  )
  tab.focus(gap_between("the net, 21 and 44"))
  expect working(tab) == "2 × (−12 + 21 + 44) − 128 = 106 − 128 = ?"
  tab.focus(gap_between("the net, 44 and 128"))
  expect working(tab) == "2 × (−12 + 44 + 128) − 21 = 320 − 21 = ?"
}

test "a real fit puts right the crosses that a wrong sketch made" {
  tab = open_pencil(:crossroads)
  place_between(tab, 128, "the net, 21 and 29")
  tab.press("p")
  expect_fresh_crossroads(tab)
  place_between(tab, 44, "the net, 21 and 29")
  expect_marks(
    tab,
    ["the net, 21 and 32", "the net, 29 and 32", "the net, 21 and 44", "the net, 29 and 44"],
    ["21, 29 and 32", "21, 29 and 44"],
  )
}

test "a gap that holds a sketch is only crossed out with the pencil off" {
  tab = open_pencil(:crossroads)

  place_between(tab, 44, "21, 29 and 32")
  expect tab.name_of(sketch_between("21, 29 and 32")).ends_with(" from the top")
  expect_marks(
    tab,
    ["the net, 21 and 29", "the net, 21 and 32", "the net, 29 and 32"],
    ["21, 29 and 44", "21, 32 and 44", "29, 32 and 44"],
  )
  tab.press("p")
  expect_fresh_crossroads(tab)
}

test "First Light has no crosses, and nor has a fresh High Noon" {
  tab = open_muted(each(Level.first_light, Level.high_noon))
  expect tab.count(css(".gap[aria-label$=' from the top']")) == 4
  expect tab.count(css(".cross, .crossed")) == 0
}

test "late in High Noon on a phone, every dot is easy to see, and every cross is inside its gap" {
  set_time_limit(120s)
  tab = open_muted(:high_noon)
  tab.resize(360, 640)
  game = play_moves(tab, :high_noon, 16)
  dots = tab.bounding_boxes(css(".gap:not(.crossed)"))
  expect dots.size == 7 and dots.all(dot => dot.width >= 6.0)

  // The highest number left is 180. The crosses are drawn in the order of their gaps' numbers.
  gaps = game.net.open_gaps().filter(gap => gap.number() > 180).sorted_by(gap => gap.number())
  (air, crosses) = (tab.bounding_box(css("#net .air")), tab.bounding_boxes(css(".cross")))
  expect gaps.size == 29 and crosses.size == 29
  scale = air.width / 1000.0
  for i, cross in crosses {
    room = disc_of(game.net.rim, gaps[i].balloon())
    across = cross.x + cross.width / 2.0 - air.x - (500.0 + room.center.x) * scale
    down = cross.y + cross.height / 2.0 - air.y - (500.0 + room.center.y) * scale
    expect across.hypot(down) + cross.width.hypot(cross.height) / 2.0 < room.radius * scale
  }
}
