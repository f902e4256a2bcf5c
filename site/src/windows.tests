// What fits in windows of each size. The net can be seen and played in any from 320 by 256 up.
import random
import test_tabs { BrowserTab, css, open_tab, wait }
import ./helpers {
  center_of, choose_level, click_at, open_muted, open_pencil, open_phone, place, place_between,
  play_solution, short_phone, sketched, slot, tap_at, text_of, try_in, zoom_in,
}
import ./levels { Level }

with test_tabs

// A drawing that has no room at all isn't scaled, so its circle alone would measure 1,000 pixels.
fn net_width(tab: BrowserTab) -> F64 {
  min(tab.bounding_box(css("#net .air")).width, tab.bounding_box(css("#net")).width)
}

test "in a small, wide window, a net can be zoomed, played to the end and left" {
  set_time_limit(120s)
  level = each(Level.crossroads, Level.high_noon)
  (width, height) = each((320, 256), (360, 320), (412, 400), (455, 256), (500, 480), (540, 500))
  tab = open_muted(level)
  tab.set_reduced_motion(true)
  tab.set_frame_rate(4)
  tab.resize(width, height)
  unzoomed = net_width(tab)
  expect unzoomed >= 170.0
  zoom_in(tab, 1)
  expect net_width(tab).is_near(2.0 * unzoomed, 0.01)
  tab.click("Show all")

  for gap in level.game(0).solution.filled {
    wait(1s)
    expect net_width(tab) >= 170.0
    tab.click(slot(gap.number()))
    click_at(tab, center_of(level, gap))
  }

  wait(1s)
  expect tab.count(css("#stars .earned")) == 3
  if level == :high_noon {
    tab.click("See your sky")
    tab.click(css("dialog [aria-label^='Orchard,']"))
  } else {
    tab.click("Next net")
  }

  expect text_of(tab, "#level") == "Net 5 of 12 · Orchard"
}

// Which side of the net a panel is on.
fn side_of(tab: BrowserTab, selector: Str) -> Str {
  (net, panel) = (tab.bounding_box(css("#net .air")), tab.bounding_box(css(selector)))
  if panel.x + panel.width <= net.x { return "left" }
  if panel.x >= net.x + net.width { return "right" }
  if panel.y >= net.y + net.height { "under" } else { "over" }
}

test "the sum and the hand go under the net, to its right, or one on each side" {
  tab = open_muted(:crossroads)
  for (width, height, sum, hand) in [
    (567, 400, "under", "under"),
    (820, 1180, "under", "under"),
    (568, 400, "right", "right"),
    (1180, 700, "right", "right"),
    (1181, 560, "right", "right"),
    (1181, 561, "left", "right"),
  ] {
    tab.resize(width, height)
    expect side_of(tab, "#notebook") == sum and side_of(tab, "#hand") == hand
  }
}

test "a net that had room is as wide as it was" {
  tab = open_muted(each(Level.crossroads, Level.high_noon))
  for (width, height, least) in [
    (640, 360, 244.0), (360, 640, 270.0), (320, 360, 199.9), (567, 256, 175.6), (568, 320, 176.6),
  ] {
    tab.resize(width, height)
    expect net_width(tab) >= least
  }
}

// A step fails if its target is covered, or can't be scrolled to.
fn expect_playable(tab: BrowserTab, width: Int, height: Int) {
  tab.resize(width, height)
  expect net_width(tab) >= 170.0 and not tab.overflows_horizontally(css("html"))
  page = tab.bounding_box(css("main"))
  for box in tab.bounding_boxes(css("#net .hoop, .working p, #news, main button")) {
    expect 0.0 <= box.x and box.x + box.width <= page.width
  }

  for part in ["Your sky", "Inflate", "Zoom in", css("#notebook"), slot(188), "Start over"] {
    tab.hover(part)
  }

  // The frame takes the wheel, and a finger too once it's zoomed, so it mustn't fill the window.
  frame = tab.bounding_box("View of the net")
  expect page.height <= F64(height) or frame.height <= F64(height) - 32.0
}

test "in any window from 320 by 256, the net is large enough and everything is within reach" {
  set_time_limit(120s)
  tab = open_pencil(:high_noon)
  tab.set_reduced_motion(true)
  place_between(tab, 188, "the net, 12 and 17")

  // These are the least sizes, and those on each side of a change in the layout.
  height = each(256, 560, 561, 741)
  for width in [320, 567, 568, 600, 601, 1180, 1181] { expect_playable(tab, width, height) }

  var rng = random.new(height)
  for _ in 0..6 {
    expect_playable(tab, 320 + rng.below(400), 256 + rng.below(400))
  }
}

test "the largest hand fits the window, beside or below a centered net" {
  set_time_limit(120s)
  (width, height) = each((360, 640), (844, 390), (820, 1180), (1024, 700), (1366, 650))
  tab = open_tab("/")
  tab.resize(width, height)
  choose_level(tab, :high_noon)
  (net, stage) = (tab.bounding_box(css("#net .air")), tab.bounding_box(css(".stage")))

  // A short phone may have to scroll to the buttons.
  last = tab.bounding_box(if height == 640 { css("#news") } else { "Start over" })
  expect not tab.overflows_horizontally(css("html"))
  expect last.y + last.height <= F64(height)
  expect net.width >= 200
  expect (2 * net.x + net.width - 2 * stage.x - stage.width).abs() <= 2
}

test "Next net isn't cut off on a small phone" {
  tab = open_muted(:first_light)
  tab.resize(320, 568)
  play_solution(tab, :first_light)
  expect tab.bounding_box("Next net").overlaps(tab.bounding_box(css("main")))
}

fn expect_whole_tray(tab: BrowserTab) {
  for width in [280, 320, 375, 568, 700, 1200] {
    for height in [320, 480, 568, 740] {
      tab.resize(width, height)
      (tray, page) = (tab.bounding_box(css(".tray")), tab.bounding_box(css("main")))
      expect tray.y + tray.height <= page.y + page.height
      expect tray.x + tray.width <= page.x + page.width
    }
  }
}

test "no window cuts off the tray, with the longest farewell or the largest hand" {
  set_time_limit(120s)
  tab = open_muted(:first_light)
  play_solution(tab, :first_light)
  expect_whole_tray(tab)
  choose_level(tab, :high_noon)
  expect_whole_tray(tab)
}

fn expect_all_in_view(tab: BrowserTab) {
  expect tab.bounding_box(css("main")).y == 0.0
  (rim, frame) = (tab.bounding_box(css("#net .hoop")), tab.bounding_box("View of the net"))
  expect tab.bounding_box(css("#net .air")).width >= 270.0
  expect frame.y <= rim.y and rim.y + rim.height <= frame.y + frame.height
  for box in tab.bounding_boxes(css("#net .hoop, #notebook, .slot, #news")) {
    expect 0.0 <= box.x and box.x + box.width <= 360.0
    expect 0.0 <= box.y and box.y + box.height <= 640.0
    expect box == rim or not box.overlaps(frame)
  }

  expect tab.bounding_boxes(css(".slot")).all(box => box.width >= 43.0 and box.height >= 48.0)
}

test "a short phone shows High Noon's rim, sum, twenty numbers and verdict together" {
  tab = open_phone(:high_noon, short_phone)
  place(tab, 188, (-200.0, -300.0))
  expect text_of(tab, "#news")
    == "188 is too small for the gap between the net, 12 and 17. It needs a lower number."
  expect text_of(tab, ".working p") == "2 × (−7 + 12 + 17) − 20 | = 44 − 20 = ?"
  expect tab.texts(css("#hand text")).size == 20
  expect_all_in_view(tab)
}

test "on a short phone, every net is large and in view with its hand, which keeps its places" {
  set_time_limit(120s)
  level = Level.all[each(0..Level.all.size)]
  tab = open_phone(level, short_phone)
  expect_all_in_view(tab)
  slots = tab.bounding_boxes(css(".slot"))
  game = level.game(0)
  gap = game.solution.filled[0]
  misfit = game.hand.first_where(number => number != gap.number()) else panic("hands are mixed")
  for number in [misfit, gap.number()] {
    try_in(tab, number, game.net.rim, gap)
    expect_all_in_view(tab)
    expect tab.bounding_boxes(css(".slot")) == slots
  }
}

test "a short phone shows the pencil too, and a double tap makes one sketch" {
  set_time_limit(120s)
  tab = open_phone(:high_noon, short_phone)
  point = each((-200.0, -300.0), center_of(:high_noon, Level.high_noon.net().first_gaps[0]))
  before = tab.bounding_box(css("#net .air"))
  tab.tap("Pencil")
  tab.tap(slot(188))
  for _ in 0..2 { tap_at(tab, point) }
  wait(1s)
  expect sketched(tab) == "188" and tab.bounding_box(css("#net .air")) == before
  expect text_of(tab, "#news") == "188 is penciled in between the net, 12 and 17."
  expect text_of(tab, ".working p") == "2 × (−7 + 12 + 17) − 20 | = 44 − 20 = ?"
  expect_all_in_view(tab)
  tools = tab.bounding_box(css("#pencil-case"))
  expect tools.x >= 0.0 and tools.y >= 0.0 and tools.y + tools.height <= 640.0
}

test "in any window, Pencil and Inflate keep clear of the net, the panels and the zoom buttons" {
  set_time_limit(120s)
  tab = open_muted(:high_noon)
  tab.press("p")
  for (width, height) in [
    (320, 568), (360, 640), (568, 320), (844, 390), (820, 1180), (1366, 650),
  ] {
    tab.resize(width, height)
    (tools, rim) = (tab.bounding_box(css("#pencil-case")), tab.bounding_box(css("#net .air")))
    radius = rim.width / 2.0
    (x, y) = (rim.x + radius, rim.y + radius)
    nearest = (x.clamp(tools.x, tools.x + tools.width), y.clamp(tools.y, tools.y + tools.height))
    expect (nearest.0 - x).hypot(nearest.1 - y) > radius
    others = tab.bounding_boxes(css(".panel, .zoomable-buttons, #net .tag"))
    expect not others.any(other => other.overlaps(tools))
  }
}
