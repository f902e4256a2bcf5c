import test_tabs { BrowserTab, css, open_tab, wait }
import ./helpers {
  center_of, choose_level, click_at, fill_first_net, lower_half, middle, open_muted, open_pencil,
  open_phone, place, place_between, placed, play_solution, short_phone, sketched, slot, tap_at,
  text_of, try_in, upper_left, zoom_in,
}
import ./levels { Level }

with test_tabs

test "at dawn the net holds three balloons and four gaps" {
  tab = open_tab("/")
  expect placed(tab) == "2 2 3"
  expect text_of(tab, "#net .tag") == "−1"
  expect tab.count(css(".gap")) == 4
  expect text_of(tab, "#remaining") == "5 to place"
  expect tab.is_visible("Balloon 3") and tab.is_visible("Balloon 6, 4 left")
}

test "a fit anywhere in its gap stays, and opens three more" {
  tab = open_tab("/")
  place(tab, 3, (-300.0, 330.0))
  expect text_of(tab, "#news") == "3 fits exactly, and opens three new gaps."
  expect placed(tab) == "2 2 3 3"
  expect tab.count(css(".gap")) == 6
  expect text_of(tab, "#remaining") == "4 to place"
  expect tab.is_disabled(slot(3))
}

test "a misfit is called too big or too small, and stays in the hand" {
  tab = open_tab("/")
  place(tab, 6, middle)
  expect text_of(tab, "#news")
    == "6 is too big for the gap between 2, 2 and 3. It needs a higher number."
  expect text_of(tab, ".misfit.verdict-too_big") == "6"
  place(tab, 6, lower_half)
  expect text_of(tab, "#news")
    == "6 is too small for the gap between the net, 2 and 2. It needs a lower number."
  expect placed(tab) == "2 2 3"
  expect text_of(tab, "#remaining") == "5 to place"
}

test "nothing is dropped unless a balloon is held over a gap" {
  tab = open_tab("/")
  click_at(tab, lower_half)
  tab.click(slot(6))
  tab.click(slot(6))
  click_at(tab, upper_left)
  place(tab, 3, (250.0, 150.0))
  expect placed(tab) == "2 2 3"
  expect text_of(tab, "#news") == "Now choose a gap for the 3."
}

test "the keyboard goes from the hand to the gaps and back" {
  tab = open_tab("/")
  tab.press_in(slot(3), "enter")
  expect tab.is_focused("Gap between the net, 2 and 2, 180° clockwise from the top")
  tab.press("space")
  expect tab.is_focused(slot(6))
  tab.press("enter")
  tab.press_in("Gap between the net, 2 and 3, 323° clockwise from the top", "enter")
  expect placed(tab) == "2 2 3 3 6"
}

test "a filled net rises with its lace, and leads to the next" {
  tab = open_tab("/")
  expect tab.count(css("#lace, .flying")) == 0
  fill_first_net(tab)
  expect tab.is_visible("Up it goes!") and tab.count(css(".craft.flying #lace")) == 1
  expect tab.count(css("#lace text", text: "15")) == 2
  expect tab.is_focused("Next net")
  wait(3s)
  tab.click("Next net")
  expect text_of(tab, "#level") == "Net 2 of 12 · Dewfall"
  expect placed(tab) == "3 6 7"
  expect tab.count(css("#lace, .flying")) == 0
}

test "the largest hand fits the window, beside or below a centered net" {
  set_time_limit(120s)
  (width, height) = each((360, 640), (844, 390), (820, 1180), (1024, 700), (1366, 650))
  tab = open_tab("/")
  tab.resize(width, height)
  choose_level(tab, :high_noon)
  (net, stage) = (tab.bounding_box(css("#net .air")), tab.bounding_box(css(".stage")))

  // A short phone may have to scroll to the buttons.
  last = tab.bounding_box(if height == 640 { css("#news") } else { "Start over" })
  expect not tab.overflows_horizontally(css("html"))
  expect last.y + last.height <= F64(height)
  expect net.width >= 200
  expect (2 * net.x + net.width - 2 * stage.x - stage.width).abs() <= 2
}

test "a key that's held down doesn't drop the balloon that it picked" {
  tab = open_tab("/")
  tab.focus(slot(6))
  tab.key_down("enter")
  tab.key_repeat("enter")
  tab.key_up("enter")
  expect text_of(tab, "#news") == "Now choose a gap for the 6."
}

test "a balloon is drawn at its true place and size" {
  tab = open_tab("/")
  place(tab, 6, upper_left)
  wait(1s)
  net = tab.bounding_box(css("#net .air"))
  six = tab.bounding_box(css("#net .tint-6 .rubber"))

  // It's a sixth as wide as the net, and centered a quarter of the way across and a sixth down.
  expect six.width.is_near(net.width / 6.0, 1.0)
  expect (six.x + six.width / 2.0).is_near(net.x + net.width / 4.0, 1.0)
  expect (six.y + six.width / 2.0).is_near(net.y + net.width / 6.0, 1.0)
}

test "random clicks and keys never break the page" {
  set_time_limit(120s)
  open_tab("/").run_random_steps(80)
}

test "random clicks and keys never break a page that has sketches" {
  set_time_limit(120s)
  tab = open_pencil(:crossroads)
  place_between(tab, 53, "the net, 21 and 29")
  place_between(tab, 77, "the net, 21 and 53")
  tab.run_random_steps(80)
}

fn is_in_frame(tab: BrowserTab, selector: Str) -> Bool {
  (frame, box) = (tab.bounding_box("View of the net"), tab.bounding_box(css(selector)))
  frame.x < box.x + box.width / 2.0 < frame.x + frame.width
    and frame.y < box.y + box.height / 2.0 < frame.y + frame.height
}

test "a zoomed net shows the gap that the keyboard goes to" {
  tab = open_tab("/")
  zoom_in(tab, 2)
  tab.press_in(slot(6), "enter")
  wait(1s)
  expect is_in_frame(tab, ".gap:focus")
}

test "a hint that's asked for again is brought back into view" {
  tab = open_tab("/")
  tab.click("Hint")
  zoom_in(tab, 2)
  tab.click("Hint")
  wait(1s)
  expect is_in_frame(tab, ".beacon")
}

test "however far the net is zoomed, every stop of Tab in it shows, and so does every hint" {
  set_time_limit(120s)
  (width, height, steps) = each((1280, 800, 1), (390, 800, 3))
  tab = open_muted(:crossroads)
  tab.resize(width, height)
  place_between(tab, 77, "the net, 29 and 32")
  zoom_in(tab, steps)
  tab.focus("View of the net")
  for _ in 0..tab.count(css("#net [tabindex]")) {
    tab.press("tab")
    wait(1s)
    expect is_in_frame(tab, "#net :focus")
  }

  // The first two hints are to take the 77 back, and the others are to fill a gap.
  for hints in 0..4 {
    if hints == 2 { tab.click("Take back 77") }
    tab.press("h")
    wait(1s)
    expect is_in_frame(tab, ".beacon")
    zoom_in(tab, steps)
  }
}

test "a zoomed net is shown whole when it flies, and so is the next one" {
  tab = open_muted(:first_light)
  zoom_in(tab, 1)
  play_solution(tab, :first_light)
  expect is_in_frame(tab, "#net .tag")
  wait(8s)
  tab.press_in("Zoom in", "enter")
  expect not is_in_frame(tab, "#net .tag")
  tab.click("Next net")
  expect is_in_frame(tab, "#net .tag")
}

test "a click on a gap's dot doesn't pan a zoomed net" {
  tab = open_tab("/")
  zoom_in(tab, 1)
  before = tab.bounding_box(css("#net .air"))
  place(tab, 3, lower_half)
  expect placed(tab) == "2 2 3 3" and tab.bounding_box(css("#net .air")) == before
}

test "Next net isn't cut off on a small phone" {
  tab = open_muted(:first_light)
  tab.resize(320, 568)
  play_solution(tab, :first_light)
  expect tab.bounding_box("Next net").overlaps(tab.bounding_box(css("main")))
}

fn expect_whole_tray(tab: BrowserTab) {
  for width in [280, 320, 375, 568, 700, 1200] {
    for height in [320, 480, 568, 740] {
      tab.resize(width, height)
      (tray, page) = (tab.bounding_box(css(".tray")), tab.bounding_box(css("main")))
      expect tray.y + tray.height <= page.y + page.height
      expect tray.x + tray.width <= page.x + page.width
    }
  }
}

test "no window cuts off the tray, with the longest farewell or the largest hand" {
  set_time_limit(120s)
  tab = open_muted(:first_light)
  play_solution(tab, :first_light)
  expect_whole_tray(tab)
  choose_level(tab, :high_noon)
  expect_whole_tray(tab)
}

fn expect_all_in_view(tab: BrowserTab) {
  expect tab.bounding_box(css("main")).y == 0.0
  (rim, frame) = (tab.bounding_box(css("#net .hoop")), tab.bounding_box("View of the net"))
  expect tab.bounding_box(css("#net .air")).width >= 270.0
  expect frame.y <= rim.y and rim.y + rim.height <= frame.y + frame.height
  for box in tab.bounding_boxes(css("#net .hoop, #notebook, .slot, #news")) {
    expect 0.0 <= box.x and box.x + box.width <= 360.0
    expect 0.0 <= box.y and box.y + box.height <= 640.0
    expect box == rim or not box.overlaps(frame)
  }

  expect tab.bounding_boxes(css(".slot")).all(box => box.width >= 43.0 and box.height >= 48.0)
}

test "a short phone shows High Noon's rim, sum, twenty numbers and verdict together" {
  tab = open_phone(:high_noon, short_phone)
  place(tab, 188, (-200.0, -300.0))
  expect text_of(tab, "#news")
    == "188 is too small for the gap between the net, 12 and 17. It needs a lower number."
  expect text_of(tab, ".working p") == "2 × (−7 + 12 + 17) − 20 | = 44 − 20 = ?"
  expect tab.texts(css("#hand text")).size == 20
  expect_all_in_view(tab)
}

test "on a short phone, every net is large and in view with its hand, which keeps its places" {
  set_time_limit(120s)
  level = Level.all[each(0..Level.all.size)]
  tab = open_phone(level, short_phone)
  expect_all_in_view(tab)
  slots = tab.bounding_boxes(css(".slot"))
  game = level.game(0)
  gap = game.solution.filled[0]
  misfit = game.hand.first_where(number => number != gap.number()) else panic("hands are mixed")
  for number in [misfit, gap.number()] {
    try_in(tab, number, game.net.rim, gap)
    expect_all_in_view(tab)
    expect tab.bounding_boxes(css(".slot")) == slots
  }
}

test "a short phone shows the pencil too, and a double tap makes one sketch" {
  set_time_limit(120s)
  tab = open_phone(:high_noon, short_phone)
  point = each((-200.0, -300.0), center_of(:high_noon, Level.high_noon.net().first_gaps[0]))
  before = tab.bounding_box(css("#net .air"))
  tab.tap("Pencil")
  tab.tap(slot(188))
  for _ in 0..2 { tap_at(tab, point) }
  wait(1s)
  expect sketched(tab) == "188" and tab.bounding_box(css("#net .air")) == before
  expect text_of(tab, "#news") == "188 is penciled in between the net, 12 and 17."
  expect text_of(tab, ".working p") == "2 × (−7 + 12 + 17) − 20 | = 44 − 20 = ?"
  expect_all_in_view(tab)
  tools = tab.bounding_box(css("#pencil-case"))
  expect tools.x >= 0.0 and tools.y >= 0.0 and tools.y + tools.height <= 640.0
}

test "in any window, Pencil and Inflate keep clear of the net, the panels and the zoom buttons" {
  set_time_limit(120s)
  tab = open_muted(:high_noon)
  tab.press("p")
  for (width, height) in [
    (320, 568), (360, 640), (568, 320), (844, 390), (820, 1180), (1366, 650),
  ] {
    tab.resize(width, height)
    (tools, rim) = (tab.bounding_box(css("#pencil-case")), tab.bounding_box(css("#net .air")))
    radius = rim.width / 2.0
    (x, y) = (rim.x + radius, rim.y + radius)
    nearest = (x.clamp(tools.x, tools.x + tools.width), y.clamp(tools.y, tools.y + tools.height))
    expect (nearest.0 - x).hypot(nearest.1 - y) > radius
    others = tab.bounding_boxes(css(".panel, .zoomable-buttons, #net .tag"))
    expect not others.any(other => other.overlaps(tools))
  }
}
