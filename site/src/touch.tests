// A finger chooses what a mouse would, though a browser moves a tap onto any button that's near it.
import random
import test_tabs { BoundingBox, BrowserTab, css, wait }
import ./helpers {
  center_of, fill_each, home_of, open_muted, open_phone, place_each, placed, play_moves,
  short_phone, sketched, slot, tap_at, text_of,
}
import ./layout { outline_of }
import ./levels { Level }

with test_tabs

// On a short phone, the 113 is 17 pixels wide, and has dots all around it.
fn place_around_113(tab: BrowserTab) {
  place_each(tab, [(24, "the net, 12 and 17"), (113, "12, 17 and 24"), (33, "the net, 12 and 20")])
}

// The pause keeps the next tap from making this a double one.
fn tap_once(tab: BrowserTab, point: (F64, F64)) {
  tap_at(tab, point)
  wait(1s)
}

test "a tap on a small balloon chooses it, and drops nothing in the gaps beside it" {
  set_time_limit(120s)
  tab = open_phone(:high_noon, short_phone)
  place_around_113(tab)
  saved = tab.stored(:local, "logbook")
  tab.tap(slot(41))
  tap_once(tab, home_of(:high_noon, 113))
  expect text_of(tab, "#news") == "Now choose a gap for the 41."
  expect tab.stored(:local, "logbook") == saved

  tab.tap(slot(48))
  tap_once(tab, home_of(:high_noon, 48))
  expect text_of(tab, "#news") == "48 fits exactly, and opens three new gaps."
  tap_once(tab, home_of(:high_noon, 113))
  expect tab.is_visible("Take back 113")

  tab.tap(slot(41))
  tap_at(tab, home_of(:high_noon, 113))
  tap_once(tab, home_of(:high_noon, 113))
  expect tab.count(css(".viewport.zoomed")) == 1
  expect text_of(tab, "#news") == "Now choose a gap for the 41."
  expect placed(tab) == "12 17 20 24 113 33 48"
}

test "a tap on a small sketch chooses it, or writes over it" {
  set_time_limit(120s)
  tab = open_phone(:high_noon, short_phone)
  tab.tap("Pencil")
  place_around_113(tab)
  tap_once(tab, home_of(:high_noon, 113))
  expect tab.is_visible("Rub out 113")
  tab.tap(slot(104))
  tap_once(tab, home_of(:high_noon, 113))
  expect text_of(tab, "#news") == "104 is penciled in between 12, 17 and 24."
  expect sketched(tab) == "24 104 33"
}

test "in a net that's nearly full, a tap on any balloon, dot or cross chooses just that one" {
  set_time_limit(120s)
  level = Level.all[each(0..Level.all.size)]
  tab = open_phone(level, short_phone)
  tab.set_reduced_motion(true)
  tab.set_frame_rate(4)
  net = play_moves(tab, level, level.size - 1).net
  for gap in net.open_gaps() {
    tap_once(tab, center_of(level, gap))
    expect tab.attribute(css(".lit"), "d") == outline_of(net.rim, gap)
  }

  for gap in net.filled {
    (x, y) = center_of(level, gap)
    tap_once(tab, (x, y))
    expect tab.is_visible("Take back {gap.number()}") and tab.count(css(".lit")) == 0

    // Two balloons can have the same number, so this checks the ring too. First Light has none.
    expect level == :first_light or tab.attribute(css(".ring"), "transform") == "translate({x} {y})"
  }
}

// High Noon with ten balloons placed, and five more sketched.
fn open_crowded(browser: Str, has_pencil: Bool) -> BrowserTab {
  tab = open_muted(:high_noon, size: short_phone, browser: browser)
  tab.set_reduced_motion(true)
  tab.set_frame_rate(4)
  solution = play_moves(tab, :high_noon, 10).solution
  tab.click("Pencil")
  fill_each(tab, solution.rim, solution.filled[10..15])
  if not has_pencil { tab.click("Pencil") }
  tab
}

fn has_point(box: BoundingBox, x: F64, y: F64) -> Bool {
  box.overlaps(BoundingBox { x: x - 1.0, y: y - 1.0, width: 2.0, height: 2.0 })
}

// A point of the frame that's on no button, but is within a finger's reach of something that might
// draw a tap to itself.
fn draw_point(tab: BrowserTab, edit rng: random.Rng) -> (F64, F64) {
  frame = tab.bounding_box("View of the net")
  buttons = tab.bounding_boxes(css("#pencil-case, .zoomable-buttons"))
  marks = tab.bounding_boxes(css("#net [role=button], .stage button"))
  loop {
    mark = marks[rng.below(marks.size)]
    x = (mark.x - 10.0 + (mark.width + 20.0) * rng.float()).round()
    y = (mark.y - 10.0 + (mark.height + 20.0) * rng.float()).round()
    is_in_frame = 0.0 < x < frame.width and frame.y < y < frame.y + frame.height
    if is_in_frame and not buttons.any(box => has_point(box, x, y)) { return (x, y) }
  }
}

fn outcome(tab: BrowserTab) -> (Text, Text?, List<BoundingBox>) {
  (tab.screen(), tab.stored(:local, "logbook"), tab.bounding_boxes(css("#net .air, .lit, .ring")))
}

test "at any point and zoom, one tap or two does just what the same clicks do" {
  set_time_limit(120s)
  has_pencil = each(false, true)
  zooms = each(0, 1, 3)
  (finger, mouse) = (open_crowded("finger", has_pencil), open_crowded("mouse", has_pencil))
  spare = Level.high_noon.game(0).solution.filled[20].number()
  var rng = random.new(2 * zooms + if has_pencil { 1 } else { 0 })
  for turn in 0..12 {
    for tab in [finger, mouse] {
      tab.press_in("View of the net", "escape")
      if turn % 2 == 1 and tab.is_enabled(slot(spare)) { tab.click(slot(spare)) }
      tab.press_in("View of the net", "0")
      for _ in 0..zooms { tab.press("+") }
    }

    wait(1s)
    (x, y) = draw_point(mouse, edit rng)
    presses = if turn % 6 < 4 { 1 } else { 2 }
    for _ in 0..presses {
      finger.finger_down(css("main"), x, y)
      finger.finger_up()
    }

    mouse.point_at(css("main"), x, y)
    for _ in 0..presses {
      mouse.pointer_down()
      mouse.pointer_up()
    }

    // A mouse that stayed in the net would go on pointing at a gap.
    mouse.hover(css("#news"))
    wait(1s)
    expect outcome(finger) == outcome(mouse)
  }
}
