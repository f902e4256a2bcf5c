import test_tabs { BrowserTab, css, open_tab, wait }
import ./helpers {
  double_click_at, fill_first_net, gap_between, lower_half, lower_left, lower_right, middle,
  open_muted, open_page, place, placed, placed_balloon, slot, tap_at, text_of, upper_left,
  upper_right, zoom_in,
}

with test_tabs

test "a finger can tap a balloon, and then a gap" {
  tab = open_page(has_touch: true)
  tab.tap(slot(3))
  tap_at(tab, (150.0, 380.0))
  expect placed(tab) == "2 2 3 3"
}

test "panning the net doesn't drop the balloon that's held" {
  tab = open_tab("/")
  tab.click("Zoom in")
  wait(1s)
  tab.click(slot(3))
  tab.point_at(css("#net"), 0.0, each(200.0, lower_half.1))
  tab.pointer_down()
  tab.point_at(css("#net"), 0.0, 120.0)
  tab.pointer_up()
  expect text_of(tab, "#news") == "Now choose a gap for the 3."
}

test "a screen reader's clicks, which no press comes before, drop and choose balloons" {
  tab = open_muted(:crossroads)
  for (number, sides) in [(44, "the net, 21 and 29"), (53, "the net, 21 and 32")] {
    tab.fire_event(slot(number), "click")
    tab.fire_event(gap_between(sides), "click")
    expect text_of(tab, "#news") == "{number} fits exactly, and opens three new gaps."
  }

  tab.fire_event(placed_balloon(44), "click")
  expect tab.is_visible("Take back 44")
  tab.fire_event(gap_between("21, 29 and 32"), "click")
  expect tab.is_visible("Take back 53")
  expect text_of(tab, ".detail") == "This gap is too small for anything in your hand."
}

test "a double click or a double tap that drops a balloon doesn't zoom" {
  set_time_limit(120s)
  (number, balloons, left, verdict) = each(
    (3, "2 2 3 3", 4, "3 fits exactly, and opens three new gaps."),
    (
      6,
      "2 2 3",
      5,
      "6 is too small for the gap between the net, 2 and 2. It needs a lower number.",
    ),
  )
  is_finger = each(false, true)
  tab = open_page(has_touch: is_finger)
  before = tab.bounding_box(css("#net .air"))
  tab.click(slot(number))
  if is_finger {
    for _ in 0..2 { tap_at(tab, lower_half) }
  } else {
    double_click_at(tab, lower_half)
  }

  wait(1s)
  expect placed(tab) == balloons and text_of(tab, "#news") == verdict
  expect text_of(tab, "#remaining") == "{left} to place" and tab.is_visible("Balloon 6, 4 left")
  expect tab.bounding_box(css("#net .air")) == before
}

test "a double click that drops a balloon leaves a zoomed net where it was" {
  tab = open_tab("/")
  zoom_in(tab, 1)
  tab.press_in("View of the net", "down")
  wait(1s)
  before = tab.bounding_box(css("#net .air"))
  tab.click(slot(3))
  double_click_at(tab, lower_half)
  wait(1s)
  expect placed(tab) == "2 2 3 3" and tab.bounding_box(css("#net .air")) == before
}

test "with nothing held, a double click zooms in, and costs nothing" {
  tab = open_tab("/")
  before = tab.bounding_box(css("#net .air"))
  double_click_at(tab, lower_half)
  wait(1s)
  expect tab.bounding_box(css("#net .air")).width.is_near(2.0 * before.width, 0.01)
  expect text_of(tab, "#remaining") == "5 to place"
  tab.click("Show all")
  wait(1s)
  fill_first_net(tab)
  expect tab.count(css("#stars .earned")) == 3
}

// Drops in the first net. `moves` is how many balloons are placed beforehand.
table Drop       | moves: Int | number: Int | point: (F64, F64) | zooms: Int {
  fit            | 0          | 3           | (-300.0, 330.0)   | 0
  zoomed_misfit  | 0          | 6           | middle            | 1
  misfit_on_edge | 2          | 6           | (0.0, 175.0)      | 0
  last           | 4          | 6           | lower_right       | 0
  zoomed_last    | 4          | 6           | (220.0, 300.0)    | 1
}

fn ready_for(drop: Drop, browser: Str, width: Int, height: Int) -> BrowserTab {
  tab = open_muted(:first_light, size: (width, height), browser: browser)
  moves = [(3, lower_half), (6, upper_left), (6, upper_right), (6, lower_left)]
  for (number, point) in moves[..drop.moves] { place(tab, number, point) }
  zoom_in(tab, drop.zooms)
  tab.click(slot(drop.number))
  tab
}

// Clicks or taps one spot of the window, whatever comes under it, with a pause after each time.
fn press_spot(tab: BrowserTab, point: (F64, F64), is_finger: Bool, pauses: [Duration]) {
  net = tab.bounding_box(css("#net .air"))
  x = net.x + net.width * (0.5 + point.0 / 1000.0)
  y = net.y + net.width * (0.5 + point.1 / 1000.0)
  if not is_finger { tab.point_at(css("main"), x, y) }
  for pause in pauses {
    if is_finger {
      tab.finger_down(css("main"), x, y)
      tab.finger_up()
    } else {
      tab.pointer_down()
      tab.pointer_up()
    }

    wait(pause)
  }
}

fn expect_alike(tab: BrowserTab, other: BrowserTab) {
  expect tab.bounding_box(css("#net .air")) == other.bounding_box(css("#net .air"))
  expect tab.screen() == other.screen()
  expect tab.stored(:local, "logbook") == other.stored(:local, "logbook")
  for part in [".lit", ".ring", ".misfit", "button:focus"] {
    expect tab.count(css(part)) == other.count(css(part))
  }
}

test "any drop leaves the same game, stars and view, whether it's clicked once or twice" {
  set_time_limit(120s)
  drop = Drop.all[each(0..Drop.all.size)]
  (width, height, is_finger) = each((1280, 800, false), (390, 700, true))
  (once, twice) = (ready_for(drop, "once", width, height), ready_for(drop, "twice", width, height))
  before = once.stored(:local, "logbook")
  press_spot(once, drop.point, is_finger, [1s])
  press_spot(twice, drop.point, is_finger, [300ms, 700ms])
  expect once.stored(:local, "logbook") != before
  expect_alike(once, twice)
}

test "the last drop's second click doesn't press the zoom button that slides under it" {
  set_time_limit(120s)
  tab = ready_for(:last, "tab", 360, 640)
  press_spot(tab, lower_right, each(false, true), [200ms, 1s])
  expect tab.is_visible("Up it goes!") and tab.count(css(".viewport.zoomed")) == 0
}

test "a drop doesn't zoom when it closely follows another click in its gap" {
  is_finger = each(false, true)
  tab = open_tab("/")
  before = tab.bounding_box(css("#net .air"))
  press_spot(tab, lower_left, is_finger, [100ms])
  tab.press("h")
  press_spot(tab, lower_left, is_finger, [1s])
  expect placed(tab) == "2 2 3 3" and tab.bounding_box(css("#net .air")) == before
}

test "after a drop, the view can still be changed in every way" {
  set_time_limit(120s)
  way = each("double click", "button", "pan")
  tab = ready_for(:zoomed_misfit, "tab", 1280, 800)
  before = tab.bounding_box(css("#net .air"))
  press_spot(tab, middle, false, [if way == "double click" { 1s } else { 100ms }])
  if way == "double click" { double_click_at(tab, middle) }
  if way == "button" { tab.double_click("Zoom in") }
  if way == "pan" {
    tab.pointer_down()
    tab.point_at(css("#net"), 0.0, 0.0)
    tab.pointer_up()
  }

  wait(1s)
  expect tab.bounding_box(css("#net .air")) != before
}

test "a double click that zooms out doesn't drop the balloon in a gap that it uncovers" {
  tab = open_muted(:first_light)
  tab.set_reduced_motion(true)
  zoom_in(tab, 3)
  tab.click(slot(3))
  press_spot(tab, (33.0, 37.0), false, [100ms, 1s])
  expect text_of(tab, "#news") == "Now choose a gap for the 3."
}

test "at any zoom, a double click on a balloon only zooms, though another is held" {
  set_time_limit(120s)
  is_finger = each(false, true)
  tab = open_muted(:first_light)
  tab.set_reduced_motion(each(false, true))
  tab.set_frame_rate(10)
  tab.click(slot(3))
  for steps in 0..=3 {
    tab.press_in("View of the net", "0")
    zoom_in(tab, steps)
    before = tab.bounding_box(css("#net .air"))
    press_spot(tab, (-35.0, 30.0), is_finger, [100ms, 1s])
    expect text_of(tab, "#news") == "Now choose a gap for the 3."
    expect tab.bounding_box(css("#net .air")).width != before.width
  }
}
