import test_tabs { BoundingBox, BrowserTab, css, open_tab, wait }
import ./helpers {
  grab, lower_half, open_muted, place, place_between, placed, play_solution, slot, text_of, zoom_in,
}

with test_tabs

test "only a zoomed net is framed, and the rope has room in the window, clear of the panels" {
  set_time_limit(120s)
  (width, height, rope) = each((1366, 768, 5.0), (1024, 700, 5.0), (844, 390, 3.0))
  tab = open_muted(:first_light)
  tab.resize(width, height)
  frame = tab.bounding_box("View of the net")
  expect tab.count(css(".viewport.zoomed")) == 0
  zoom_in(tab, 1)
  expect tab.bounding_box(css(".viewport.zoomed .zoomable-frame")) == frame

  roped = BoundingBox {
    x: frame.x - rope,
    y: frame.y - rope,
    width: frame.width + 2.0 * rope,
    height: frame.height + 2.0 * rope,
  }

  expect roped.x > 0.0 and roped.y > 0.0 and roped.y + roped.height < F64(height)
  expect not tab.bounding_boxes(css(".panel")).any(panel => panel.overlaps(roped))
  tab.click("Show all")
  wait(1s)
  expect tab.count(css(".viewport.zoomed")) == 0
}

test "a dragged balloon lands just inside the rope, but not on it or behind a zoom button" {
  set_time_limit(120s)
  tab = open_muted(:first_light)
  tab.resize(1366, 768)
  zoom_in(tab, 1)
  (frame, button) = (tab.bounding_box("View of the net"), tab.bounding_box("Zoom in"))
  spots = [(frame.x - 2.0, false), (button.x + button.width / 2.0, false), (frame.x + 2.0, true)]
  for (x, lands) in spots {
    grab(tab, 3)
    tab.point_at(css("main"), x, button.y + button.height / 2.0)
    tab.pointer_up()
    expect text_of(tab, "#news").starts_with("3 fits") == lands
  }
}

fn is_in_frame(tab: BrowserTab, selector: Str) -> Bool {
  (frame, box) = (tab.bounding_box("View of the net"), tab.bounding_box(css(selector)))
  frame.x < box.x + box.width / 2.0 < frame.x + frame.width
    and frame.y < box.y + box.height / 2.0 < frame.y + frame.height
}

test "a zoomed net shows the gap that the keyboard goes to" {
  tab = open_tab("/")
  zoom_in(tab, 2)
  tab.press_in(slot(6), "enter")
  wait(1s)
  expect is_in_frame(tab, ".gap:focus")
}

test "a hint that's asked for again is brought back into view" {
  tab = open_tab("/")
  tab.click("Hint")
  zoom_in(tab, 2)
  tab.click("Hint")
  wait(1s)
  expect is_in_frame(tab, ".beacon")
}

test "however far the net is zoomed, every stop of Tab in it shows, and so does every hint" {
  set_time_limit(120s)
  (width, height, steps) = each((1280, 800, 1), (390, 800, 3))
  tab = open_muted(:crossroads)
  tab.resize(width, height)
  place_between(tab, 77, "the net, 29 and 32")
  zoom_in(tab, steps)
  tab.focus("View of the net")
  for _ in 0..tab.count(css("#net [tabindex]")) {
    tab.press("tab")
    wait(1s)
    expect is_in_frame(tab, "#net :focus")
  }

  // The first two hints are to take the 77 back, and the others are to fill a gap.
  for hints in 0..4 {
    if hints == 2 { tab.click("Take back 77") }
    tab.press("h")
    wait(1s)
    expect is_in_frame(tab, ".beacon")
    zoom_in(tab, steps)
  }
}

test "a zoomed net is shown whole when it flies, and so is the next one" {
  tab = open_muted(:first_light)
  zoom_in(tab, 1)
  play_solution(tab, :first_light)
  expect is_in_frame(tab, "#net .tag")
  wait(8s)
  tab.press_in("Zoom in", "enter")
  expect not is_in_frame(tab, "#net .tag")
  tab.click("Next net")
  expect is_in_frame(tab, "#net .tag")
}

test "a click on a gap's dot doesn't pan a zoomed net" {
  tab = open_tab("/")
  zoom_in(tab, 1)
  before = tab.bounding_box(css("#net .air"))
  place(tab, 3, lower_half)
  expect placed(tab) == "2 2 3 3" and tab.bounding_box(css("#net .air")) == before
}
