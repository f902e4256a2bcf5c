// The net can be seen and played in every window from 320 by 256 up.
import random
import test_tabs { BrowserTab, css, wait }
import ./helpers {
  center_of, click_at, open_muted, open_pencil, place_between, slot, text_of, zoom_in,
}
import ./levels { Level }

with test_tabs

// A drawing that has no room at all isn't scaled, so its circle alone would measure 1,000 pixels.
fn net_width(tab: BrowserTab) -> F64 {
  min(tab.bounding_box(css("#net .air")).width, tab.bounding_box(css("#net")).width)
}

test "in a small, wide window, a net can be zoomed, played to the end and left" {
  set_time_limit(120s)
  level = each(Level.crossroads, Level.high_noon)
  (width, height) = each((320, 256), (360, 320), (412, 400), (455, 256), (500, 480), (540, 500))
  tab = open_muted(level)
  tab.set_reduced_motion(true)
  tab.set_frame_rate(4)
  tab.resize(width, height)
  unzoomed = net_width(tab)
  expect unzoomed >= 170.0
  zoom_in(tab, 1)
  expect net_width(tab).is_near(2.0 * unzoomed, 0.01)
  tab.click("Show all")

  for gap in level.game(0).solution.filled {
    wait(1s)
    expect net_width(tab) >= 170.0
    tab.click(slot(gap.number()))
    click_at(tab, center_of(level, gap))
  }

  wait(1s)
  expect tab.count(css("#stars .earned")) == 3
  if level == :high_noon {
    tab.click("See your sky")
    tab.click(css("dialog [aria-label^='Orchard,']"))
  } else {
    tab.click("Next net")
  }

  expect text_of(tab, "#level") == "Net 5 of 12 · Orchard"
}

// Which side of the net a panel is on.
fn side_of(tab: BrowserTab, selector: Str) -> Str {
  (net, panel) = (tab.bounding_box(css("#net .air")), tab.bounding_box(css(selector)))
  if panel.x + panel.width <= net.x { return "left" }
  if panel.x >= net.x + net.width { return "right" }
  if panel.y >= net.y + net.height { "under" } else { "over" }
}

test "the sum and the hand go under the net, to its right, or one on each side" {
  tab = open_muted(:crossroads)
  for (width, height, sum, hand) in [
    (567, 400, "under", "under"),
    (820, 1180, "under", "under"),
    (568, 400, "right", "right"),
    (1180, 700, "right", "right"),
    (1181, 560, "right", "right"),
    (1181, 561, "left", "right"),
  ] {
    tab.resize(width, height)
    expect side_of(tab, "#notebook") == sum and side_of(tab, "#hand") == hand
  }
}

test "a net that had room is as wide as it was" {
  tab = open_muted(each(Level.crossroads, Level.high_noon))
  for (width, height, least) in [
    (640, 360, 244.0), (360, 640, 270.0), (320, 360, 199.9), (567, 256, 175.6), (568, 320, 176.6),
  ] {
    tab.resize(width, height)
    expect net_width(tab) >= least
  }
}

// A step fails if its target is covered, or can't be scrolled to.
fn expect_playable(tab: BrowserTab, width: Int, height: Int) {
  tab.resize(width, height)
  expect net_width(tab) >= 170.0 and not tab.overflows_horizontally(css("html"))
  page = tab.bounding_box(css("main"))
  for box in tab.bounding_boxes(css("#net .hoop, .working p, #news, main button")) {
    expect 0.0 <= box.x and box.x + box.width <= page.width
  }

  for part in ["Your sky", "Inflate", "Zoom in", css("#notebook"), slot(188), "Start over"] {
    tab.hover(part)
  }

  // The frame takes the wheel, and a finger too once it's zoomed, so it mustn't fill the window.
  frame = tab.bounding_box("View of the net")
  expect page.height <= F64(height) or frame.height <= F64(height) - 32.0
}

test "in any window from 320 by 256, the net is large enough and everything is within reach" {
  set_time_limit(120s)
  tab = open_pencil(:high_noon)
  tab.set_reduced_motion(true)
  place_between(tab, 188, "the net, 12 and 17")

  // These are the least sizes, and those on each side of a change in the layout.
  height = each(256, 560, 561, 741)
  for width in [320, 567, 568, 600, 601, 1180, 1181] { expect_playable(tab, width, height) }

  var rng = random.new(height)
  for _ in 0..6 {
    expect_playable(tab, 320 + rng.below(400), 256 + rng.below(400))
  }
}
