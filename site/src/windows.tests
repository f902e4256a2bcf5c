// The net can be seen and played in every window from 320 by 256 up.
import test_tabs { BrowserTab, css, wait }
import ./helpers { center_of, click_at, open_muted, slot, text_of, zoom_in }
import ./levels { Level }

with test_tabs

// A drawing that has no room at all isn't scaled, so its circle alone would measure 1,000 pixels.
fn net_width(tab: BrowserTab) -> F64 {
  min(tab.bounding_box(css("#net .air")).width, tab.bounding_box(css("#net")).width)
}

test "in a small, wide window, a net can be zoomed, played to the end and left" {
  set_time_limit(120s)
  level = each(Level.crossroads, Level.high_noon)
  (width, height) = each((320, 256), (360, 320), (412, 400), (455, 256), (500, 480), (540, 500))
  tab = open_muted(level)
  tab.set_reduced_motion(true)
  tab.set_frame_rate(4)
  tab.resize(width, height)
  unzoomed = net_width(tab)
  expect unzoomed >= 170.0
  zoom_in(tab, 1)
  expect net_width(tab).is_near(2.0 * unzoomed, 0.01)
  tab.click("Show all")

  for gap in level.game(0).solution.filled {
    wait(1s)
    expect net_width(tab) >= 170.0
    tab.click(slot(gap.number()))
    click_at(tab, center_of(level, gap))
  }

  wait(1s)
  expect tab.count(css("#stars .earned")) == 3
  if level == :high_noon {
    tab.click("See your sky")
    tab.click(css("dialog [aria-label^='Orchard,']"))
  } else {
    tab.click("Next net")
  }

  expect text_of(tab, "#level") == "Net 5 of 12 · Orchard"
}

test "a net that had room is as wide as it was" {
  tab = open_muted(each(Level.crossroads, Level.high_noon))
  for (width, height, least) in [
    (640, 360, 244.0), (360, 640, 270.0), (320, 360, 199.9), (567, 256, 175.6), (568, 320, 176.6),
  ] {
    tab.resize(width, height)
    expect net_width(tab) >= least
  }
}
