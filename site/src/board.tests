import test_tabs { css, open_tab, wait }
import ./helpers {
  choose_level, click_at, gap_between, lower_half, middle, open_muted, place, slot, text_of,
}
import ./levels { Level }

with test_tabs

test "a misfit is shown at its own size, and not the gap's" {
  tab = open_tab("/")
  place(tab, 6, middle)
  wait(3s)
  net = tab.bounding_box(css("#net .air"))
  expect tab.bounding_box(css(".misfit .rubber")).width.is_near(net.width / 6.0, 1.0)
}

test "the lit gap below the two 2s covers the lower half of the net" {
  tab = open_tab("/")
  click_at(tab, lower_half)
  (net, lit) = (tab.bounding_box(css("#net .air")), tab.bounding_box(css(".lit")))
  expect lit.y.is_near(net.y + net.height / 2.0, 1.0) and lit.height.is_near(net.height / 2.0, 1.0)
}

test "the middle gap's dashed ring is the net itself" {
  tab = open_tab("/")
  choose_level(tab, :dewfall)
  tab.focus(gap_between("3, 6 and 7"))
  expect tab.attribute(css(".ring.far circle:last-child"), "r") == "505.5"
}

test "the keyboard holds a balloon up to the gap that it's at" {
  tab = open_tab("/")
  tab.press_in(slot(6), "enter")
  expect tab.count(css("#net text", text: "6")) == 1
  tab.press("escape")
  expect tab.count(css("#net text", text: "6")) == 0
}

test "at every gap, the keyboard sees the held balloon at the size that a mouse does" {
  (level, number) = each((Level.first_light, 6), (Level.cirrus, 111))
  tab = open_muted(level)
  tab.click(slot(number))
  tab.hover(css("#net"))
  width = tab.bounding_box(css("#carried")).width
  tab.hover(slot(number))
  tab.focus("View of the net")
  for _ in 0..4 {
    tab.press("tab")
    expect text_of(tab, ".offered") == "{number}"
    offered = tab.bounding_box(css(".offered .rubber"))
    expect offered.width.is_near(width, 1.0)
    expect offered.overlaps(tab.bounding_box(css(".gap:focus")))
  }
}

// A page test can't read pixels, so this checks the paint.
test "the net's air is solid, so the only dots inside the rim are the gaps'" {
  tab = open_muted(:high_noon)
  expect tab.attribute(css("#net .air"), "fill") == "url(#air)"
  expect tab.count(css("#air stop")) > 0
  expect tab.count(css("#air [stop-opacity], .air[opacity], .air[fill-opacity]")) == 0
  expect tab.count(css(".gap")) == 4
}
