import test_tabs { css, open_tab, wait }
import ./helpers { choose_level, click_at, gap_between, lower_half, middle, open_muted, place }

with test_tabs

test "a misfit is shown at its own size, and not the gap's" {
  tab = open_tab("/")
  place(tab, 6, middle)
  wait(3s)
  net = tab.bounding_box(css("#net .air"))
  expect tab.bounding_box(css(".misfit .rubber")).width.is_near(net.width / 6.0, 1.0)
}

test "the lit gap below the two 2s covers the lower half of the net" {
  tab = open_tab("/")
  click_at(tab, lower_half)
  (net, lit) = (tab.bounding_box(css("#net .air")), tab.bounding_box(css(".lit")))
  expect lit.y.is_near(net.y + net.height / 2.0, 1.0) and lit.height.is_near(net.height / 2.0, 1.0)
}

test "the middle gap's dashed ring is the net itself" {
  tab = open_tab("/")
  choose_level(tab, :dewfall)
  tab.focus(gap_between("3, 6 and 7"))
  expect tab.attribute(css(".ring.far circle:last-child"), "r") == "505.5"
}

// A page test can't read pixels, so this checks the paint.
test "the net's air is solid, so the only dots inside the rim are the gaps'" {
  tab = open_muted(:high_noon)
  expect tab.attribute(css("#net .air"), "fill") == "url(#air)"
  expect tab.count(css("#air stop")) > 0
  expect tab.count(css("#air [stop-opacity], .air[opacity], .air[fill-opacity]")) == 0
  expect tab.count(css(".gap")) == 4
}
