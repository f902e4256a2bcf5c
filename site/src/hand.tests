import test_tabs { css }
import ./helpers { open_muted }

with test_tabs

test "on a phone, High Noon's 105 isn't covered by its count" {
  tab = open_muted(:high_noon)
  tab.resize(360, 640)
  number = tab.bounding_box(css("#hand text", text: "105"))
  expect not tab.bounding_box(css("#hand .count")).overlaps(number)
}
