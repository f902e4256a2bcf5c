import test_tabs { css }
import ./helpers { open_muted }
import ./levels { Level }

with test_tabs

test "on a phone, High Noon's 105 isn't covered by its count" {
  tab = open_muted(:high_noon)
  tab.resize(360, 640)
  number = tab.bounding_box(css("#hand text", text: "105"))
  expect not tab.bounding_box(css("#hand .count")).overlaps(number)
}

test "no count covers any number in the hand, at any size of slot" {
  set_time_limit(120s)
  with_counts = Level.all.filter(level => level.game(0).dealt_numbers().size < level.size)
  tab = open_muted(with_counts[each(0..with_counts.size)])
  for (width, height) in [(360, 640), (820, 1180), (1280, 800)] {
    tab.resize(width, height)
    numbers = tab.bounding_boxes(css("#hand text"))
    for count in tab.bounding_boxes(css("#hand .count")) {
      expect not numbers.any(number => number.overlaps(count))
    }
  }
}
