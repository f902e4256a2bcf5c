import test_tabs { css }
import ./helpers { open_muted, open_pencil, place_each, text_of }
import ./levels { Level }

with test_tabs

test "on a phone, High Noon's 105 isn't covered by its count" {
  tab = open_muted(:high_noon)
  tab.resize(360, 640)
  number = tab.bounding_box(css("#hand text", text: "105"))
  expect not tab.bounding_box(css("#hand .count")).overlaps(number)
}

test "no count covers any number in the hand, at any size of slot" {
  set_time_limit(120s)
  with_counts = Level.all.filter(level => level.game(0).dealt_numbers().size < level.size)
  tab = open_muted(with_counts[each(0..with_counts.size)])
  for (width, height) in [(360, 640), (820, 1180), (1280, 800)] {
    tab.resize(width, height)
    numbers = tab.bounding_boxes(css("#hand text"))
    for count in tab.bounding_boxes(css("#hand .count")) {
      expect not numbers.any(number => number.overlaps(count))
    }
  }
}

test "the hand shows how often each balloon is sketched, clear of every number and count" {
  tab = open_pencil(:high_noon)
  expect tab.count(css("#hand .times-sketched")) == 0
  place_each(tab, [
    (105, "12, 17 and 20"), (24, "the net, 12 and 20"), (105, "the net, 17 and 20"),
    (164, "12, 17 and 105"),
  ])
  tab.press("p")
  place_each(tab, [(24, "the net, 12 and 17")])
  expect text_of(tab, "#hand .times-sketched") == "1 | 2 | 1"
  expect tab.is_visible("Balloon 105, 2 left, penciled into 2 gaps")
  expect tab.is_disabled("Balloon 24, penciled into 1 gap")
  for (width, height) in [(360, 640), (820, 1180), (1280, 800)] {
    tab.resize(width, height)
    others = tab.bounding_boxes(css("#hand text, #hand .count"))
    for badge in tab.bounding_boxes(css("#hand .times-sketched")) {
      expect not others.any(other => other.overlaps(badge))
    }
  }
}
