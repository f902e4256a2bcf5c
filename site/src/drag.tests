import test_tabs { css, open_tab }
import ./helpers {
  center_of, choose_level, drag_over, grab, home_of, lower_half, middle, open_page, open_phone,
  placed, play_solution, sketched, slot, tall_phone, upper_left,
}
import ./levels { Level }

with test_tabs

test "a dragged balloon has its true size, and lands where it's let go" {
  tab = open_tab("/")
  drag_over(tab, 6, upper_left)
  net_width = tab.bounding_box(css("#net .air")).width
  expect F64(tab.bounding_box(css("#carried")).width).is_near(F64(net_width) / 6.0, 1.0)
  tab.pointer_up()
  expect placed(tab) == "2 2 3 6"
  expect tab.count(css("#carried, #hand [aria-pressed=true]")) == 0
}

test "a balloon that's let go in the sky goes back to the hand" {
  tab = open_tab("/")
  drag_over(tab, 3, (480.0, 480.0))
  expect tab.count(css("#carried, #hand [aria-pressed=true]")) == 2
  tab.pointer_up()
  expect tab.count(css("#carried, #hand [aria-pressed=true], .misfit")) == 0
}

test "Escape ends a drag, even if the pointer goes on moving" {
  tab = open_tab("/")
  drag_over(tab, 3, middle)
  tab.press("escape")
  tab.point_at(css("#net"), lower_half.0, lower_half.1)
  tab.pointer_up()
  expect placed(tab) == "2 2 3"
}

test "a drag that the browser cancels drops nothing, and costs no star" {
  set_time_limit(120s)
  tab = open_phone(:crossroads, tall_phone)
  drag_over(tab, 53, home_of(:crossroads, 44), is_finger: true)
  traces = css("#carried, #hand [aria-pressed=true], .lit, .misfit")
  expect tab.count(traces) == 3
  tab.cancel_touch()
  expect tab.count(traces) == 0 and placed(tab) == "21 29 32"
  play_solution(tab, :crossroads)
  expect tab.count(css("#stars .earned")) == 3
}

test "a finger can drag a balloon, and a second finger takes over from the first" {
  tab = open_page(has_touch: true)
  grab(tab, 6, is_finger: true)
  tab.finger_move(css("#net"), -250.0, -250.0)
  tab.finger_down(slot(3), 25.0, 25.0, finger: 2)
  tab.finger_move(css("#net"), 0.0, 430.0, finger: 2)
  tab.finger_up()
  expect placed(tab) == "2 2 3"
  tab.finger_up(finger: 2)
  expect placed(tab) == "2 2 3 3"
}

test "a mouse or a finger can drag a number into a gap, into one that it opens, and onto it" {
  set_time_limit(120s)
  is_finger = each(false, true)
  tab = open_page(has_touch: is_finger)
  choose_level(tab, :crossroads)
  tab.click("Pencil")
  first = Level.crossroads.net().first_gaps[0]
  for (number, gap) in [(53, first), (77, first.openings()[0]), (92, first)] {
    drag_over(tab, number, center_of(:crossroads, gap), is_finger: is_finger)
    if is_finger { tab.finger_up() } else { tab.pointer_up() }
  }

  expect sketched(tab) == "92 77" and placed(tab) == "21 29 32"
}
