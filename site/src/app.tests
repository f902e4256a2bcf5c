import test_tabs { css, open_tab, wait }
import ./helpers {
  click_at, fill_first_net, hover_at, lower_half, lower_right, middle, open_pencil, place,
  place_between, placed, slot, text_of, upper_left, working,
}

with test_tabs

test "at dawn the net holds three balloons and four gaps" {
  tab = open_tab("/")
  expect placed(tab) == "2 2 3"
  expect text_of(tab, "#net .tag") == "−1"
  expect tab.count(css(".gap")) == 4
  expect text_of(tab, "#remaining") == "5 to place"
  expect tab.is_visible("Balloon 3") and tab.is_visible("Balloon 6, 4 left")
}

test "a fit anywhere in its gap stays, and opens three more" {
  tab = open_tab("/")
  place(tab, 3, (-300.0, 330.0))
  expect text_of(tab, "#news") == "3 fits exactly, and opens three new gaps."
  expect placed(tab) == "2 2 3 3"
  expect tab.count(css(".gap")) == 6
  expect text_of(tab, "#remaining") == "4 to place"
  expect tab.is_disabled(slot(3))
}

test "a misfit is called too big or too small, and stays in the hand" {
  tab = open_tab("/")
  place(tab, 6, middle)
  expect text_of(tab, "#news")
    == "6 is too big for the gap between 2, 2 and 3. It needs a higher number."
  expect text_of(tab, ".misfit.verdict-too_big") == "6"
  place(tab, 6, lower_half)
  expect text_of(tab, "#news")
    == "6 is too small for the gap between the net, 2 and 2. It needs a lower number."
  expect placed(tab) == "2 2 3"
  expect text_of(tab, "#remaining") == "5 to place"
}

test "nothing is dropped unless a balloon is held over a gap" {
  tab = open_tab("/")
  click_at(tab, lower_half)
  tab.click(slot(6))
  tab.click(slot(6))
  click_at(tab, upper_left)
  place(tab, 3, (250.0, 150.0))
  expect placed(tab) == "2 2 3"
  expect text_of(tab, "#news") == "Now choose a gap for the 3."
}

test "the keyboard goes from the hand to the gaps and back" {
  tab = open_tab("/")
  tab.press_in(slot(3), "enter")
  expect tab.is_focused("Gap between the net, 2 and 2, 180° clockwise from the top")
  tab.press("space")
  expect tab.is_focused(slot(6))
  tab.press("enter")
  tab.press_in("Gap between the net, 2 and 3, 323° clockwise from the top", "enter")
  expect placed(tab) == "2 2 3 3 6"
}

test "a filled net rises with its lace, and leads to the next" {
  tab = open_tab("/")
  expect tab.count(css("#lace, .flying")) == 0
  fill_first_net(tab)
  expect tab.is_visible("Up it goes!") and tab.count(css(".craft.flying #lace")) == 1
  expect tab.count(css("#lace text", text: "15")) == 2
  expect tab.is_focused("Next net")
  wait(3s)
  tab.click("Next net")
  expect text_of(tab, "#level") == "Net 2 of 12 · Dewfall"
  expect placed(tab) == "3 6 7"
  expect tab.count(css("#lace, .flying")) == 0
}

test "the example in README.md runs as it's shown" {
  tab = open_tab("/")
  fill_first_net(tab)
  expect tab.count(css("#stars .earned")) == 3
  tab.click("Next net")
  expect text_of(tab, "#net .tag") == "−2" and placed(tab) == "3 6 7"
  hover_at(tab, lower_right)
  expect working(tab) == "2 × (−2 + 3 + 6) − 7 = 14 − 7 = ?"
  place(tab, 7, lower_right)
  expect text_of(tab, "#news") == "7 fits exactly, and opens three new gaps."
}

test "a key that's held down doesn't drop the balloon that it picked" {
  tab = open_tab("/")
  tab.focus(slot(6))
  tab.key_down("enter")
  tab.key_repeat("enter")
  tab.key_up("enter")
  expect text_of(tab, "#news") == "Now choose a gap for the 6."
}

test "a balloon is drawn at its true place and size" {
  tab = open_tab("/")
  place(tab, 6, upper_left)
  wait(1s)
  net = tab.bounding_box(css("#net .air"))
  six = tab.bounding_box(css("#net .tint-6 .rubber"))

  // It's a sixth as wide as the net, and centered a quarter of the way across and a sixth down.
  expect six.width.is_near(net.width / 6.0, 1.0)
  expect (six.x + six.width / 2.0).is_near(net.x + net.width / 4.0, 1.0)
  expect (six.y + six.width / 2.0).is_near(net.y + net.width / 6.0, 1.0)
}

test "random clicks and keys never break the page" {
  set_time_limit(120s)
  open_tab("/").run_random_steps(80)
}

test "random clicks and keys never break a page that has sketches" {
  set_time_limit(120s)
  tab = open_pencil(:crossroads)
  place_between(tab, 53, "the net, 21 and 29")
  place_between(tab, 77, "the net, 21 and 53")
  tab.run_random_steps(80)
}
