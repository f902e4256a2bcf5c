// When the held balloon is shown in a gap, at its true size.
import test_tabs { BrowserTab, css }
import ./helpers {
  center_of, choose_level, click_at, gap_between, open_muted, open_touch_screen, slot, tap_at,
  text_of,
}
import ./levels { Level }

with test_tabs

// These are in a fresh Crossroads.
fn middle_of(number: Int) -> (F64, F64) {
  gaps = Level.crossroads.net().first_gaps
  center_of(:crossroads, gaps.first_where(gap => gap.number() == number) else panic("no such gap"))
}

fn open_phone() -> BrowserTab {
  tab = open_touch_screen()
  tab.resize(390, 844)
  tab.click("Turn sound off")
  choose_level(tab, :crossroads)
  tab
}

// A finger carries its balloon 56 pixels above itself.
fn drag_44_home(tab: BrowserTab) {
  (x, y) = middle_of(44)
  tab.finger_down(slot(44), 25.0, 25.0)
  tab.finger_move(css("#net"), x, y + 56.0 * 1000.0 / tab.bounding_box(css("#net .air")).width)
}

test "after a tap on a dot, a dragged balloon shows only above the finger" {
  tab = open_phone()
  tap_at(tab, middle_of(53))
  drag_44_home(tab)
  expect text_of(tab, "#carried text, #net .offered text") == "44"
  expect tab.count(css("#carried")) == 1 and tab.is_visible(gap_between("the net, 21 and 32"))
  tab.finger_up()
  expect text_of(tab, "#news") == "44 fits exactly, and opens three new gaps."
}

test "after a click on a cross, a hinted balloon isn't shown in the net until Tab reaches a gap" {
  tab = open_muted(:crossroads)
  tab.resize(1366, 768)
  click_at(tab, middle_of(176))
  tab.hover(css("h1"))
  tab.press("h")
  expect tab.name_of(css(".hinted")).starts_with("Gap between the net, 21 and 29,")
  expect tab.count(css("#net text, #carried text", text: "44")) == 0

  for _ in 0..2 { tab.press("tab") }
  expect tab.is_focused(gap_between("the net, 21 and 32")) and text_of(tab, ".offered") == "44"
  (net, offered) = (tab.bounding_box(css("#net .air")), tab.bounding_box(css(".offered .rubber")))
  expect offered.width.is_near(net.width * 12.0 / 44.0, 1.0)
  expect offered.overlaps(tab.bounding_box(css(".gap:focus")))
}
