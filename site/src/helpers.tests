// Steps and questions that the page tests share.
import test_tabs { BrowserTab, css }

// These are the gaps of the first level, where they're drawn.
pub const lower_half = (0.0, 333.0)
pub const upper_left = (-250.0, -333.0)
pub const upper_right = (250.0, -333.0)
pub const lower_left = (-250.0, 333.0)
pub const lower_right = (250.0, 333.0)
pub const middle = (0.0, -133.0)

pub fn slot(number: Int) -> Text {
  css("#hand [aria-label='Balloon {number}'], #hand [aria-label^='Balloon {number},']")
}

pub fn click_at(tab: BrowserTab, point: (F64, F64)) {
  tab.point_at(css("#net"), point.0, point.1)
  tab.pointer_down()
  tab.pointer_up()
}

pub fn place(tab: BrowserTab, number: Int, point: (F64, F64)) {
  tab.click(slot(number))
  click_at(tab, point)
}

pub fn fill_first_net(tab: BrowserTab) {
  place(tab, 3, lower_half)
  for point in [upper_left, upper_right, lower_left, lower_right] { place(tab, 6, point) }
}

pub fn placed(tab: BrowserTab) -> Text { tab.texts(css("#net .placed text")).join(" ") }

pub fn text_of(tab: BrowserTab, selector: Str) -> Text { tab.texts(css(selector)).join(" | ") }
