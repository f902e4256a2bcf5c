// Steps and questions that the page tests share.
import test_tabs { BrowserTab, css, open_blank_tab, wait }
import ./circle { Circle }
import ./game { Game }
import ./gap { Gap }
import ./layout { disc_of }
import ./levels { Level }
import ./words { whereabouts }

// These are the gaps of the first level, where they're drawn.
pub const lower_half = (0.0, 333.0)
pub const upper_left = (-250.0, -333.0)
pub const upper_right = (250.0, -333.0)
pub const lower_left = (-250.0, 333.0)
pub const lower_right = (250.0, 333.0)
pub const middle = (0.0, -133.0)

// This is outside every net.
pub const sky = (480.0, -480.0)

pub const short_phone = (360, 640)
pub const tall_phone = (390, 844)

// This is under the sum of a gap that isn't crossed out.
pub const usual_note =
  "Solid rings mark the gap's three sides. The dashed ring is the other circle that they all touch."

pub fn choose_level(tab: BrowserTab, level: Level) {
  tab.click("Your sky")
  tab.click(css("dialog [aria-label^='{level.title},']"))
}

pub fn open_page(has_touch: Bool = false, browser: Str = "tab") -> BrowserTab {
  tab = open_blank_tab(browser: browser)
  if has_touch { tab.add_touch_screen() }
  tab.visit("/")
  tab
}

// Without sound, a test can run in the simulated browser, which is much quicker.
pub fn open_muted(
  level: Level,
  size: (Int, Int)? = none,
  has_touch: Bool = false,
  browser: Str = "tab",
) -> BrowserTab {
  tab = open_page(has_touch: has_touch, browser: browser)
  if size is some((width, height)) { tab.resize(width, height) }
  tab.click("Turn sound off")
  choose_level(tab, level)
  tab
}

pub fn open_phone(level: Level, size: (Int, Int)) -> BrowserTab {
  open_muted(level, size: size, has_touch: true)
}

pub fn open_pencil(level: Level) -> BrowserTab {
  tab = open_muted(level)
  tab.click("Pencil")
  tab
}

// Each step doubles the net's size.
pub fn zoom_in(tab: BrowserTab, steps: Int) {
  for _ in 0..steps { tab.click("Zoom in") }
  wait(1s)
}

pub fn slot(number: Int) -> Text {
  css("#hand [aria-label='Balloon {number}'], #hand [aria-label^='Balloon {number},']")
}

pub fn hover_at(tab: BrowserTab, point: (F64, F64)) { tab.point_at(css("#net"), point.0, point.1) }

pub fn click_at(tab: BrowserTab, point: (F64, F64)) {
  hover_at(tab, point)
  tab.pointer_down()
  tab.pointer_up()
}

pub fn double_click_at(tab: BrowserTab, point: (F64, F64)) {
  hover_at(tab, point)
  tab.double_click(css("#net"))
}

pub fn tap_at(tab: BrowserTab, point: (F64, F64)) {
  tab.finger_down(css("#net"), point.0, point.1)
  tab.finger_up()
}

// Presses a balloon in the hand, and stays down.
pub fn grab(tab: BrowserTab, number: Int, is_finger: Bool = false) {
  if is_finger { return tab.finger_down(slot(number), 25.0, 25.0) }
  tab.hover(slot(number))
  tab.pointer_down()
}

// Brings a balloon over a point of the net. A finger carries it 56 pixels above itself.
pub fn drag_over(tab: BrowserTab, number: Int, point: (F64, F64), is_finger: Bool = false) {
  grab(tab, number, is_finger: is_finger)
  if not is_finger { return hover_at(tab, point) }
  clearance = 56.0 * 1000.0 / tab.bounding_box(css("#net .air")).width
  tab.finger_move(css("#net"), point.0, point.1 + clearance)
}

pub fn place(tab: BrowserTab, number: Int, point: (F64, F64)) {
  tab.click(slot(number))
  click_at(tab, point)
}

pub fn fill_first_net(tab: BrowserTab) {
  place(tab, 3, lower_half)
  for point in [upper_left, upper_right, lower_left, lower_right] { place(tab, 6, point) }
}

// Uses the keyboard, which needs no layout.
pub fn place_between(tab: BrowserTab, number: Int, sides: Str) {
  tab.press_in(slot(number), "enter")
  tab.press_in(gap_between(sides), "enter")
}

// Each move is a number and its gap's sides.
pub fn place_each(tab: BrowserTab, moves: [(Int, Str)]) {
  for (number, sides) in moves { place_between(tab, number, sides) }
}

// A test names a gap by its sides, as in "the net, 21 and 29". `more` is added to its selector.
pub fn gap_between(sides: Str, more: Str = "") -> Text {
  css(".gap[aria-label^='Gap between {sides},']{more}")
}

// This is for a test that has a Gap, and it tells apart two that have the same sides.
pub fn gap_button(rim: Circle, gap: Gap) -> Text {
  css("[aria-label^='Gap {whereabouts(rim, gap)}']")
}

pub fn placed_balloon(number: Int) -> Text { css("#net [aria-label^='Balloon {number} between']") }

pub fn sketch_between(sides: Str) -> Text {
  css("[aria-label^='Sketch '][aria-label*=' between {sides},']")
}

pub fn sketched(tab: BrowserTab) -> Text { tab.texts(css("#net .sketch text")).join(" ") }

pub fn is_pencil_on(tab: BrowserTab) -> Bool { tab.attribute("Pencil", "aria-pressed") == "true" }

pub fn center_of_balloon(level: Level, balloon: Circle) -> (F64, F64) {
  center = disc_of(level.net().rim, balloon).center
  (center.x, center.y)
}

pub fn center_of(level: Level, gap: Gap) -> (F64, F64) { center_of_balloon(level, gap.balloon()) }

// The center of the first gap that the number fits, of a level's four and those that they open.
pub fn home_of(level: Level, number: Int) -> (F64, F64) {
  first_gaps = level.net().first_gaps
  gaps = first_gaps + first_gaps.flat_map(gap => gap.openings())
  center_of(level, gaps.first_where(gap => gap.number() == number) else panic("no such gap"))
}

pub fn try_in(tab: BrowserTab, number: Int, rim: Circle, gap: Gap) {
  tab.press_in(slot(number), "enter")
  tab.press_in(gap_button(rim, gap), "enter")
}

// Puts the number that fits into each gap, as a sketch if the pencil is on.
pub fn fill_each(tab: BrowserTab, rim: Circle, gaps: [Gap]) {
  for gap in gaps { try_in(tab, gap.number(), rim, gap) }
}

// Makes the first moves of the solution to a level's first hand. Returns the game that they leave.
pub fn play_moves(tab: BrowserTab, level: Level, count: Int) -> ignorable Game {
  var game = level.game(0)
  moves = game.solution.filled[..count].list()
  fill_each(tab, game.net.rim, moves)
  for gap in moves { _ = game.drop(gap.number(), gap) }

  game
}

pub fn play_solution(tab: BrowserTab, level: Level) { play_moves(tab, level, level.size) }

pub fn placed(tab: BrowserTab) -> Text { tab.texts(css("#net .placed text")).join(" ") }

pub fn text_of(tab: BrowserTab, selector: Str) -> Text { tab.texts(css(selector)).join(" | ") }

// The sum that the notebook shows, on one line.
pub fn working(tab: BrowserTab) -> Text { tab.texts(css(".working p")).join(" ") }
