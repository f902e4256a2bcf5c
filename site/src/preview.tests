// When the held balloon is shown in a gap, at its true size.
import test_tabs { BrowserTab, css, open_tab, wait }
import ./helpers {
  click_at, drag_over, gap_between, home_of, open_muted, open_phone, play_solution, slot,
  tall_phone, tap_at, text_of,
}
import ./levels { Level }

with test_tabs

fn tab_to_53(tab: BrowserTab) {
  tab.focus("View of the net")
  for _ in 0..2 { tab.press("tab") }
  expect tab.is_focused(gap_between("the net, 21 and 32"))
}

test "after a tap on a dot, a dragged balloon shows only above the finger" {
  tab = open_phone(:crossroads, tall_phone)
  tap_at(tab, home_of(:crossroads, 53))
  drag_over(tab, 44, home_of(:crossroads, 44), is_finger: true)
  expect text_of(tab, "#carried text, #net .offered text") == "44"
  expect tab.count(css("#carried")) == 1 and tab.is_visible(gap_between("the net, 21 and 32"))
  tab.finger_up()
  expect text_of(tab, "#news") == "44 fits exactly, and opens three new gaps."
}

test "after a click on a cross, a hinted balloon isn't shown in the net until Tab reaches a gap" {
  tab = open_muted(:crossroads)
  tab.resize(1366, 768)
  click_at(tab, home_of(:crossroads, 176))
  tab.hover(css("h1"))
  tab.press("h")
  expect tab.name_of(css(".hinted")).starts_with("Gap between the net, 21 and 29,")
  expect tab.count(css("#net text, #carried text", text: "44")) == 0

  for _ in 0..2 { tab.press("tab") }
  expect tab.is_focused(gap_between("the net, 21 and 32")) and text_of(tab, ".offered") == "44"
  (net, offered) = (tab.bounding_box(css("#net .air")), tab.bounding_box(css(".offered .rubber")))
  expect offered.width.is_near(net.width * 12.0 / 44.0, 1.0)
  expect offered.overlaps(tab.bounding_box(css(".gap:focus")))
}

type Reaching = by_tab | by_tap | by_click
type Holding = hinted | tapped | clicked | dragged_by_finger | dragged_by_mouse

fn hold_44(tab: BrowserTab, way: Holding) {
  match way {
    :hinted => tab.press("h")
    :tapped => tab.tap(slot(44))
    :clicked => tab.click(slot(44))
    :dragged_by_finger => drag_over(tab, 44, home_of(:crossroads, 44), is_finger: true)
    :dragged_by_mouse => drag_over(tab, 44, (0.0, 0.0))
  }

  expect tab.attribute(slot(44), "aria-pressed") == "true"
}

test "a balloon is previewed just when the keyboard is at a gap, and nothing is being dragged" {
  set_time_limit(120s)
  reaching = Reaching.all[each(0..Reaching.all.size)]
  tab = open_phone(:crossroads, tall_phone)
  tab.set_frame_rate(4)
  for holding in Holding.all {
    // Without this pause, the next tap would make a double one with the last, and zoom.
    wait(1s)
    match reaching {
      :by_tab => tab_to_53(tab)
      :by_tap => tap_at(tab, home_of(:crossroads, 53))
      :by_click => click_at(tab, home_of(:crossroads, 53))
    }

    hold_44(tab, holding)
    expect tab.is_visible(css(".offered")) == (reaching == :by_tab and holding == :hinted)
    tab_to_53(tab)
    expect tab.is_visible(css(".offered")) == (holding is :hinted | :tapped | :clicked)

    tab.press("escape")
    if holding == :dragged_by_finger { tab.finger_up() }
    if holding == :dragged_by_mouse { tab.pointer_up() }
  }
}

type Ending = dropped | canceled | escaped | dropped_by_key | net_flown_elsewhere

test "the preview comes back however a drag ends" {
  set_time_limit(120s)
  ending = Ending.all[each(0..Ending.all.size)]
  tab = open_phone(:crossroads, tall_phone)
  drag_over(tab, 44, home_of(:crossroads, 44), is_finger: true)
  match ending {
    :dropped | :canceled => {}
    :escaped => tab.press("escape")
    :dropped_by_key => tab.press_in(gap_between("the net, 21 and 29"), "enter")
    :net_flown_elsewhere => {
      other = open_tab("/")
      play_solution(other, :crossroads)
      other.click("New hand")
    }
  }

  if ending == :canceled { tab.cancel_touch() } else { tab.finger_up() }
  tab.press_in(css("#hand button:last-child"), "enter")
  expect tab.is_visible(css(".offered"))
}

test "the keyboard holds a balloon up to the gap that it's at" {
  tab = open_tab("/")
  tab.press_in(slot(6), "enter")
  expect tab.count(css("#net text", text: "6")) == 1
  tab.press("escape")
  expect tab.count(css("#net text", text: "6")) == 0
}

test "at every gap, the keyboard sees the held balloon at the size that a mouse does" {
  (level, number) = each((Level.first_light, 6), (Level.cirrus, 111))
  tab = open_muted(level)
  tab.click(slot(number))
  tab.hover(css("#net"))
  width = tab.bounding_box(css("#carried")).width
  tab.hover(slot(number))
  tab.focus("View of the net")
  for _ in 0..4 {
    tab.press("tab")
    expect text_of(tab, ".offered") == "{number}"
    offered = tab.bounding_box(css(".offered .rubber"))
    expect offered.width.is_near(width, 1.0)
    expect offered.overlaps(tab.bounding_box(css(".gap:focus")))
  }
}
