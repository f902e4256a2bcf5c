import test_tabs { BoundingBox, css, open_tab, wait }
import ./helpers {
  center_of, choose_level, drag_over, grab, open_muted, open_pencil, place, sketched, slot, text_of,
  zoom_in,
}
import ./levels { Level }

with test_tabs

test "a drop finds its gap in a net that's zoomed in" {
  tab = open_tab("/")
  tab.click("Zoom in")
  wait(1s)
  place(tab, 6, (20.0, -140.0))
  expect text_of(tab, "#news").starts_with("6 is too big for the gap between 2, 2 and 3.")
}

// The first net's radius is 1, which would hide a size that left the net out of account.
test "a balloon keeps its true size in a late net, while it's dragged and once it's rejected" {
  tab = open_tab("/")
  choose_level(tab, :cirrus)
  drag_over(tab, 111, center_of(:cirrus, Level.cirrus.net().first_gaps[3]))
  width = tab.bounding_box(css("#net .air")).width * 21.0 / 111.0
  expect tab.bounding_box(css("#carried")).width.is_near(width, 1.0)
  tab.pointer_up()
  wait(3s)
  expect text_of(tab, "#news").starts_with("111 is too big for the gap between 38, 47 and 62.")
  expect tab.bounding_box(css(".misfit .rubber")).width.is_near(width, 1.0)
}

test "a balloon that's let go over the hand isn't dropped in a zoomed net behind it" {
  tab = open_tab("/")
  tab.resize(390, 800)
  zoom_in(tab, 2)
  grab(tab, 6)
  tab.point_at(slot(6), 5.0, 5.0)
  tab.pointer_up()
  expect text_of(tab, "#news").starts_with("Pick a balloon")
}

test "at any zoom, a dragged balloon is only aimed at a part of the net that shows" {
  set_time_limit(120s)
  (width, height) = each((390, 800), (844, 390), (1280, 800))
  tab = open_tab("/")
  tab.resize(width, height)
  frame = tab.bounding_box("View of the net")
  for _ in 0..2 {
    zoom_in(tab, 1)
    grab(tab, 6)
    var aims = 0
    for x in 10..width by width / 6 {
      for y in 10..height by height / 6 {
        tab.point_at(css("main"), F64(x), F64(y))
        if tab.count(css("#net.aiming")) == 0 { continue }
        expect frame.overlaps(BoundingBox { x: F64(x), y: F64(y), width: 1.0, height: 1.0 })
        aims += 1
      }
    }

    expect aims > 0
    tab.press("escape")
    tab.pointer_up()
  }
}

test "a held balloon grows with the net when the wheel is turned" {
  tab = open_tab("/")
  tab.click(slot(6))
  tab.hover(css("#net"))
  tab.scroll_by(css("#net"), 0.0, -300.0)
  wait(1s)
  net_width = tab.bounding_box(css("#net .air")).width
  expect tab.bounding_box(css("#carried")).width.is_near(net_width / 6.0, 1.0)
}

test "a held balloon has its true size after any zoom, while the pointer rests" {
  tab = open_muted(:cirrus)
  tab.click(slot(111))
  tab.hover(css("#net"))
  var widths = List<F64>()
  for key in ["+", "+", "-", "+", "+", "0"] {
    tab.press_in("View of the net", key)
    wait(1s)
    width = tab.bounding_box(css("#net .air")).width * 21.0 / 111.0
    expect tab.bounding_box(css("#carried")).width.is_near(width, 1.0)
    expect widths.last() != width
    widths.push(width)
  }
}

test "a sketch is drawn where its gap's balloon would be, and can be pointed at to its edge" {
  tab = open_pencil(:crossroads)
  (x, y) = center_of(:crossroads, Level.crossroads.net().first_gaps[0])
  place(tab, 128, (x, y))
  (net, outline) = (tab.bounding_box(css("#net .air")), tab.bounding_box(css(".sketch .shade")))
  expect outline.width.is_near(net.width * 12.0 / 44.0, 1.0)
  expect (outline.y + outline.height).is_near(net.y + net.height, 1.0)

  // Its radius is 136.
  tab.point_at(css("#net"), x - 130.0, y)
  expect text_of(tab, ".working p") == "2 × (−12 + 21 + 29) − 32 | = 76 − 32 = ?"
  tab.point_at(css("#net"), x - 142.0, y)
  expect text_of(tab, ".working p") == "2 × (−12 + 21 + 128) − 29 | = 274 − 29 = ?"
}

test "a dragged number doesn't land behind the pencil's buttons" {
  tab = open_pencil(:crossroads)
  zoom_in(tab, 1)
  tools = tab.bounding_box(css("#pencil-case"))
  for (y, numbers) in [(tools.y + 2.0, ""), (tools.y - 2.0, "44")] {
    grab(tab, 44)
    tab.point_at(css("main"), tools.x + 60.0, y)
    tab.pointer_up()
    expect sketched(tab) == numbers
  }
}
