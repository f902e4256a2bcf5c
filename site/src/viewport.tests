import test_tabs { BoundingBox, css, wait }
import ./helpers { grab, open_muted, text_of, zoom_in }

with test_tabs

test "only a zoomed net is framed, and the rope has room in the window, clear of the panels" {
  set_time_limit(120s)
  (width, height, rope) = each((1366, 768, 5.0), (1024, 700, 5.0), (844, 390, 3.0))
  tab = open_muted(:first_light)
  tab.resize(width, height)
  frame = tab.bounding_box("View of the net")
  expect tab.count(css(".viewport.zoomed")) == 0
  zoom_in(tab, 1)
  expect tab.bounding_box(css(".viewport.zoomed .zoomable-frame")) == frame

  roped = BoundingBox {
    x: frame.x - rope,
    y: frame.y - rope,
    width: frame.width + 2.0 * rope,
    height: frame.height + 2.0 * rope,
  }

  expect roped.x > 0.0 and roped.y > 0.0 and roped.y + roped.height < F64(height)
  expect not tab.bounding_boxes(css(".panel")).any(panel => panel.overlaps(roped))
  tab.click("Show all")
  wait(1s)
  expect tab.count(css(".viewport.zoomed")) == 0
}

test "a dragged balloon lands just inside the rope, but not on it or behind a zoom button" {
  set_time_limit(120s)
  tab = open_muted(:first_light)
  tab.resize(1366, 768)
  zoom_in(tab, 1)
  (frame, button) = (tab.bounding_box("View of the net"), tab.bounding_box("Zoom in"))
  spots = [(frame.x - 2.0, false), (button.x + button.width / 2.0, false), (frame.x + 2.0, true)]
  for (x, lands) in spots {
    grab(tab, 3)
    tab.point_at(css("main"), x, button.y + button.height / 2.0)
    tab.pointer_up()
    expect text_of(tab, "#news").starts_with("3 fits") == lands
  }
}
