// Where the pointer is, as the net sees it.
import page
import ./layout { Point, net_radius }

// Converts a position in the window. The net is measured each time, since it can be zoomed.
pub fn in_net(x: F64, y: F64) -> Point? {
  box = try page.rect("#net .air")
  scale = 2.0 * net_radius / box.width
  Point { x: (x - box.x) * scale - net_radius, y: (y - box.y) * scale - net_radius }
}
