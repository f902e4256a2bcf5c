// The pattern carried on into every gap that's left, down to circles too small to see.
import ./circle { Circle }
import ./layout { disc_of, radius_of }
import ./net { Net }

// All the circles of one color, as one SVG path. A full net has too many for an element each.
pub data Thread { key tint: Int, path: Text }

// The circles that would fill the net's open gaps, and are drawn at `least_radius` or more.
pub fn lace_of(net: Net, least_radius: F64) -> List<Circle> {
  var gaps = net.open_gaps(), circles = List<Circle>()
  while gaps.pop() is some(gap) {
    if radius_of(net.rim, gap.number()) < least_radius { continue }
    circles.push(gap.balloon())
    gaps.append(gap.openings())
  }

  circles
}

pub fn threads_of(rim: Circle, circles: [Circle]) -> List<Thread> {
  var paths = Map<Int, Text>()
  for circle in circles {
    paths.get_or_insert(tint_of(circle.number), "").add(path_of(rim, circle))
  }

  paths.map((tint, path) => Thread { tint, path })
}

// style.css has a color for each of these.
pub fn tint_of(number: Int) -> Int { number.floor_mod(12) }

fn path_of(rim: Circle, circle: Circle) -> Text {
  disc = disc_of(rim, circle)
  width = (2.0 * disc.radius).to_fixed(2)
  start = "{(disc.center.x - disc.radius).to_fixed(2)} {disc.center.y.to_fixed(2)}"

  // SVG enlarges a radius that's too small to reach, so each of these arcs is an exact half circle.
  "M{start}a.1 .1 0 0 0 {width} 0a.1 .1 0 0 0 -{width} 0"
}
