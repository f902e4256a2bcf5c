// Where circles and gaps are drawn, and what's under the pointer. Only this part uses fractions,
// and it never decides whether a balloon fits.
import ./circle { Circle }
import ./gap { Gap }
import ./net { Net }

// Every net is drawn at this radius, around the origin.
pub const net_radius = 500.0

// How far a drop may stray into a balloon, or past the rim, and still count.
const slack = 24.0

pub data Point { x: F64, y: F64 }

// The rim's radius is negative, as its number is.
pub data Disc { center: Point, radius: F64 }

pub fn Point.distance_to(self, other: Point) -> F64 { (@x - other.x).hypot(@y - other.y) }

pub fn Point.is_over_net(self) -> Bool { @x.hypot(@y) <= net_radius + slack }

// How far inside the disc the point is, which is negative if it's outside.
fn Disc.depth_of(self, point: Point) -> F64 { @radius - @center.distance_to(point) }

// A small balloon gives less slack, or none of it would be left to click.
fn Disc.holds_deeply(self, point: Point) -> Bool { @depth_of(point) > min(slack, @radius / 2.0) }

fn Point.in_path(self) -> Text { "{@x.to_fixed(2)} {@y.to_fixed(2)}" }

pub fn radius_of(rim: Circle, number: Int) -> F64 { net_radius * F64(-rim.number) / F64(number) }

pub fn disc_of(rim: Circle, circle: Circle) -> Disc {
  scale = net_radius / F64(circle.number)
  x = F64(rim.x * circle.number - circle.x * rim.number) * scale
  y = F64(rim.y * circle.number - circle.y * rim.number) * scale
  Disc { center: Point { x, y }, radius: radius_of(rim, circle.number) }
}

// Where a gap's dot goes, within the `room` that its balloon would take. It's large enough to see
// on a phone, but keeps clear of a faint sketch's number.
pub fn dot_in(room: Disc, has_number: Bool) -> Disc {
  (offset, share) = if has_number { (0.65, 0.3) } else { (0.0, 0.6) }
  Disc {
    center: Point { x: room.center.x, y: room.center.y + room.radius * offset },
    radius: min(room.radius * share, 13.0),
  }
}

// The open gap that the point is in, or else is just beside.
pub fn gap_at(net: Net, point: Point) -> Gap? {
  if not point.is_over_net() { return none }
  if net.balloons().any(balloon => disc_of(net.rim, balloon).holds_deeply(point)) { return none }

  gaps = net.open_gaps()
  if gaps.first_where(gap => is_within_corners(net.rim, gap, point)) is some(gap) { return gap }

  nearest = try gaps.min_by(gap => distance_to_gap(net.rim, gap, point))
  if distance_to_gap(net.rim, nearest, point) <= slack { nearest } else { none }
}

// The gap whose balloon the point is on. The first three balloons have none.
pub fn filled_gap_at(net: Net, point: Point) -> Gap? {
  net.filled.first_where(gap => disc_of(net.rim, gap.balloon()).depth_of(point) >= 0.0)
}

fn distance_to_gap(rim: Circle, gap: Gap, point: Point) -> F64 {
  disc_of(rim, gap.balloon()).center.distance_to(point)
}

// Whether the point is inside the circle through the gap's three corners, which covers this gap and
// no other. That circle mirrors the gap's balloon onto `far`, so its inside is wherever the balloon
// is the nearer of the two.
fn is_within_corners(rim: Circle, gap: Gap, point: Point) -> Bool {
  disc_of(rim, gap.balloon()).remoteness(point) < disc_of(rim, gap.far).remoteness(point)
}

// The power of the point with respect to the circle, in units of its radius.
fn Disc.remoteness(self, point: Point) -> F64 {
  distance = @center.distance_to(point)
  (distance * distance - @radius * @radius) / @radius
}

fn Disc.contact_with(self, other: Disc) -> Point {
  share = @radius / (@radius + other.radius)
  Point {
    x: @center.x + (other.center.x - @center.x) * share,
    y: @center.y + (other.center.y - @center.y) * share,
  }
}

// The gap's three curved sides, as an SVG path.
pub fn outline_of(rim: Circle, gap: Gap) -> Text {
  (a, b, c) = (disc_of(rim, gap.a), disc_of(rim, gap.b), disc_of(rim, gap.c))
  balloon = disc_of(rim, gap.balloon())
  arcs = [arc(a, c, balloon, b), arc(b, a, balloon, c), arc(c, b, balloon, a)]
  "M{a.contact_with(c).in_path()} {arcs.join(" ")} Z"
}

// Follows `side` from where it touches `from`, past `via`, to where it touches `to`.
fn arc(side: Disc, from: Disc, via: Disc, to: Disc) -> Text {
  (start, middle, end) = (side.contact_with(from), side.contact_with(via), side.contact_with(to))
  turn = (middle.x - start.x) * (end.y - middle.y) - (middle.y - start.y) * (end.x - middle.x)
  radius = side.radius.abs().to_fixed(2)
  "A{radius} {radius} 0 0 {if turn > 0.0 { 1 } else { 0 }} {end.in_path()}"
}
