// Circles in whole numbers, so that whether two of them touch never depends on rounding.

// A circle's radius is 1 / number, and its center is (x / number, y / number). The net's number is
// negative, since the others touch it from the inside.
//
// `inverse` is the number that the circle would have if the plane were turned inside out around the
// unit circle. Nothing draws it. It's kept because it makes touching a linear condition.
pub type Circle { pub readonly number: Int, pub readonly x: Int, pub readonly y: Int, inverse: Int }
  claim @x * @x + @y * @y - 1 == @number * @inverse

// Returns none unless the circle's `inverse` is a whole number too.
pub fn Circle.at(number: Int, x: Int, y: Int) -> Circle? {
  claim if result is some(circle) { circle.number == number }

  product = x * x + y * y - 1
  if number == 0 or product % number != 0 { return none }
  Circle { number, x, y, inverse: product / number }
}

// A circle's number, x and y, which tell it from every other.
pub type Place = (Int, Int, Int)

pub fn Circle.place(self) -> Place { (@number, @x, @y) }

pub proof fn place_tells_circle(a: Circle, b: Circle) {
  require a.place() == b.place() and a.number != 0
  claim a == b
}

// The distance between the centers is the sum of the radii. Both sides of that are multiplied by
// the two numbers, and squared.
pub spec fn are_tangent(a: Circle, b: Circle) -> Bool {
  across = a.x * b.number - b.x * a.number
  down = a.y * b.number - b.y * a.number
  across * across + down * down == (a.number + b.number) * (a.number + b.number)
}

// The linear form of `are_tangent`, which the proofs work with.
pub spec fn are_in_contact(a: Circle, b: Circle) -> Bool {
  a.number * b.inverse + b.number * a.inverse == 2 * (a.x * b.x + a.y * b.y + 1)
}

pub proof fn contact_is_tangency(a: Circle, b: Circle) {
  require are_in_contact(a, b)
  claim are_tangent(a, b)
}

pub fn Circle.touches(self, other: Circle) -> Bool {
  claim result == are_in_contact(self, other)

  @number * other.inverse + other.number * @inverse == 2 * (@x * other.x + @y * other.y + 1)
}

pub spec fn all_in_contact(a: Circle, b: Circle, c: Circle, d: Circle) -> Bool {
  are_in_contact(a, b)
    and are_in_contact(a, c)
    and are_in_contact(b, c)
    and are_in_contact(a, d)
    and are_in_contact(b, d)
    and are_in_contact(c, d)
}

// `near` is the mirror image of `far` on the other side of `a`, `b` and `c`.
pub spec fn is_across(near: Circle, far: Circle, a: Circle, b: Circle, c: Circle) -> Bool {
  near.number + far.number == 2 * (a.number + b.number + c.number)
    and near.x + far.x == 2 * (a.x + b.x + c.x)
    and near.y + far.y == 2 * (a.y + b.y + c.y)
    and near.inverse + far.inverse == 2 * (a.inverse + b.inverse + c.inverse)
}

// Just two circles touch all of `a`, `b` and `c`. Given one of them, this returns the other.
pub fn Circle.across(self, a: Circle, b: Circle, c: Circle) -> Circle {
  proved require all_in_contact(a, b, c, self)
  claim all_in_contact(a, b, c, result)
  claim is_across(result, self, a, b, c)

  Circle {
    number: 2 * (a.number + b.number + c.number) - @number,
    x: 2 * (a.x + b.x + c.x) - @x,
    y: 2 * (a.y + b.y + c.y) - @y,
    inverse: 2 * (a.inverse + b.inverse + c.inverse) - @inverse,
  }
}

// How far apart two circles are, by a measure that's linear in each of them. It's -2 from a circle
// to itself, 2 if they touch, and more if there's space between them.
pub spec fn separation(a: Circle, b: Circle) -> Int {
  opaque
  a.number * b.inverse + b.number * a.inverse - 2 * (a.x * b.x + a.y * b.y)
}

pub proof fn separation_basics(a: Circle, b: Circle) {
  about separation(a, b)
  claim separation(a, b) == separation(b, a)
  claim (separation(a, b) == 2) == are_in_contact(a, b)
  claim if a == b { separation(a, b) == -2 }
}

pub proof fn separation_is_linear(
  other: Circle,
  near: Circle,
  far: Circle,
  a: Circle,
  b: Circle,
  c: Circle,
) {
  require is_across(near, far, a, b, c)
  claim separation(other, near) + separation(other, far)
    == 2 * (separation(other, a) + separation(other, b) + separation(other, c))
}

// The square of the distance between the centers, less that of the sum of the radii, and scaled as
// in `are_tangent`.
pub spec fn leeway(a: Circle, b: Circle) -> Int {
  opaque
  across = a.x * b.number - b.x * a.number
  down = a.y * b.number - b.y * a.number
  across * across + down * down - (a.number + b.number) * (a.number + b.number)
}

pub proof fn separation_is_distance(a: Circle, b: Circle) {
  require separation(a, b) >= 2 and b.number > 0
  claim if a.number > 0 { leeway(a, b) >= 0 } else { leeway(a, b) <= 0 }

  prove leeway(a, b) == a.number * b.number * (separation(a, b) - 2)
}
