// The gaps between balloons, and the rule that says which balloon fits one.
import ./circle { Circle, Place, all_in_contact, are_tangent, contact_is_tangency, is_across }

// Descartes's relation, which the numbers of any four touching circles satisfy.
pub spec fn descartes(a: Int, b: Int, c: Int, d: Int) -> Bool {
  (a + b + c + d) * (a + b + c + d) == 2 * (a * a + b * b + c * c + d * d)
}

// The space that three touching circles enclose. `far` is the circle that touches the same three
// from their other side.
pub type Gap {
  pub readonly a: Circle,
  pub readonly b: Circle,
  pub readonly c: Circle,
  pub readonly far: Circle,
}
  claim all_in_contact(@a, @b, @c, @far)
  claim descartes(@a.number, @b.number, @c.number, @far.number)
  // The sides go from the largest to the smallest, and only `a` can be the net.
  claim -@b.number < @a.number <= @b.number <= @c.number and @a.number != 0
  // The gap is the tighter of the two spaces that its sides leave.
  claim @far.number <= @a.number + @b.number + @c.number

pub spec fn is_between(gap: Gap, a: Circle, b: Circle, c: Circle, far: Circle) -> Bool {
  gap.a == a and gap.b == b and gap.c == c and gap.far == far
}

// Returns none unless the circles do make such a gap.
pub fn Gap.between(a: Circle, b: Circle, c: Circle, far: Circle) -> Gap? {
  if not (a.touches(b) and a.touches(c) and b.touches(c)) { return none }
  if not (a.touches(far) and b.touches(far) and c.touches(far)) { return none }
  (p, q, r, s) = (a.number, b.number, c.number, far.number)
  if (p + q + r + s) * (p + q + r + s) != 2 * (p * p + q * q + r * r + s * s) { return none }
  if not (-q < p <= q <= r and p != 0 and s <= p + q + r) { return none }
  Gap { a, b, c, far }
}

// The number of the balloon that fits. Descartes's relation is a quadratic in its fourth number.
// One root is `far`, and the two add up to twice the sides, so no square root is needed.
pub fn Gap.number(self) -> Int {
  claim result > @c.number > 0

  2 * (@a.number + @b.number + @c.number) - @far.number
}

pub spec fn fills(balloon: Circle, gap: Gap) -> Bool {
  is_across(balloon, gap.far, gap.a, gap.b, gap.c)
}

pub spec fn is_place_of(place: Place, gap: Gap) -> Bool {
  any balloon: Circle { fills(balloon, gap) and balloon.place() == place }
}

// The balloon that fits.
pub fn Gap.balloon(self) -> Circle {
  claim result.number == @number() and fills(result, self)
  claim are_tangent(@a, result) and are_tangent(@b, result) and are_tangent(@c, result)

  balloon = @far.across(@a, @b, @c)

  // `across` promises contact in its linear form, and these turn that into distances.
  proof contact_is_tangency(@a, balloon)
  proof contact_is_tangency(@b, balloon)
  proof contact_is_tangency(@c, balloon)
  balloon
}

// The three smaller gaps that are left around the balloon that fits.
pub fn Gap.openings(self) -> List<Gap> {
  claim every gap: Gap { result.has(gap) == is_opening(self, gap) }
  claim result.size == 3 and result.all_distinct(gap => gap)

  // Each has the new balloon as a side, and only takes a smaller one.
  claim every opening in result { opening.c == @balloon() and opening.number() > @number() }

  balloon = @balloon()
  [
    Gap { a: @a, b: @b, c: balloon, far: @c },
    Gap { a: @a, b: @c, c: balloon, far: @b },
    Gap { a: @b, b: @c, c: balloon, far: @a },
  ]
}

// `gap` lies between two of the parent's sides and the balloon that fits the parent.
pub spec fn is_opening(parent: Gap, gap: Gap) -> Bool {
  (a, b, c) = (parent.a, parent.b, parent.c)
  around = (gap.a, gap.b, gap.far)
  (around == (a, b, c) or around == (a, c, b) or around == (b, c, a)) and fills(gap.c, parent)
}

pub fn Gap.opens(self, gap: Gap) -> Bool {
  claim result == is_opening(self, gap)

  around = (gap.a, gap.b, gap.far)
  (around == (@a, @b, @c) or around == (@a, @c, @b) or around == (@b, @c, @a))
    and gap.c == @balloon()
}

pub type Verdict = fits | too_big | too_small

pub fn Gap.judge(self, number: Int) -> Verdict {
  // The relation has two roots, on either side of the sum of the sides. The lower one is `far`.
  claim (result == :fits)
    == (descartes(@a.number, @b.number, @c.number, number)
      and number >= @a.number + @b.number + @c.number)

  // A lower number is a larger radius than that of the circle that touches all three sides.
  claim (result == :too_big) == (number < @balloon().number)
  claim (result == :too_small) == (number > @balloon().number)

  if number < @number() { :too_big } else if number > @number() { :too_small } else { :fits }
}
