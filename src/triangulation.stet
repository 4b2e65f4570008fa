// Finds how far a stone that covers the pin is from it, given readings from two fixed points.
//
// The arithmetic is in whole numbers of any size, so rounding never decides whether a position
// exists or covers the pin.
part proofs/triangulation

import big { Integer }
import ./geometry { Circle, Circles, Side, Surd, square }
import ./lengths {
  Coordinate, Distance, Length, as_distance, distance_units_per_length_unit, distance_units,
}

// The pin is at (0, 0).
pub data Point { x: Coordinate, y: Coordinate }
pub data FixedPoints { a: Point, b: Point } where a.x != b.x or a.y != b.y

// No stone that covers the pin has this point under it, though its edge may touch it. The stone's
// center is at (x / scale, y / scale), so it can be as near as you like to any point at all.
pub spec fn Point.is_never_covered(self, radius: Length) -> Bool {
  every x: Int, y: Int, scale: Int {
    reach = square(scale * radius.units)
    if scale > 0 and square(x) + square(y) <= reach {
      square(scale * @x.units - x) + square(scale * @y.units - y) >= reach
    }
  }
}

// Whether it's less than two radii from the pin.
pub fn Point.is_too_near(self, radius: Length) -> Bool {
  claim result == (square(@x.units) + square(@y.units) < square(2 * radius.units))
  claim if not result { @is_never_covered(radius) }

  (x, y, least) = (i128(@x.units), i128(@y.units), 2 * i128(radius.units))
  x * x + y * y < least * least
}

// From each fixed point to the stone's nearest edge.
pub data Readings { a: Length, b: Length }

// The positions where the stone's center could be, as distances from the pin. They are rounded up
// to a Distance's last decimal, so that each is within the radius exactly when the true distance
// is.
type Positions = nowhere | one(Distance) | two(Distance, Distance)

pub type Unresolved = no_position | none_covers(nearest: Distance) | both_cover(Distance, Distance)

// The stone's center is one reading plus the radius from each fixed point. Claims count lengths in
// a Distance's last decimal.
pub spec fn circles_for(points: FixedPoints, radius: Length, readings: Readings) -> Circles {
  Circles {
    a: circle_around(points.a, readings.a, radius),
    b: circle_around(points.b, readings.b, radius),
  }
}

spec fn circle_around(point: Point, reading: Length, radius: Length) -> Circle {
  Circle {
    x: distance_units(point.x),
    y: distance_units(point.y),
    radius: distance_units(reading) + distance_units(radius),
  }
}

// The positions where the center could be, from which the stone would cover the pin.
pub spec fn covering_sides(points: FixedPoints, radius: Length, readings: Readings) -> [Side] {
  circles = circles_for(points, radius, readings)
  circles.sides().filter(side => circles.is_within(side, distance_units(radius)))
}

// It's the smallest Distance that the meeting point is within: its true distance, rounded up.
pub spec fn is_distance_of(distance: Distance, circles: Circles, side: Side) -> Bool {
  every limit: Distance { (distance <= limit) == circles.is_within(side, limit.units) }
}

// Just one position covers the pin, and this is its distance.
pub spec fn is_triangulated(
  distance: Distance,
  points: FixedPoints,
  radius: Length,
  readings: Readings,
) -> Bool {
  sides = covering_sides(points, radius, readings)
  sides.size == 1 and is_distance_of(distance, circles_for(points, radius, readings), sides[0])
}

pub fn triangulate(points: FixedPoints, radius: Length, readings: Readings) -> Distance {
  claim succeeds == (covering_sides(points, radius, readings).size == 1)
  claim if succeeds { is_triangulated(result, points, radius, readings) }
  claim if succeeds { result <= as_distance(radius) }

  choose(possible_positions(points, radius, readings), as_distance(radius))
}

spec fn covering(positions: Positions, radius: Distance) -> [Distance] {
  match positions {
    :nowhere => []
    :one(only) => [only].filter(distance => distance <= radius)
    :two(first, second) => [first, second].filter(distance => distance <= radius)
  }
}

fn choose(positions: Positions, radius: Distance) -> Distance {
  claim succeeds == (covering(positions, radius).size == 1)
  claim if succeeds { covering(positions, radius) == [result] }

  match positions {
    :nowhere => fail Unresolved.no_position
    :one(only) => if only <= radius { only } else { fail Unresolved.none_covers(only) }
    :two(first, second) => match (first <= radius, second <= radius) {
      (true, false) => first
      (false, true) => second
      (true, true) => fail Unresolved.both_cover(first, second)
      (false, false) => fail Unresolved.none_covers(min(first, second))
    }
  }
}

// The center C is where two circles meet, of radius ra around A and rb around B. With D = B - A,
//
//   along = ra² - rb² + |D|²            is 2|D| times how far C is along the line from A to B,
//   across² = 4 |D|² ra² - along²       is the square of 2|D| times how far C is off that line,
//   |D|² |C|² = |D|² (|A|² + ra²) + along (A·D) ± across (A×D).
fn possible_positions(points: FixedPoints, radius: Length, readings: Readings) -> Positions {
  spec circles = circles_for(points, radius, readings)
  claim match result {
    :nowhere => circles.crossing() < 0
    :one(only) => circles.crossing() == 0 and is_distance_of(only, circles, :left)
    :two(nearer, farther) => circles.crossing() > 0
      and is_distance_of(nearer, circles, nearer_side(circles))
      and is_distance_of(farther, circles, farther_side(circles))
  }

  a = Vector { x: exact(points.a.x), y: exact(points.a.y) }
  d = Vector { x: exact(points.b.x).sub(a.x), y: exact(points.b.y).sub(a.y) }
  ra_squared = exact(readings.a).add(exact(radius)).pow(2)
  rb_squared = exact(readings.b).add(exact(radius)).pow(2)
  d_squared = d.dot(d)

  along = ra_squared.sub(rb_squared).add(d_squared)
  across_squared = d_squared.mul(ra_squared).mul_int(4).sub(along.pow(2))
  prove d_squared.value() == circles.apart()
  prove circles.apart() > 0
  prove ra_squared.value() == square(circles.a.radius)
  prove rb_squared.value() == square(circles.b.radius)
  prove along.value() == circles.along()
  prove across_squared.value() == circles.crossing() by { geometry.expand_crossing(circles) }
  proof negative_by_value(across_squared)
  if across_squared.negative { return :nowhere }

  middle = d_squared.mul(a.dot(a).add(ra_squared)).add(along.mul(a.dot(d)))
  prove middle.value() == circles.middle(0, 0) by {
    middle_from_parts(
      circles,
      a,
      d,
      d_squared.value(),
      ra_squared.value(),
      along.value(),
      middle.value(),
    )
  }

  if across_squared.is_zero() {
    only = distance_up(middle, d_squared)
    proof touching_distance(circles, only)
    return :one(only)
  }

  // Each root is rounded so that the sum is rounded up.
  spread_squared = across_squared.mul(a.cross(d).pow(2))
  prove spread_squared.value() == square(circles.skew(0, 0)) * circles.crossing() by {
    spread_from_parts(circles, a, d, across_squared.value(), spread_squared.value())
  }

  low = root_down(spread_squared)
  high = root_up(spread_squared)
  nearer = distance_up(middle.sub(low), d_squared)
  farther = distance_up(middle.add(high), d_squared)
  proof nearer_distance(circles, low.value(), nearer)
  proof farther_distance(circles, high.value(), farther)
  :two(nearer, farther)
}

// Counts in a Distance's last decimal.
fn exact(coordinate: Coordinate) -> Integer {
  Integer.from_i128(i128(coordinate.units) * distance_units_per_length_unit)
}

type Vector { x: Integer, y: Integer }

fn Vector.dot(self, other: Vector) -> Integer { @x.mul(other.x).add(@y.mul(other.y)) }
fn Vector.cross(self, other: Vector) -> Integer { @x.mul(other.y).sub(@y.mul(other.x)) }

// Returns √(numerator / denominator), rounded up.
fn distance_up(numerator: Integer, denominator: Integer) -> Distance {
  claim if denominator.value() > 0 {
    is_root_of_ratio(result, numerator.value(), denominator.value())
  }

  ratio = numerator.div_rounded(denominator, :ceiling) else panic("the fixed points differ")
  units = root_up(ratio).to_i128() else panic("a center is within reach of a fixed point")
  distance = Distance { units }
  proof rounding_twice_is_exact(distance, ratio.value(), numerator.value(), denominator.value())
  distance
}

fn root_down(number: Integer) -> Integer {
  require not number.negative
  claim is_root_down(result.value(), number.value())

  // The library's square root isn't proved, so its answer is checked.
  root = number.magnitude.sqrt().to_integer()
  rest = number.sub(root.mul(root))
  if rest.negative or rest.compare(root.mul_int(2)) > 0 { panic("the square root is rounded down") }
  root
}

fn root_up(number: Integer) -> Integer {
  claim is_root_up(result.value(), number.value())

  root = root_down(number)
  if root.mul(root).compare(number) == 0 { root } else { root.add_int(1) }
}
