// Finds how far a stone that covers the pin is from it, given readings from two fixed points.
//
// The arithmetic is in whole numbers of any size, so rounding never decides whether a position
// exists or covers the pin.
import big { Integer }
import ./lengths { Coordinate, Distance, Length, as_distance, distance_units_per_length_unit }

// The pin is at (0, 0).
pub data Point { x: Coordinate, y: Coordinate }
pub data FixedPoints { a: Point, b: Point } where a.x != b.x or a.y != b.y

// From each fixed point to the stone's nearest edge.
pub data Readings { a: Length, b: Length }

// The places where the stone's center could be, as distances from the pin. They are rounded up to a
// Distance's last place, so that each is within the radius exactly when the true distance is.
type Positions = nowhere | one(Distance) | two(Distance, Distance)

pub type Unresolved = no_position | none_covers(nearest: Distance) | both_cover(Distance, Distance)

pub fn triangulate(points: FixedPoints, radius: Length, readings: Readings) -> Distance {
  claim if succeeds { result <= as_distance(radius) }

  choose(possible_positions(points, radius, readings), as_distance(radius))
}

spec fn covering(positions: Positions, radius: Distance) -> [Distance] {
  match positions {
    :nowhere => []
    :one(only) => [only].filter(distance => distance <= radius)
    :two(first, second) => [first, second].filter(distance => distance <= radius)
  }
}

fn choose(positions: Positions, radius: Distance) -> Distance {
  claim succeeds == (covering(positions, radius).size == 1)
  claim if succeeds { covering(positions, radius) == [result] }

  match positions {
    :nowhere => fail Unresolved.no_position
    :one(only) => if only <= radius { only } else { fail Unresolved.none_covers(only) }
    :two(first, second) => match (first <= radius, second <= radius) {
      (true, false) => first
      (false, true) => second
      (true, true) => fail Unresolved.both_cover(first, second)
      (false, false) => fail Unresolved.none_covers(min(first, second))
    }
  }
}

// The center C is where two circles meet, of radius ra around A and rb around B. With D = B - A,
//
//   along = ra² - rb² + |D|²            is 2|D| times how far C is along the line from A to B,
//   across² = 4 |D|² ra² - along²       is the square of 2|D| times how far C is off that line,
//   |D|² |C|² = |D|² (|A|² + ra²) + along (A·D) ± across (A×D).
fn possible_positions(points: FixedPoints, radius: Length, readings: Readings) -> Positions {
  a = Vector { x: exact(points.a.x), y: exact(points.a.y) }
  d = Vector { x: exact(points.b.x).sub(a.x), y: exact(points.b.y).sub(a.y) }
  ra_squared = exact(readings.a).add(exact(radius)).pow(2)
  rb_squared = exact(readings.b).add(exact(radius)).pow(2)
  d_squared = d.dot(d)

  along = ra_squared.sub(rb_squared).add(d_squared)
  across_squared = d_squared.mul(ra_squared).mul_int(4).sub(along.pow(2))
  if across_squared.negative { return :nowhere }

  middle = d_squared.mul(a.dot(a).add(ra_squared)).add(along.mul(a.dot(d)))
  if across_squared.is_zero() { return :one(distance_up(middle, d_squared)) }

  // Each root is rounded so that the sum is rounded up.
  spread_squared = across_squared.mul(a.cross(d).pow(2))
  :two(
    distance_up(middle.sub(root_down(spread_squared)), d_squared),
    distance_up(middle.add(root_up(spread_squared)), d_squared),
  )
}

// Counts in a Distance's last place.
fn exact(coordinate: Coordinate) -> Integer {
  Integer.from_int(coordinate.units * distance_units_per_length_unit)
}

type Vector { x: Integer, y: Integer }

fn Vector.dot(self, other: Vector) -> Integer { @x.mul(other.x).add(@y.mul(other.y)) }
fn Vector.cross(self, other: Vector) -> Integer { @x.mul(other.y).sub(@y.mul(other.x)) }

// Returns √(numerator / denominator), rounded up.
fn distance_up(numerator: Integer, denominator: Integer) -> Distance {
  square = numerator.div_rounded(denominator, :ceiling) else panic("the fixed points differ")
  Distance.units(root_up(square).to_int() else panic("a center is within reach of a fixed point"))
}

fn root_down(square: Integer) -> Integer {
  require not square.negative

  square.magnitude.sqrt().to_integer()
}

fn root_up(square: Integer) -> Integer {
  root = root_down(square)
  if root.mul(root) == square { root } else { root.add_int(1) }
}
