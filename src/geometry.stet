// Where two circles meet, in exact terms for claims to use. None of this is built into the program.
//
// A stone's center is on a circle around each fixed point. Its coordinates are seldom rational, so
// they're written with a square root that's never worked out. The pin is at (0, 0).
part proofs/geometry

pub spec data Circle { x: Int, y: Int, radius: Int }
pub spec data Circles { a: Circle, b: Circle }

// Of the line from a's center to b's.
pub table Side | turn: Int {
  left         | 1
  right        | -1
}

pub spec fn square(n: Int) -> Int { n * n }

// The square of the distance between the circles' centers.
pub spec fn Circles.apart(self) -> Int { square(@b.x - @a.x) + square(@b.y - @a.y) }

// Positive if the circles cross, 0 if they touch, and negative if they're too far apart or one is
// inside the other.
pub spec fn Circles.crossing(self) -> Int {
  (square(@a.radius + @b.radius) - @apart()) * (@apart() - square(@a.radius - @b.radius))
}

// One side for each point that's on both circles.
pub spec fn Circles.sides(self) -> [Side] {
  if @crossing() < 0 { [] } else if @crossing() == 0 { [:left] } else { [:left, :right] }
}

// The number whole + roots × √crossing.
pub spec data Surd { whole: Int, roots: Int }

// Whether whole + roots × √radicand <= limit.
pub spec fn Surd.is_at_most(self, radicand: Int, limit: Int) -> Bool {
  gap = limit - @whole
  if @roots >= 0 {
    gap >= 0 and square(@roots) * radicand <= square(gap)
  } else {
    gap >= 0 or square(@roots) * radicand >= square(gap)
  }
}

// A point whose coordinates have been multiplied by `scale`, to clear their fractions.
pub spec data ScaledPoint { x: Surd, y: Surd }

pub spec fn Circles.scale(self) -> Int { 2 * @apart() }

// How far the meeting points are along the line from a's center to b's, times 2 √apart.
pub spec fn Circles.along(self) -> Int { square(@a.radius) - square(@b.radius) + @apart() }

// `is_on_both_circles` proves that this formula is right.
pub spec fn Circles.meeting(self, side: Side) -> ScaledPoint {
  dx = @b.x - @a.x
  dy = @b.y - @a.y
  ScaledPoint {
    x: Surd { whole: @scale() * @a.x + @along() * dx, roots: -side.turn * dy },
    y: Surd { whole: @scale() * @a.y + @along() * dy, roots: side.turn * dx },
  }
}

// The square of the distance from a meeting point to (x, y), by Pythagoras, and scaled as a
// ScaledPoint is.
pub spec fn Circles.squared_distance(self, side: Side, x: Int, y: Int) -> Surd {
  point = @meeting(side)
  across = point.x.whole - @scale() * x
  up = point.y.whole - @scale() * y
  Surd {
    whole: square(across)
      + square(up)
      + (square(point.x.roots) + square(point.y.roots)) * @crossing(),
    roots: 2 * (across * point.x.roots + up * point.y.roots),
  }
}

// Whether a meeting point is at most `limit` from the pin.
pub spec fn Circles.is_within(self, side: Side, limit: Int) -> Bool {
  @squared_distance(side, 0, 0).is_at_most(@crossing(), square(@scale() * limit))
}

// Each meeting point is exactly a circle's radius from that circle's center.
pub proof fn is_on_both_circles(circles: Circles, side: Side) {
  claim every circle in [circles.a, circles.b] {
    circles.squared_distance(side, circle.x, circle.y)
      == Surd { whole: square(circles.scale() * circle.radius), roots: 0 }
  }

  // From either center, the part with the root vanishes, and what's left is the radius squared.
  expand_distance(circles, side, circles.a.x, circles.a.y)

  // The same goes for the second center.
  expand_distance(circles, side, circles.b.x, circles.b.y)
}
