// Why rounding each square root and quotient to a whole number gives the true distance, rounded up.
part of triangulation

spec fn nearer_side(circles: Circles) -> Side {
  if circles.skew(0, 0) < 0 { :left } else { :right }
}

spec fn farther_side(circles: Circles) -> Side {
  if circles.skew(0, 0) < 0 { :right } else { :left }
}

spec fn is_root_down(root: Int, number: Int) -> Bool {
  root >= 0 and square(root) <= number < square(root + 1)
}

spec fn is_root_up(root: Int, number: Int) -> Bool {
  root >= 0 and 0 <= number <= square(root) and (root == 0 or square(root - 1) < number)
}

// It's √(numerator / denominator), rounded up.
spec fn is_root_of_ratio(distance: Distance, numerator: Int, denominator: Int) -> Bool {
  every limit: Distance {
    (distance <= limit) == (numerator <= denominator * square(limit.units))
  }
}

proof fn negative_by_value(number: Integer) {
  claim number.negative == (number.value() < 0)

  number.magnitude.equals_by_value(big.Nat { limbs: [] })
}

// `a` is the first fixed point, and `d` goes from there to the second.
spec fn are_vectors_of(circles: Circles, a: Vector, d: Vector) -> Bool {
  a.x.value() == circles.a.x
    and a.y.value() == circles.a.y
    and d.x.value() == circles.b.x - circles.a.x
    and d.y.value() == circles.b.y - circles.a.y
}

spec fn dot_of(u: Vector, v: Vector) -> Int {
  u.x.value() * v.x.value() + u.y.value() * v.y.value()
}

spec fn cross_of(u: Vector, v: Vector) -> Int {
  u.x.value() * v.y.value() - u.y.value() * v.x.value()
}

proof fn middle_from_parts(
  circles: Circles,
  a: Vector,
  d: Vector,
  apart: Int,
  ra_squared: Int,
  along: Int,
  middle: Int,
) {
  require are_vectors_of(circles, a, d), apart == circles.apart(), along == circles.along()
  require ra_squared == square(circles.a.radius)
  require middle == apart * (dot_of(a, a) + ra_squared) + along * dot_of(a, d)
  claim middle == circles.middle(0, 0)
}

proof fn spread_from_parts(circles: Circles, a: Vector, d: Vector, crossing: Int, spread: Int) {
  require are_vectors_of(circles, a, d), crossing == circles.crossing()
  require spread == crossing * square(cross_of(a, d))
  claim spread == square(circles.skew(0, 0)) * circles.crossing()
}

proof fn rounding_twice_is_exact(distance: Distance, ratio: Int, numerator: Int, denominator: Int) {
  require is_root_up(distance.units, ratio)
  claim if 0 <= ratio * denominator - numerator < denominator {
    is_root_of_ratio(distance, numerator, denominator)
  }
}

proof fn touching_distance(circles: Circles, distance: Distance) {
  require circles.apart() > 0, circles.crossing() == 0
  require is_root_of_ratio(distance, circles.middle(0, 0), circles.apart())
  claim is_distance_of(distance, circles, :left)

  prove every limit: Distance { (distance <= limit) == circles.is_within(:left, limit.units) } by {
    geometry.simplify_within(circles, :left, limit.units)
  }
}

proof fn nearer_distance(circles: Circles, root: Int, distance: Distance) {
  require circles.apart() > 0, is_root_down(root, square(circles.skew(0, 0)) * circles.crossing())
  require is_root_of_ratio(distance, circles.middle(0, 0) - root, circles.apart())
  claim is_distance_of(distance, circles, nearer_side(circles))

  side = nearer_side(circles)
  prove every limit: Distance { (distance <= limit) == circles.is_within(side, limit.units) } by {
    geometry.simplify_within(circles, side, limit.units)
    less_a_root(
      circles.middle(0, 0),
      side.turn * circles.skew(0, 0),
      circles.crossing(),
      root,
      circles.apart() * square(limit.units),
    )
  }
}

proof fn farther_distance(circles: Circles, root: Int, distance: Distance) {
  require circles.apart() > 0, is_root_up(root, square(circles.skew(0, 0)) * circles.crossing())
  require is_root_of_ratio(distance, circles.middle(0, 0) + root, circles.apart())
  claim is_distance_of(distance, circles, farther_side(circles))

  side = farther_side(circles)
  prove every limit: Distance { (distance <= limit) == circles.is_within(side, limit.units) } by {
    geometry.simplify_within(circles, side, limit.units)
    plus_a_root(
      circles.middle(0, 0),
      side.turn * circles.skew(0, 0),
      circles.crossing(),
      root,
      circles.apart() * square(limit.units),
    )
  }
}

proof fn less_a_root(whole: Int, roots: Int, radicand: Int, root: Int, limit: Int) {
  require roots <= 0, is_root_down(root, square(roots) * radicand)
  claim Surd { whole, roots }.is_at_most(radicand, limit) == (whole - root <= limit)
}

proof fn plus_a_root(whole: Int, roots: Int, radicand: Int, root: Int, limit: Int) {
  require roots >= 0, is_root_up(root, square(roots) * radicand)
  claim Surd { whole, roots }.is_at_most(radicand, limit) == (whole + root <= limit)
}
