// Multiplies out the distance from a meeting point, to get the formula that the code uses.
part of geometry

// From (x, y), apart × distance² == middle ± skew × √crossing.
pub spec fn Circles.middle(self, x: Int, y: Int) -> Int {
  @apart() * (square(@a.x - x) + square(@a.y - y) + square(@a.radius))
    + @along() * ((@a.x - x) * (@b.x - @a.x) + (@a.y - y) * (@b.y - @a.y))
}

pub spec fn Circles.skew(self, x: Int, y: Int) -> Int {
  (@a.y - y) * (@b.x - @a.x) - (@a.x - x) * (@b.y - @a.y)
}

pub proof fn expand_crossing(circles: Circles) {
  claim circles.crossing()
    == 4 * circles.apart() * square(circles.a.radius) - square(circles.along())
}

proof fn expand_distance(circles: Circles, side: Side, x: Int, y: Int) {
  claim circles.squared_distance(side, x, y).whole == 4 * circles.apart() * circles.middle(x, y)
  claim circles.squared_distance(side, x, y).roots
    == 4 * circles.apart() * (side.turn * circles.skew(x, y))

  expand_crossing(circles)
  point = circles.meeting(side)
  multiply_both_sides(
    square(point.x.roots) + square(point.y.roots),
    circles.apart(),
    circles.crossing(),
  )
  prove point.x.whole - circles.scale() * x
    == 2 * circles.apart() * (circles.a.x - x) + circles.along() * (circles.b.x - circles.a.x)
  prove point.y.whole - circles.scale() * y
    == 2 * circles.apart() * (circles.a.y - y) + circles.along() * (circles.b.y - circles.a.y)
  expand_whole(
    circles.a.x - x,
    circles.a.y - y,
    circles.b.x - circles.a.x,
    circles.b.y - circles.a.y,
    circles.apart(),
    circles.along(),
    circles.crossing(),
    square(circles.a.radius),
  )
}

proof fn expand_whole(
  ux: Int,
  uy: Int,
  dx: Int,
  dy: Int,
  apart: Int,
  along: Int,
  crossing: Int,
  ra2: Int,
) {
  require apart == square(dx) + square(dy), crossing == 4 * apart * ra2 - square(along)
  claim square(2 * apart * ux + along * dx) + square(2 * apart * uy + along * dy) + apart * crossing
    == 4 * apart * (apart * (square(ux) + square(uy) + ra2) + along * (ux * dx + uy * dy))
}

// `is_within`, with the common factor taken out.
pub proof fn simplify_within(circles: Circles, side: Side, limit: Int) {
  require circles.apart() > 0
  claim circles.is_within(side, limit)
    == Surd { whole: circles.middle(0, 0), roots: side.turn * circles.skew(0, 0) }.is_at_most(
      circles.crossing(),
      circles.apart() * square(limit),
    )

  expand_distance(circles, side, 0, 0)
  cancel_factor(
    4 * circles.apart(),
    circles.middle(0, 0),
    side.turn * circles.skew(0, 0),
    circles.crossing(),
    circles.apart() * square(limit),
  )
}

proof fn cancel_factor(factor: Int, whole: Int, roots: Int, radicand: Int, limit: Int) {
  require factor > 0
  claim Surd { whole: factor * whole, roots: factor * roots }.is_at_most(radicand, factor * limit)
    == Surd { whole, roots }.is_at_most(radicand, limit)

  scaling_keeps_order(square(roots) * radicand, square(limit - whole), square(factor))
}
