import ./lengths { Number }

fn fixed(ax: Coordinate, ay: Coordinate, bx: Coordinate, by: Coordinate) -> FixedPoints {
  FixedPoints { a: Point { x: ax, y: ay }, b: Point { x: bx, y: by } }
}

// A center at (3, 4) is 13 from the first of these points and 15 from the second. Its mirror image
// is at (3, 28).
const whole_points = fixed(-2, 16, 12, 16)

test "the position that covers the pin is chosen, whichever point comes first" {
  expect triangulate(whole_points, 6, Readings { a: 7, b: 9 }) == as_distance(5)
  expect triangulate(fixed(12, 16, -2, 16), 6, Readings { a: 9, b: 7 }) == as_distance(5)
}

test "a stone dead on the pin is at 0" {
  expect triangulate(fixed(0, 61, 61, 0), 14.2, Readings { a: 46.8, b: 46.8 }) == as_distance(0)
}

test "an edge exactly on the pin covers it, and one a millionth short doesn't" {
  expect triangulate(whole_points, 5, Readings { a: 8, b: 10 }) == as_distance(5)
  expect triangulate(whole_points, 4.999999, Readings {
    a: 8.000001,
    b: 10.000001,
  }) fails Unresolved.none_covers(as_distance(5))
}

test "readings that two covering positions fit are reported" {
  // The centers are at (0, 11) and (0, -13).
  points = fixed(-35, -1, 35, -1)
  expect triangulate(points, 13, Readings { a: 24, b: 24 }) fails Unresolved.both_cover(
    as_distance(11),
    as_distance(13),
  )
  expect triangulate(points, 12, Readings { a: 25, b: 25 }) == as_distance(11)
}

test "two covering positions are reported even if they are equally far away" {
  expect triangulate(fixed(-35, 0, 35, 0), 13, Readings {
    a: 24,
    b: 24,
  }) fails Unresolved.both_cover(as_distance(12), as_distance(12))
}

test "circles that only touch give one position" {
  expect triangulate(fixed(-30, 3, 30, 3), 10, Readings { a: 24, b: 16 }) == as_distance(5)
  expect triangulate(fixed(-30, 3, 30, 3), 4, Readings {
    a: 30,
    b: 22,
  }) fails Unresolved.none_covers(as_distance(5))
}

test "circles that are apart, or one inside the other, give no position" {
  expect triangulate(fixed(-30, 3, 30, 3), 10, Readings { a: 23.999999, b: 16 }) fails :no_position
  expect triangulate(whole_points, 6, Readings { a: 1, b: 90 }) fails :no_position
}

test "an irrational distance is rounded up in the thirtieth decimal" {
  // The center is at (1, 1), and √2 is 1.414213562373095048801688724209698…
  expect triangulate(fixed(1, 61, 61, 1), 14.2, Readings { a: 45.8, b: 45.8 }).units
    == 1_414_213_562_373_095_048_801_688_724_210
}

test "a root is rounded either way, beside a perfect square of any size" (n: u64, shift: u8) {
  root = Integer.from_int(Int(n / 2)).add_int(2).shl(shift)
  perfect = root.mul(root)
  expect root_down(perfect) == root and root_up(perfect) == root
  expect root_down(perfect.sub_int(1)) == root.sub_int(1) and root_up(perfect.sub_int(1)) == root
  expect root_down(perfect.add_int(1)) == root and root_up(perfect.add_int(1)) == root.add_int(1)
}

test "any lengths give an answer that doesn't depend on the points' order" (
  points: FixedPoints,
  radius: Length,
  readings: Readings,
) {
  swapped = FixedPoints { a: points.b, b: points.a }
  expect possible_positions(points, radius, readings)
    == possible_positions(swapped, radius, Readings { a: readings.b, b: readings.a })
}

test "the largest lengths fit" {
  points = fixed(1_000_000, 1_000_000, 1_000_000, 999_999)
  expect triangulate(points, 1_000_000, Readings { a: 1_000_000, b: 1_000_000 }) fails :none_covers(
    _
  )
}

table Layout | points: FixedPoints {
  square     | fixed(0, 61, 61, 0)
  turned     | fixed(-61, 0, 0, -61)
  skewed     | fixed(-40.5, 70, 95, 12.25)
}

// Works forward from a known center, so it shares no formula with the code.
test "a stone put anywhere near the pin is found again, or reported if it's off the pin" {
  points = each(Layout.all).points
  for x in -20..=20 by 2 {
    for y in -20..=20 by 2 { measure_and_find(points, F64(x), F64(y)) }
  }
}

fn measure_and_find(points: FixedPoints, x: F64, y: F64) {
  readings = Readings { a: reading(points.a, x, y), b: reading(points.b, x, y) }
  distance = x.hypot(y)
  if distance <= 14.2 {
    expect (F64(triangulate(points, 14.2, readings).units) / 1e30 - distance).abs() < 0.00001
  } else {
    expect triangulate(points, 14.2, readings) fails :none_covers(_)
  }
}

fn reading(point: Point, x: F64, y: F64) -> Length {
  to_edge = (F64(point.x) - x).hypot(F64(point.y) - y) - 14.2
  Number.from_float(to_edge, :half_even) else panic("a reading is small")
}
