// What the official supplies for a tournament, and what follows from it for a stone or a team.
import ./drop_table { DropTable }
import ./lengths { Distance, Length, as_distance, distance_units }
import ./triangulation { FixedPoints, Readings, covering_sides, is_triangulated, triangulate }

pub data Rules {
  radius: Length,
  miss: Length,
  points: FixedPoints,
  drop_table: DropTable,
  stones_per_game: Size? = none,
} where radius < miss

pub type Measurement = to_edge(Length) | triangulated(Readings) | miss

// What a stone with this measurement has to be charged.
pub spec fn Rules.charges(self, measurement: Measurement, distance: Distance) -> Bool {
  match measurement {
    :to_edge(edge) => distance.units == distance_units(edge) + distance_units(@radius)
    :triangulated(readings) => is_triangulated(distance, @points, @radius, readings)
    :miss => distance.units == distance_units(@miss)
  }
}

// Only a triangulated stone can be unresolved, if no position or more than one covers the pin.
pub spec fn Rules.can_resolve(self, measurement: Measurement) -> Bool {
  if measurement is :triangulated(readings) { covering_sides(@points, @radius, readings).size == 1 }
}

// A stone that would be charged more than a miss is off the target, so its reading is a slip.
pub spec fn Rules.is_too_far(self, measurement: Measurement) -> Bool {
  measurement is :to_edge(edge)
    and distance_units(edge) + distance_units(@radius) > distance_units(@miss)
}

pub fn Rules.distance(self, measurement: Measurement) -> Distance {
  claim if succeeds { @charges(measurement, result) }
  claim succeeds == @can_resolve(measurement)

  // A stone that covers the pin is never charged more than one that only touches it.
  claim if succeeds and measurement is :triangulated(_) { result.units <= distance_units(@radius) }

  // A miss is worse than any stone that covers the pin, even with just its edge.
  claim if succeeds and measurement is :triangulated(_) | :to_edge(0) {
    result.units < distance_units(@miss)
  }

  match measurement {
    :to_edge(edge) => Distance { units: as_distance(edge).units + as_distance(@radius).units }
    :triangulated(readings) => triangulate(@points, @radius, readings)
    :miss => as_distance(@miss)
  }
}
