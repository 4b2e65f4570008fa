// What the official supplies for a tournament, and what follows from it for a stone or a team.
import ./drop_table { DropTable }
import ./lengths { Distance, Length, as_distance }
import ./triangulation { FixedPoints, Readings, triangulate }

pub data Rules { radius: Length, miss: Length, points: FixedPoints, drop_table: DropTable }

pub type Measurement = to_edge(Length) | triangulated(Readings) | miss

pub fn Rules.distance(self, measurement: Measurement) -> Distance {
  claim match measurement {
    :to_edge(edge) => succeeds and result.units == (edge.units + @radius.units) * 1_000_000
    :miss => succeeds and result.units == @miss.units * 1_000_000
    :triangulated(_) => fails or result.units <= @radius.units * 1_000_000
  }

  match measurement {
    :to_edge(edge) => as_distance(edge) + as_distance(@radius)
    :triangulated(readings) => triangulate(@points, @radius, readings)
    :miss => as_distance(@miss)
  }
}
