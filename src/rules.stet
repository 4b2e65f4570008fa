// What the official supplies for a tournament, and what follows from it for a stone or a team.
import ./lengths { Distance, Length, as_distance }
import ./triangulation { FixedPoints, Readings, triangulate }

pub data Rules { radius: Length, miss: Length, points: FixedPoints, drop_table: List<DropRow> }

// For teams that threw from `fewest` to `most` stones. The last row may have no upper end.
pub data DropRow { fewest: Size, most: Size?, drops: Size }

pub type Measurement = to_edge(Length) | triangulated(Readings) | miss

pub fn Rules.distance(self, measurement: Measurement) -> Distance {
  claim match measurement {
    :to_edge(edge) => succeeds and result.units == (edge.units + @radius.units) * 1_000_000
    :miss => succeeds and result.units == @miss.units * 1_000_000
    :triangulated(_) => fails or result.units <= @radius.units * 1_000_000
  }

  match measurement {
    :to_edge(edge) => as_distance(edge) + as_distance(@radius)
    :triangulated(readings) => triangulate(@points, @radius, readings)
    :miss => as_distance(@miss)
  }
}

pub fn DropRow.applies_to(self, thrown: Size) -> Bool {
  claim result == (@fewest <= thrown and not (@most is some(most) and thrown > most))

  @fewest <= thrown <= (@most else thrown)
}

pub fn DropRow.overlaps(self, other: DropRow) -> Bool {
  claim every thrown: Size {
    if @applies_to(thrown) and other.applies_to(thrown) { result }
  }

  @applies_to(other.fewest) or other.applies_to(@fewest)
}

// Returns none if the table has no row for that many stones.
pub fn Rules.drops_for(self, thrown: Size) -> Size? {
  claim (result is none) == @drop_table.all(row => not row.applies_to(thrown))
  claim if result is some(drops) {
    @drop_table.any(row => row.applies_to(thrown) and row.drops == drops)
  }

  @drop_table.first_where(row => row.applies_to(thrown))?.drops
}
