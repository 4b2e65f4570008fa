// Values that several modules' tests use.
import ./drop_table { DropRow, DropTable }
import ./rules { Rules }
import ./triangulation { FixedPoints, Point }

pub fn table_of(rows: [DropRow]) -> DropTable {
  var table = DropTable()
  for row in rows {
    table.add(row) catch _ { panic("the rows don't overlap") }
  }

  table
}

pub const sample_rules = Rules {
  radius: 14.2,
  miss: 199.6,
  points: FixedPoints { a: Point { x: 0, y: 61 }, b: Point { x: 61, y: 0 } },
  drop_table: table_of([
    DropRow { fewest: 1, most: 2, drops: 0 },
    DropRow { fewest: 3, most: 11, drops: 1 },
    DropRow { fewest: 12, most: none, drops: 2 },
  ]),
}

pub const sample_rules_text = """
  radius 14.2
  miss 199.6
  point a 0 61
  point b 61 0
  drop 0 of 1-2
  drop 1 of 3-11
  drop 2 of 12+
  """
