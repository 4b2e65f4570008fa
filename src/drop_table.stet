// How many worst results a team drops, by the number of stones that it threw.

// For teams that threw from `fewest` to `most` stones. A row may have no upper end.
pub data DropRow { fewest: Size, most: Size?, drops: Size }

pub spec fn is_in_row(thrown: Int, row: DropRow) -> Bool {
  row.fewest <= thrown and not (row.most is some(most) and thrown > most)
}

fn DropRow.applies_to(self, thrown: Size) -> Bool {
  claim result == is_in_row(thrown, self)

  @fewest <= thrown <= (@most else thrown)
}

// Returns the smallest number of stones that both rows are for, or none if they don't overlap.
fn DropRow.first_shared(self, other: DropRow) -> Size? {
  claim if result is some(thrown) { is_in_row(thrown, self) and is_in_row(thrown, other) }
  claim every thrown: Size {
    if is_in_row(thrown, self) and is_in_row(thrown, other) {
      result is some(first) and first <= thrown
    }
  }

  thrown = max(@fewest, other.fewest)
  if @applies_to(thrown) and other.applies_to(thrown) { thrown } else { none }
}

pub type DropTable { pub readonly rows: List<DropRow> = [] }
  // No number of stones has two rows.
  claim every thrown: Size {
    every i in 0..@rows.size {
      every j in 0..i {
        not (is_in_row(thrown, @rows[i]) and is_in_row(thrown, @rows[j]))
      }
    }
  }

pub fn DropTable.new() -> DropTable {
  claim result.rows.is_empty()

  DropTable {}
}

// The table already has a row for this many stones.
pub data Overlap { thrown: Size }

pub fn DropTable.add(edit self, row: DropRow) {
  claim @rows == if succeeds { old @rows + [row] } else { old @rows }

  // A row is refused only for a real overlap.
  claim if fails Overlap { thrown } {
    is_in_row(thrown, row) and any earlier in @rows { is_in_row(thrown, earlier) }
  }

  for earlier in @rows {
    if earlier.first_shared(row) is some(thrown) { fail Overlap { thrown } }
  }

  @rows.push(row)
}

// Returns none if the table has no row for that many stones.
pub fn DropTable.drops_for(self, thrown: Size) -> Size? {
  claim (result is none) == @rows.all(row => not is_in_row(thrown, row))
  claim every row in @rows {
    if is_in_row(thrown, row) { result == row.drops }
  }

  @rows.first_where(row => row.applies_to(thrown))?.drops
}
