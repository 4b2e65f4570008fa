// Finds a stone that's given twice, whether in one file or in two.
import ./stone_rows { Row }

pub data FirstSeen { file: Size, line: Size }

// Where each stone so far was first seen, by the keys of its team and its name.
pub type SeenStones { first: Map<(Text, Text), FirstSeen> = Map() }

pub fn SeenStones.new() -> SeenStones { SeenStones {} }

pub spec fn stone_id(row: Row) -> (Text, Text) { (row.team.key, row.stone.key) }
pub spec fn SeenStones.has(self, row: Row) -> Bool { @first.has(stone_id(row)) }

// It has the stones of these rows, and no others.
pub spec fn SeenStones.holds(self, rows: [Row]) -> Bool {
  (every row in rows { @has(row) }) and every id, _ in @first {
    any row in rows { stone_id(row) == id }
  }
}

// Remembers a new stone. For a repeated one, it returns where that was first seen.
pub fn SeenStones.add(edit self, row: Row) -> FirstSeen? {
  claim (result is none) == not (old self).has(row)

  id = (row.team.key, row.stone.key)
  if @first.get(id) is some(first) { return first }
  @first[id] = FirstSeen { file: row.file, line: row.line }
  none
}
