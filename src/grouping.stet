// Groups the stones by team.
import ./measuring { is_stone_of }
import ./rules { Rules }
import ./scorecard { Stone }
import ./stone_rows { Row }

// A team's name as it was first written, and its stones by file and then by line.
pub data Entry { name: Text, key: Text, stones: List<Stone> }

// `entries` is by each team's key.
pub fn add_stone(edit entries: Map<Text, Entry>, row: Row, take stone: Stone) {
  team = row.team.key
  entries.get_or_insert(team, Entry { name: row.team.written, key: team, stones: [] }).stones
    .push(stone)
}

// Each team has one entry, and each row is one stone of its own team.
pub spec fn are_entries_of(entries: [Entry], rows: [Row], rules: Rules) -> Bool {
  (every i in 0..entries.size {
    every j in 0..i { entries[j].key != entries[i].key }
  })
    and (every row in rows {
      any entry in entries { entry.key == row.team.key }
    })
    and every entry in entries { is_entry_of(entry, rows_for(entry.key, rows), rules) }
}

pub spec fn rows_for(team: Text, rows: [Row]) -> [Row] { rows.filter(row => row.team.key == team) }

pub spec fn is_entry_of(entry: Entry, own: [Row], rules: Rules) -> Bool {
  entry.stones.size == own.size
    and own.size > 0
    and entry.name == own[0].team.written
    and every i in 0..own.size { is_stone_of(entry.stones[i], own[i], rules) }
}

// The same, for entries that are still by their keys.
pub spec fn has_teams(entries: Map<Text, Entry>, rows: [Row], rules: Rules) -> Bool {
  (every row in rows { entries.has(row.team.key) }) and every team, entry in entries {
    entry.key == team and is_entry_of(entry, rows_for(team, rows), rules)
  }
}
