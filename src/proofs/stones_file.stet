// Why the list of teams has each row as one stone, and no team has two stones of one name.
part of stones_file

proof fn listing_keeps_teams(entries: Map<Text, Entry>, rows: [Row], rules: Rules) {
  require has_teams(entries, rows, rules)
  claim are_entries_of(entries.values(), rows, rules)
}

proof fn no_stone_is_repeated(teams: Map<Text, Entry>, rows: [Row], rules: Rules) {
  require has_teams(teams, rows, rules), are_sound(rows, rules)
  claim every entry in teams.values() { entry.stones.all_distinct(stone => key(stone.label)) } by {
    own_rows_differ(entry.key, rows)
    stones_differ(entry, rows_for(entry.key, rows), rules)
  }
}

proof fn own_rows_differ(team: Text, rows: [Row]) {
  require every i in 0..rows.size {
    every j in 0..i { stone_id(rows[j]) != stone_id(rows[i]) }
  }

  claim rows_for(team, rows).all_distinct(row => row.stone.key)
}

proof fn stones_differ(entry: Entry, own: [Row], rules: Rules) {
  require is_entry_of(entry, own, rules), own.all_distinct(row => row.stone.key)
  claim entry.stones.all_distinct(stone => key(stone.label))
}
