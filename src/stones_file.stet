// Reads the stones files, each a CSV with one row for each stone thrown. README.md describes them.
import ./csv_file { Contents }
import ./lengths { Distance, Number, as_distance, distance_units_per_length_unit, number_text }
import ./names { key }
import ./problems { Mistake, Problem, by_file_and_line }
import ./rules { Measurement, Rules }
import ./scorecard { Stone }
import ./stone_rows { Row, joined_rows, stones_format }
import ./triangulation { Unresolved }

pub data StonesFile { name: Text, text: Text }

// A team's name as it was first written, and its stones by file and then by line.
pub data Entry { name: Text, key: Text, stones: List<Stone> }

// The rows that have been read so far from all the files, by the keys of their names.
type Progress {
  entries: Map<Text, Entry> = Map(),
  first_seen: Map<(Text, Text), FirstSeen> = Map(),
  problems: List<Problem> = [],
}

type FirstSeen { file: Size, line: Size }

// Returns the teams in the order in which they first appear.
pub fn parse(files: [StonesFile], rules: Rules) -> List<Entry> {
  spec given = contents_of(files)
  claim succeeds
    == (given.all(file => file.problems.is_empty()) and are_sound(joined_rows(given), rules))
  claim if succeeds { are_entries_of(result, joined_rows(given), rules) }

  claim if succeeds { result.all_distinct(entry => entry.key) }

  // No stone is lost or counted twice.
  claim if succeeds {
    result.sum(entry => entry.stones.size) == joined_rows(given).size
  }

  // Nor can a stone count twice by being in two files, or in a file that's given twice.
  claim if succeeds {
    every entry in result { entry.stones.all_distinct(stone => key(stone.label)) }
  }

  claim if succeeds {
    every entry in result {
      every stone in entry.stones { stone.is_fair_beside_miss(rules) }
    }
  }

  contents = contents_of(files)
  rows = joined_rows(contents)
  progress = read_rows(rows, rules, files)
  layout_problems = contents.flat_map(file => file.problems)
  if not progress.problems.is_empty() or not layout_problems.is_empty() {
    fail by_file_and_line(progress.problems + layout_problems)
  }

  proof listing_keeps_teams(progress.entries, rows, rules)
  prove every entry in progress.entries.values() {
    entry.stones.all_distinct(stone => key(stone.label))
  } by {
    own_rows_differ(entry.key, rows)
    stones_differ(entry, rows_for(entry.key, rows), rules)
  }

  progress.entries.values()
}

fn contents_of(files: [StonesFile]) -> List<Contents> {
  claim result.size == files.size and every i in 0..files.size {
    result[i] == csv_file.read(files[i].text, stones_format, :stones(i))
  }

  List.filled_by(files.size, at => csv_file.read(files[at].text, stones_format, :stones(at)))
}

// Every row has its names and a measurement that can be resolved and isn't too far away, and no
// stone is there twice, whether in one file or in two.
spec fn are_sound(rows: [Row], rules: Rules) -> Bool {
  every i in 0..rows.size {
    is_named(rows[i])
      and is_measured(rows[i], rules)
      and every j in 0..i { stone_id(rows[j]) != stone_id(rows[i]) }
  }
}

spec fn is_named(row: Row) -> Bool { row.team.key != "" and row.stone.key != "" }
spec fn stone_id(row: Row) -> (Text, Text) { (row.team.key, row.stone.key) }

spec fn is_measured(row: Row, rules: Rules) -> Bool {
  any measurement: Measurement {
    row.says(measurement) and rules.can_resolve(measurement) and not rules.is_too_far(measurement)
  }
}

// Each team has one entry, and each row is one stone of its own team.
spec fn are_entries_of(entries: [Entry], rows: [Row], rules: Rules) -> Bool {
  (every i in 0..entries.size {
    every j in 0..i { entries[j].key != entries[i].key }
  })
    and (every row in rows {
      any entry in entries { entry.key == row.team.key }
    })
    and every entry in entries { is_entry_of(entry, rows_for(entry.key, rows), rules) }
}

spec fn rows_for(team: Text, rows: [Row]) -> [Row] { rows.filter(row => row.team.key == team) }

spec fn is_entry_of(entry: Entry, own: [Row], rules: Rules) -> Bool {
  entry.stones.size == own.size
    and own.size > 0
    and entry.name == own[0].team.written
    and every i in 0..own.size { is_stone_of(entry.stones[i], own[i], rules) }
}

// It has the row's own measurement, and the distance that's due for that.
spec fn is_stone_of(stone: Stone, row: Row, rules: Rules) -> Bool {
  opaque
  stone.file == row.file
    and stone.line == row.line
    and stone.label == row.stone.written
    and row.says(stone.measurement)
    and rules.charges(stone.measurement, stone.distance)
    and stone.is_fair_beside_miss(rules)
}

fn read_rows(rows: [Row], rules: Rules, files: [StonesFile]) -> Progress {
  claim result.problems.is_empty() == are_sound(rows, rules)
  claim if result.problems.is_empty() { has_teams(result.entries, rows, rules) }
  claim result.entries.values().sum(entry => entry.stones.size) + result.problems.size == rows.size

  var progress = Progress {}
  for at, row in rows {
    invariant progress.entries.values().sum(entry => entry.stones.size) + progress.problems.size
      == at
    invariant progress.problems.is_empty() == are_sound(rows[..at], rules)
    invariant if progress.problems.is_empty() { has_teams(progress.entries, rows[..at], rules) }
    invariant if progress.problems.is_empty() { has_ids(progress.first_seen, rows[..at]) }

    stone = read_stone(row, rules, files, edit progress.first_seen) catch mistake {
      problem = Problem { file: :stones(row.file), line: row.line, message: mistake.message }
      progress.problems.push(problem)
      continue
    }

    add_stone(edit progress.entries, row, stone)
  }

  progress
}

spec fn has_teams(entries: Map<Text, Entry>, rows: [Row], rules: Rules) -> Bool {
  (every row in rows { entries.has(row.team.key) }) and every team, entry in entries {
    entry.key == team and is_entry_of(entry, rows_for(team, rows), rules)
  }
}

proof fn listing_keeps_teams(entries: Map<Text, Entry>, rows: [Row], rules: Rules) {
  require has_teams(entries, rows, rules)
  claim are_entries_of(entries.values(), rows, rules)
}

proof fn own_rows_differ(team: Text, rows: [Row]) {
  require every i in 0..rows.size {
    every j in 0..i { stone_id(rows[j]) != stone_id(rows[i]) }
  }

  claim rows_for(team, rows).all_distinct(row => row.stone.key)
}

proof fn stones_differ(entry: Entry, own: [Row], rules: Rules) {
  require is_entry_of(entry, own, rules), own.all_distinct(row => row.stone.key)
  claim entry.stones.all_distinct(stone => key(stone.label))
}

spec fn has_ids(first_seen: Map<(Text, Text), FirstSeen>, rows: [Row]) -> Bool {
  (every row in rows { first_seen.has(stone_id(row)) }) and every id, _ in first_seen {
    any row in rows { stone_id(row) == id }
  }
}

fn add_stone(edit entries: Map<Text, Entry>, row: Row, take stone: Stone) {
  team = row.team.key
  entries.get_or_insert(team, Entry { name: row.team.written, key: team, stones: [] }).stones
    .push(stone)
}

// `first_seen` has the file and the line of each stone so far.
fn read_stone(
  row: Row,
  rules: Rules,
  files: [StonesFile],
  edit first_seen: Map<(Text, Text), FirstSeen>,
) -> Stone {
  claim succeeds
    == (is_named(row) and not (old first_seen).has(stone_id(row)) and is_measured(row, rules))
  claim if succeeds { is_stone_of(result, row, rules) }

  if row.team.key.is_empty() or row.stone.key.is_empty() {
    fail Mistake { message: "a row needs both a team and a name for the stone" }
  }

  id = (row.team.key, row.stone.key)
  if first_seen.get(id) is some(first) {
    of_file = if first.file == row.file { "" } else { " of {files[first.file].name}" }
    fail about(row, "this stone is already on line {first.line}{of_file}")
  }

  first_seen[id] = FirstSeen { file: row.file, line: row.line }
  measure(row, rules) catch mistake { fail about(row, mistake.message) }
}

fn about(row: Row, message: Str) -> Mistake {
  Mistake { message: "{row.team.written}, {row.stone.written}: {message}" }
}

fn measure(row: Row, rules: Rules) -> Stone {
  claim succeeds == is_measured(row, rules)
  claim if succeeds { is_stone_of(result, row, rules) }

  measurement = row.measurement()
  distance = rules.distance(measurement) catch unresolved {
    fail Mistake { message: "can't triangulate a = {row.a}, b = {row.b}: {explain(unresolved)}" }
  }

  if distance > as_distance(rules.miss) {
    fail Mistake {
      message: "its distance, {rough(distance, 6)}, is more than the charge for a miss, "
        + "{number_text(rules.miss)}, so correct the reading or enter 'miss'",
    }
  }

  Stone { file: row.file, line: row.line, label: row.stone.written, measurement, distance }
}

fn explain(unresolved: Unresolved) -> Text {
  match unresolved {
    :no_position => "no position fits both readings"
    :none_covers(nearest) =>
      "neither position covers the pin (the nearer center is {rough(nearest)} from it)"
    :both_cover(first, second) =>
      "both positions cover the pin (centers {rough(first)} and {rough(second)} from it)"
  }
}

// Rounds up, so that a center just beyond the radius doesn't seem to be on it. Six decimals are
// exact for a stone that was measured from the pin.
fn rough(distance: Distance, decimals: Int = 4) -> Text {
  units = distance.units.div_round(distance_units_per_length_unit, :ceiling) else never
  rounded =
    Number.units(Int(units)).round(decimals, :ceiling) else panic("a Distance has room to round up")
  number_text(rounded)
}
