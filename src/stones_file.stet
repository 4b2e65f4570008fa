// Reads the stones files, each a CSV with one row for each stone thrown. README.md describes them.
part proofs/stones_file

import ./csv_file { Contents }
import ./grouping { Entry, add_stone, are_entries_of, has_teams, is_entry_of, rows_for }
import ./measuring { is_measured, is_stone_of, measure }
import ./names { key }
import ./problems { Mistake, Problem, by_file_and_line }
import ./repeats { SeenStones, stone_id }
import ./rules { Rules }
import ./scorecard { Stone }
import ./stone_rows { Row, joined_rows, stones_format }

pub data StonesFile { name: Text, text: Text }

// What has come of the rows so far, from all the files.
type Progress {
  entries: Map<Text, Entry> = Map(),
  seen: SeenStones = SeenStones(),
  problems: List<Problem> = [],
}

// Returns the teams in the order in which they first appear.
pub fn parse(files: [StonesFile], rules: Rules) -> List<Entry> {
  spec given = contents_of(files)
  claim succeeds
    == (given.all(file => file.problems.is_empty()) and are_sound(joined_rows(given), rules))
  claim if succeeds { are_entries_of(result, joined_rows(given), rules) }

  claim if succeeds { result.all_distinct(entry => entry.key) }

  // No stone is lost or counted twice.
  claim if succeeds {
    result.sum(entry => entry.stones.size) == joined_rows(given).size
  }

  // Nor can a stone count twice by being in two files, or in a file that's given twice.
  claim if succeeds {
    every entry in result { entry.stones.all_distinct(stone => key(stone.label)) }
  }

  claim if succeeds {
    every entry in result {
      every stone in entry.stones { stone.is_fair_beside_miss(rules) }
    }
  }

  contents = contents_of(files)
  rows = joined_rows(contents)
  progress = read_rows(rows, rules, files)
  layout_problems = contents.flat_map(file => file.problems)
  if not progress.problems.is_empty() or not layout_problems.is_empty() {
    fail by_file_and_line(progress.problems + layout_problems)
  }

  proof listing_keeps_teams(progress.entries, rows, rules)
  proof no_stone_is_repeated(progress.entries, rows, rules)
  progress.entries.values()
}

fn contents_of(files: [StonesFile]) -> List<Contents> {
  claim result.size == files.size and every i in 0..files.size {
    result[i] == csv_file.read(files[i].text, stones_format, :stones(i))
  }

  List.filled_by(files.size, at => csv_file.read(files[at].text, stones_format, :stones(at)))
}

// Every row has its names and a measurement that can be resolved and isn't too far away, and no
// stone is there twice, whether in one file or in two.
spec fn are_sound(rows: [Row], rules: Rules) -> Bool {
  every i in 0..rows.size {
    is_named(rows[i])
      and is_measured(rows[i], rules)
      and every j in 0..i { stone_id(rows[j]) != stone_id(rows[i]) }
  }
}

spec fn is_named(row: Row) -> Bool { row.team.key != "" and row.stone.key != "" }

fn read_rows(rows: [Row], rules: Rules, files: [StonesFile]) -> Progress {
  claim result.problems.is_empty() == are_sound(rows, rules)
  claim if result.problems.is_empty() { has_teams(result.entries, rows, rules) }
  claim result.entries.values().sum(entry => entry.stones.size) + result.problems.size == rows.size

  var progress = Progress {}
  for at, row in rows {
    invariant progress.entries.values().sum(entry => entry.stones.size) + progress.problems.size
      == at
    invariant progress.problems.is_empty() == are_sound(rows[..at], rules)
    invariant if progress.problems.is_empty() { has_teams(progress.entries, rows[..at], rules) }
    invariant if progress.problems.is_empty() { progress.seen.holds(rows[..at]) }

    stone = read_stone(row, rules, files, edit progress.seen) catch mistake {
      problem = Problem { file: :stones(row.file), line: row.line, message: mistake.message }
      progress.problems.push(problem)
      continue
    }

    add_stone(edit progress.entries, row, stone)
  }

  progress
}

fn read_stone(row: Row, rules: Rules, files: [StonesFile], edit seen: SeenStones) -> Stone {
  claim succeeds == (is_named(row) and not (old seen).has(row) and is_measured(row, rules))
  claim if succeeds { is_stone_of(result, row, rules) }

  if row.team.key.is_empty() or row.stone.key.is_empty() {
    fail Mistake { message: "a row needs both a team and a name for the stone" }
  }

  if seen.add(row) is some(first) {
    of_file = if first.file == row.file { "" } else { " of {files[first.file].name}" }
    fail about(row, "this stone is already on line {first.line}{of_file}")
  }

  measure(row, rules) catch mistake { fail about(row, mistake.message) }
}

fn about(row: Row, message: Str) -> Mistake {
  Mistake { message: "{row.team.written}, {row.stone.written}: {message}" }
}
