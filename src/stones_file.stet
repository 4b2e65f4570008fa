// Reads the stones file, a CSV with one row for each stone thrown. README.md describes it.
import ./lengths { Distance }
import ./problems { Mistake, Problem, Problems, whole_file }
import ./records { read_table }
import ./rows { Row, rows_of }
import ./rules { Rules }
import ./scorecard { Stone }
import ./triangulation { Unresolved }

// A team's name as it was first written, and its stones in the file's order.
pub data Entry { name: Text, stones: List<Stone> }

// The rows that have been read so far. Names are looked up by `key`.
type Sheet { entries: Map<Text, Entry> = Map(), lines: Map<(Text, Text), Size> = Map() }

// Returns the teams in the order in which they first appear.
pub fn parse(text: Str, rules: Rules) -> List<Entry> {
  table = read_table(text)
  if table.records.is_empty() and table.broken is some(problem) { fail Problems { all: [problem] } }

  var sheet = Sheet {}, problems = List<Problem>()
  for row in rows_of(table.records) {
    sheet.add(row, rules) catch mistake {
      problems.push(Problem { line: row.line, message: mistake.message })
    }
  }

  if table.broken is some(problem) { problems.push(problem) }
  if not problems.is_empty() { fail Problems { all: problems } }
  if sheet.entries.is_empty() { fail whole_file("there are no stones") }
  sheet.entries.values()
}

fn Sheet.add(edit self, row: Row, rules: Rules) {
  team = row.team.key
  label = row.stone.key
  if team.is_empty() or label.is_empty() {
    fail Mistake { message: "a row needs both a team and a name for the stone" }
  }

  first_line = @lines.get_or_insert((team, label), row.line)
  if first_line != row.line {
    fail Mistake {
      message: "{row.team.written}, {row.stone.written}: this stone is already on line {first_line}",
    }
  }

  stone = measure(row, rules) catch mistake {
    fail Mistake { message: "{row.team.written}, {row.stone.written}: {mistake.message}" }
  }

  @entries.get_or_insert(team, Entry { name: row.team.written, stones: [] }).stones.push(stone)
}

fn measure(row: Row, rules: Rules) -> Stone {
  measurement = row.measurement()
  distance = rules.distance(measurement) catch unresolved {
    fail Mistake { message: "can't triangulate a = {row.a}, b = {row.b}: {explain(unresolved)}" }
  }

  Stone { line: row.line, label: row.stone.written, measurement, distance }
}

fn explain(unresolved: Unresolved) -> Text {
  match unresolved {
    :no_position => "no position fits both readings"
    :none_covers(nearest) =>
      "neither position covers the pin (the nearer center is {rough(nearest)} from it)"
    :both_cover(first, second) =>
      "both positions cover the pin (centers {rough(first)} and {rough(second)} from it)"
  }
}

// Rounds up, so that a center just beyond the radius doesn't seem to be on it.
fn rough(distance: Distance) -> Text {
  rounded = distance.round(4, :ceiling) else panic("a Distance has room to round up")
  rounded.text().without_trailing_zeros()
}
