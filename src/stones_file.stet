// Reads the stones file, a CSV with one row for each stone thrown. README.md describes it.
import unicode
import ./lengths { Distance, read_length }
import ./problems { Mistake, Problem, Problems, whole_file }
import ./records { Record, read_table }
import ./rules { Measurement, Rules }
import ./scorecard { Stone }
import ./triangulation { Readings, Unresolved }

// A team's name as it was first written, and its stones in the file's order.
pub data Entry { name: Text, stones: List<Stone> }

// One row's cells, without the spaces around them.
type Row { line: Size, team: Str, stone: Str, pin: Str, a: Str, b: Str }

// The rows that have been read so far. Names are looked up by `key`.
type Sheet { entries: Map<Text, Entry> = Map(), lines: Map<(Text, Text), Size> = Map() }

// Where each column is in a row.
type Columns { team: Size, stone: Size, pin: Size, a: Size, b: Size }

// Returns the teams in the order in which they first appear.
pub fn parse(text: Str, rules: Rules) -> List<Entry> {
  table = read_table(text)
  if table.records.is_empty() and table.broken is some(problem) { fail Problems { all: [problem] } }

  var sheet = Sheet {}, problems = List<Problem>()
  for row in rows_of(table.records) {
    sheet.add(row, rules) catch mistake {
      problems.push(Problem { line: row.line, message: mistake.message })
    }
  }

  if table.broken is some(problem) { problems.push(problem) }
  if not problems.is_empty() { fail Problems { all: problems } }
  if sheet.entries.is_empty() { fail whole_file("there are no stones") }
  sheet.entries.values()
}

// Leaves out the header, and rows whose cells are all blank.
fn rows_of(records: [Record]) -> List<Row> {
  header = records.first() else fail no_header()
  columns = Columns {
    team: find_column(header, "team"),
    stone: find_column(header, "stone"),
    pin: find_column(header, "pin"),
    a: find_column(header, "a"),
    b: find_column(header, "b"),
  }

  var rows = List<Row>()
  for record in records[1..] {
    if not is_blank(record) { rows.push(columns.row(record)) }
  }

  rows
}

fn is_blank(record: Record) -> Bool { record.cells.all(cell => unicode.trim(cell).is_empty()) }

fn find_column(header: Record, name: Str) -> Size {
  names = header.cells.map(cell => key(cell))
  if names.count(other => other == name) > 1 {
    fail Problems {
      all: [Problem { line: header.line, message: "two columns have the same name" }],
    }
  }

  names.find_where(other => other == name) else fail no_header()
}

fn no_header() -> Problems {
  whole_file("the first row has to name the columns team,stone,pin,a,b")
}

fn Columns.row(self, record: Record) -> Row {
  from record

  Row {
    line: record.line,
    team: unicode.trim(record.cells[@team]),
    stone: unicode.trim(record.cells[@stone]),
    pin: unicode.trim(record.cells[@pin]),
    a: unicode.trim(record.cells[@a]),
    b: unicode.trim(record.cells[@b]),
  }
}

// Ignores case and spacing, so that a slip in typing doesn't split a team in two.
fn key(name: Str) -> Text {
  visible = unicode.split_where(name, is_stray_mark).join("")
  unicode.name_key(unicode.words(visible).join(" "))
}

// Marks that come along unseen when text is pasted, or files are joined. Other invisible characters
// can mean something, as they do in the flags of England and Scotland.
fn is_stray_mark(c: Char) -> Bool {
  c is '\u{ad}' | '\u{200b}' | '\u{200e}' | '\u{200f}' | '\u{2060}' | '\u{feff}'
}

fn Sheet.add(edit self, row: Row, rules: Rules) {
  team = key(row.team)
  label = key(row.stone)
  if team.is_empty() or label.is_empty() {
    fail Mistake { message: "a row needs both a team and a name for the stone" }
  }

  first_line = @lines.get_or_insert((team, label), row.line)
  if first_line != row.line {
    fail Mistake { message: "{row.team}, {row.stone}: this stone is already on line {first_line}" }
  }

  stone = row.measure(rules) catch mistake {
    fail Mistake { message: "{row.team}, {row.stone}: {mistake.message}" }
  }

  @entries.get_or_insert(team, Entry { name: row.team, stones: [] }).stones.push(stone)
}

fn Row.measure(self, rules: Rules) -> Stone {
  measurement = @measurement()
  distance = rules.distance(measurement) catch unresolved {
    fail Mistake { message: "can't triangulate a = {@a}, b = {@b}: {explain(unresolved)}" }
  }

  Stone { line: @line, label: @stone, measurement, distance }
}

fn Row.measurement(self) -> Measurement {
  match (@pin.is_empty(), @a.is_empty(), @b.is_empty()) {
    (false, true, true) => if key(@pin) == "miss" { :miss } else { :to_edge(read_length(@pin)) }
    (true, false, false) => :triangulated(Readings { a: read_length(@a), b: read_length(@b) })
    else => fail Mistake { message: "fill in either pin (a reading or 'miss'), or both a and b" }
  }
}

fn explain(unresolved: Unresolved) -> Text {
  match unresolved {
    :no_position => "no position fits both readings"
    :none_covers(nearest) =>
      "neither position covers the pin (the nearer center is {rough(nearest)} from it)"
    :both_cover(first, second) =>
      "both positions cover the pin (centers {rough(first)} and {rough(second)} from it)"
  }
}

// Rounds up, so that a center just beyond the radius doesn't seem to be on it.
fn rough(distance: Distance) -> Text {
  rounded = distance.round(4, :ceiling) else panic("a Distance has room to round up")
  rounded.text().without_trailing_zeros()
}
