// Reads what each row of the stones files says.
import unicode
import ./csv_file { Contents, Format }
import ./lengths { Length, Number, read_length }
import ./names { Name, name_in }
import ./problems { Mistake }
import ./records { Record }
import ./rules { Measurement }
import ./triangulation { Readings }

pub const stones_format = Format {
  required: ["team", "stone", "pin", "a", "b"],
  optional: [],
  plural: "stones",
  cites_header_line: false,
}

// One row's cells, without the spaces around them. `file` is a position among the stones files.
pub data Row { file: Size, line: Size, team: Name, stone: Name, pin: Str, a: Str, b: Str }

// Puts the rows of the files one after another, each read by its own file's header.
pub fn joined_rows(files: [Contents]) -> List<Row> {
  // The files are in the order given, each with all of its own rows and no others.
  claim result.sorted((a, b) => a.file < b.file)
  claim every row in result { row.file < files.size }
  claim every file in 0..files.size {
    result.filter(row => row.file == file) == rows_of(files[file], file)
  }

  var rows = List<Row>()
  for file, contents in files {
    invariant every row in rows { row.file < file }
    invariant every done in 0..file {
      rows.filter(row => row.file == done) == rows_of(files[done], done)
    }

    rows.append(rows_of(contents, file))
  }

  rows
}

fn rows_of(contents: Contents, file: Size) -> List<Row> {
  claim result.size == contents.records.size
  claim every i in 0..result.size { is_row_of(result[i], contents.records[i], contents) }
  claim every row in result { row.file == file }

  if contents.records.is_empty() { return [] }

  (team, stone) = (contents.column("team"), contents.column("stone"))
  (pin, a, b) = (contents.column("pin"), contents.column("a"), contents.column("b"))
  contents.records.map(record => Row {
    file,
    line: record.line,
    team: name_in(record.cells[team]),
    stone: name_in(record.cells[stone]),
    pin: unicode.trim(record.cells[pin]),
    a: unicode.trim(record.cells[a]),
    b: unicode.trim(record.cells[b]),
  })
}

spec fn is_row_of(row: Row, record: Record, contents: Contents) -> Bool {
  row.line == record.line
    and contents.has_cell(record, "team", row.team.written)
    and contents.has_cell(record, "stone", row.stone.written)
    and contents.has_cell(record, "pin", row.pin)
    and contents.has_cell(record, "a", row.a)
    and contents.has_cell(record, "b", row.b)
}

// The row gives this measurement, and has nothing in the cells for any other.
pub spec fn Row.says(self, measurement: Measurement) -> Bool {
  is_miss = @pin.equals_no_case_ascii("miss")
  match measurement {
    :miss => is_miss and @a == "" and @b == ""
    :to_edge(edge) => not is_miss and spells(@pin, edge) and @a == "" and @b == ""
    :triangulated(readings) => @pin == "" and spells(@a, readings.a) and spells(@b, readings.b)
  }
}

spec fn spells(text: Str, length: Length) -> Bool {
  text != "" and Number.read(text) is some(number) and number == length
}

pub fn Row.measurement(self) -> Measurement {
  claim if succeeds { @says(result) }
  claim every measurement: Measurement {
    if @says(measurement) { succeeds and result == measurement }
  }

  match (@pin.is_empty(), @a.is_empty(), @b.is_empty()) {
    (false, true, true) => if @pin.equals_no_case_ascii("miss") {
      :miss
    } else {
      :to_edge(read_length(@pin))
    }
    (true, false, false) => :triangulated(Readings { a: read_length(@a), b: read_length(@b) })
    else => fail Mistake { message: "fill in either pin (a reading or 'miss'), or both a and b" }
  }
}
