// Finds a stones file's columns by name, and reads what each row says.
import unicode
import ./cells { column_named, fit_header, is_blank, is_cell }
import ./lengths { Length, Number, read_length }
import ./names { Name, key, name_in }
import ./problems { Mistake, Problems, whole_file }
import ./records { Record }
import ./rules { Measurement }
import ./triangulation { Readings }

// One row's cells, without the spaces around them. `file` is a position among the stones files.
pub data Row { file: Size, line: Size, team: Name, stone: Name, pin: Str, a: Str, b: Str }

// Where each column is in a row.
type Columns { team: Size, stone: Size, pin: Size, a: Size, b: Size }

// Leaves out the header, records whose cells are all blank, and those that `width_problems`
// reports.
pub fn rows_of(records: [Record], file: Size) -> List<Row> {
  claim if succeeds {
    records.size > 0
      and columns_in(records[0], file) returns columns
      and if fit_header(records) { are_rows_of(result, records[1..], columns) }
  }

  claim if succeeds {
    every row in result { row.file == file }
  }

  claim if fails problems { problems.all.size > 0 }

  header = records.first() else fail no_header(file)
  columns = columns_in(header, file)
  body = records[1..]
  var rows = List<Row>()
  for record in body {
    if record.cells.size == header.cells.size and not is_blank(record) {
      rows.push(columns.row(record, file))
    }
  }

  rows
}

spec fn are_rows_of(rows: [Row], records: [Record], columns: Columns) -> Bool {
  filled = records.filter(record => not is_blank(record))
  rows.size == filled.size and every i in 0..rows.size { is_row_of(rows[i], filled[i], columns) }
}

spec fn is_row_of(row: Row, record: Record, columns: Columns) -> Bool {
  row.line == record.line
    and is_cell(row.team.written, record, columns.team)
    and is_cell(row.stone.written, record, columns.stone)
    and is_cell(row.pin, record, columns.pin)
    and is_cell(row.a, record, columns.a)
    and is_cell(row.b, record, columns.b)
}

fn columns_in(header: Record, file: Size) -> Columns {
  claim if succeeds {
    every (column, name) in [
      (result.team, "team"),
      (result.stone, "stone"),
      (result.pin, "pin"),
      (result.a, "a"),
      (result.b, "b"),
    ] {
      column < header.cells.size and key(header.cells[column]) == name
    }
  }

  Columns {
    team: find_column(header, "team", file),
    stone: find_column(header, "stone", file),
    pin: find_column(header, "pin", file),
    a: find_column(header, "a", file),
    b: find_column(header, "b", file),
  }
}

fn find_column(header: Record, name: Str, file: Size) -> Size {
  claim if succeeds {
    result < header.cells.size and key(header.cells[result]) == name
  }

  column_named(header, name, :stones(file)) else fail no_header(file)
}

fn no_header(file: Size) -> Problems {
  whole_file(:stones(file), "the first row has to name the columns team,stone,pin,a,b")
}

fn Columns.row(self, record: Record, file: Size) -> Row {
  from record
  claim is_row_of(result, record, self) and result.file == file

  Row {
    file,
    line: record.line,
    team: name_in(record.cells[@team]),
    stone: name_in(record.cells[@stone]),
    pin: unicode.trim(record.cells[@pin]),
    a: unicode.trim(record.cells[@a]),
    b: unicode.trim(record.cells[@b]),
  }
}

// The row gives this measurement, and has nothing in the cells for any other.
pub spec fn Row.says(self, measurement: Measurement) -> Bool {
  is_miss = @pin.equals_no_case_ascii("miss")
  match measurement {
    :miss => is_miss and @a == "" and @b == ""
    :to_edge(edge) => not is_miss and spells(@pin, edge) and @a == "" and @b == ""
    :triangulated(readings) => @pin == "" and spells(@a, readings.a) and spells(@b, readings.b)
  }
}

spec fn spells(text: Str, length: Length) -> Bool {
  text != "" and Number.read(text) is some(number) and number == length
}

pub fn Row.measurement(self) -> Measurement {
  claim if succeeds { @says(result) }
  claim every measurement: Measurement {
    if @says(measurement) { succeeds and result == measurement }
  }

  match (@pin.is_empty(), @a.is_empty(), @b.is_empty()) {
    (false, true, true) => if @pin.equals_no_case_ascii("miss") {
      :miss
    } else {
      :to_edge(read_length(@pin))
    }
    (true, false, false) => :triangulated(Readings { a: read_length(@a), b: read_length(@b) })
    else => fail Mistake { message: "fill in either pin (a reading or 'miss'), or both a and b" }
  }
}
