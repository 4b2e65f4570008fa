// Reads any of the official's CSV files: checks its header, and finds the rows that can be used.
import unicode
import ./names { key }
import ./problems { Problem, Source }
import ./records { Record, Table, read_table }

// How one kind of file differs from another. Its columns are the keys of their headings.
pub data Format {
  required: List<Text>,
  optional: List<Text>,
  plural: Text,             // what its rows are, as in "there are no stones"
  cites_header_line: Bool,  // whether a missing column is a problem of that line or of the file
}

// `headings` has the key of each cell of the header. Even if there are problems, `records` has the
// rows that could be read, so that they can be checked too.
pub data Contents { headings: List<Text>, records: List<Record>, problems: List<Problem> }

pub fn read(text: Str, format: Format, file: Source) -> Contents {
  claim result.problems.is_empty() == is_complete(read_table(text, file), format)
  claim if result.problems.is_empty() { are_contents_of(result, read_table(text, file).records) }

  var table = read_table(text, file)
  if table.records.is_empty() {
    // If the header itself is broken, that's the problem, and not its missing columns.
    return without_rows(table.broken else format.no_header(file, none))
  }

  header = table.records.remove(0)
  headings = header.cells.map(cell => key(cell))
  if format.header_problem(headings, file, header.line) is some(problem) {
    return without_rows(problem)
  }

  var (rows, problems) = rows_that_fit(take table.records, headings.size, file)
  if table.broken is some(problem) { problems.push(problem) }
  if rows.is_empty() and problems.is_empty() {
    problems.push(Problem { file, line: none, message: "there are no {format.plural}" })
  }

  Contents { headings, records: rows, problems }
}

// It's valid CSV to its end, with the header and at least one row, and no row is short or long.
spec fn is_complete(table: Table, format: Format) -> Bool {
  table.broken is none
    and table.records.size > 0
    and has_columns(table.records[0].cells.map(cell => key(cell)), format)
    and all_fit(table.records[1..], table.records[0].cells.size)
    and filled(table.records[1..]).size > 0
}

spec fn has_columns(headings: [Text], format: Format) -> Bool {
  (every name in format.required { headings.count(heading => heading == name) == 1 })
    and every name in format.optional { headings.count(heading => heading == name) <= 1 }
}

spec fn all_fit(records: [Record], width: Int) -> Bool {
  every record in records { is_blank(record) or record.cells.size == width }
}

spec fn filled(records: [Record]) -> [Record] { records.filter(record => not is_blank(record)) }

// It has the header's keys, and each row below the header that isn't blank.
spec fn are_contents_of(contents: Contents, records: [Record]) -> Bool {
  records.size > 0
    and contents.headings == records[0].cells.map(cell => key(cell))
    and contents.records == filled(records[1..])
}

fn without_rows(problem: Problem) -> Contents {
  Contents { headings: [], records: [], problems: [problem] }
}

// Returns the problem of the first of the format's columns that's missing or repeated.
fn Format.header_problem(self, headings: [Text], file: Source, line: Size) -> Problem? {
  claim (result is none) == has_columns(headings, self)

  for name in @required + @optional {
    count = headings.count(heading => heading == name)
    if count > 1 {
      return Problem { file, line, message: "two columns have the same name" }
    }

    if count == 0 and @required.has(name) { return @no_header(file, line) }
  }

  none
}

fn Format.no_header(self, file: Source, line: Size?) -> Problem {
  Problem {
    file,
    line: if @cites_header_line { line } else { none },
    message: "the first row has to name the columns {@required.join(",")}",
  }
}

// Each record that isn't blank becomes either a row or a problem. It's never padded or cut to fit,
// since nothing says which cell is missing or extra.
fn rows_that_fit(
  take records: List<Record>,
  width: Size,
  file: Source,
) -> (List<Record>, List<Problem>) {
  claim result.1.is_empty() == all_fit(old records, width)
  claim if result.1.is_empty() { result.0 == filled(old records) }

  var rows = List<Record>(), problems = List<Problem>()
  for record in take records {
    if is_blank(record) { continue }
    if record.cells.size == width {
      rows.push(record)
    } else {
      message = "this row has {record.cells.size.with_noun("cell", "cells")}, "
        + "but the header has {width}"
      problems.push(Problem { file, line: record.line, message })
    }
  }

  (rows, problems)
}

fn is_blank(record: Record) -> Bool {
  claim result == every cell in record.cells { unicode.trim(cell) == "" }

  record.cells.all(cell => unicode.trim(cell).is_empty())
}

// Where one of the format's required columns is, in a file that has a row.
pub fn Contents.column(self, name: Str) -> Size {
  claim result < @headings.size and @headings[result] == name

  @optional_column(name) else panic("a file with a row has every required column")
}

pub fn Contents.optional_column(self, name: Str) -> Size? {
  claim match result {
    some(column) => column < @headings.size and @headings[column] == name
    none => every heading in @headings { heading != name }
  }

  @headings.find_where(heading => heading == name)
}

// The record has this text in the column of that name, apart from the spaces around it.
pub spec fn Contents.has_cell(self, record: Record, name: Str, text: Str) -> Bool {
  @optional_column(name) is some(column)
    and column < record.cells.size
    and text == unicode.trim(record.cells[column])
}
