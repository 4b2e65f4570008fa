// How the columns and blank rows of any of the official's CSV files are read.
import unicode
import ./names { key }
import ./problems { Problem, Problems, Source }
import ./records { Record }

pub spec fn is_cell(text: Str, record: Record, column: Size) -> Bool {
  column < record.cells.size and text == unicode.trim(record.cells[column])
}

pub fn is_blank(record: Record) -> Bool {
  claim result == every cell in record.cells { unicode.trim(cell) == "" }

  record.cells.all(cell => unicode.trim(cell).is_empty())
}

// Each record that isn't blank has as many cells as the first, which is the header.
pub spec fn fit_header(records: [Record]) -> Bool {
  every record in records {
    is_blank(record) or record.cells.size == records[0].cells.size
  }
}

// A row is never padded or cut to fit, since nothing says which cell is missing or extra.
pub fn width_problems(records: [Record], file: Source) -> List<Problem> {
  claim result.is_empty() == fit_header(records)

  header = records.first() else return []
  var problems = List<Problem>()
  for record in records {
    if record.cells.size != header.cells.size and not is_blank(record) {
      message = "this row has {record.cells.size.with_noun("cell", "cells")}, "
        + "but the header has {header.cells.size}"
      problems.push(Problem { file, line: record.line, message })
    }
  }

  problems
}

// Returns none if the header has no such column.
pub fn column_named(header: Record, name: Str, file: Source) -> Size? {
  claim if succeeds {
    match result {
      some(column) => column < header.cells.size and key(header.cells[column]) == name
      none => every cell in header.cells { key(cell) != name }
    }
  }

  names = header.cells.map(cell => key(cell))
  if names.count(other => other == name) > 1 {
    fail Problems {
      all: [Problem { file, line: header.line, message: "two columns have the same name" }],
    }
  }

  names.find_where(other => other == name)
}
