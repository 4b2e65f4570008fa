// Splits a CSV into its rows, each with as many cells as it was written with.
import csv
import ./problems { Problem, Source }

// `line` is where the row starts.
pub data Record { line: Size, cells: List<Text> }

// The first record is the header. If a row is `broken`, these are the records before it.
pub data Table { records: List<Record>, broken: Problem? }

// These are all the rows of the text, in order, by the CSV library's definition of the format.
pub spec fn are_records_of(records: [Record], text: Str) -> Bool {
  have_cells(records, csv.table_of(csv.without_bom(text, true), ','))
}

spec fn have_cells(records: [Record], rows: [List<List<u8>>]) -> Bool {
  records.size == rows.size and every i in 0..rows.size {
    records[i].cells.size == rows[i].size
      and every j in 0..rows[i].size { records[i].cells[j].bytes == rows[i][j] }
  }
}

pub fn read_table(text: Str, file: Source) -> Table {
  claim if result.broken is none { are_records_of(result.records, text) }

  // No record runs on into the next line, where it could swallow a stone.
  claim every record in result.records {
    every cell in record.cells { not cell.has('\n') and not cell.has('\r') }
  }

  var reader = csv.reader(text, ','), records = List<Record>()
  spec rows = csv.table_of(csv.without_bom(text, true), ',')
  loop {
    // The records are the table's first rows, and the reader has the rest.
    invariant records.size <= rows.size and have_cells(records, rows[..records.size])
    invariant rows[records.size..] == csv.table_of(reader.remaining(), ',')

    has_row = reader.next() catch e {
      // A good note's quote can close a stray one from lines above, and so be blamed for it. The
      // reader still has the row's first line, and the cells that it got through.
      if has_line_break(reader.row) {
        return Table { records, broken: line_break(file, reader.line) }
      }

      return Table {
        records,
        broken: Problem { file, line: e.line, message: "{e.kind.message()}" },
      }
    }

    if not has_row { return Table { records, broken: none } }
    if has_line_break(reader.row) {
      return Table { records, broken: line_break(file, reader.line) }
    }

    records.push(Record { line: reader.line, cells: reader.row })
  }
}

const line_breaks = ascii_set("\r\n")

fn line_break(file: Source, line: Size) -> Problem {
  message = "a cell has a line break, so look for a stray quote, or put the note on one line"
  Problem { file, line, message }
}

// Two stray quotes, such as ditto marks, join their rows into one that's still valid CSV. Nothing
// tells that from a note of two lines, so neither is allowed.
fn has_line_break(cells: [Text]) -> Bool {
  cells.any(cell => cell.find_in(line_breaks) is not none)
}
