// Splits a CSV into its rows, all of one width.
import csv
import ./problems { Problem }

// `line` is where the row starts.
pub data Record { line: Size, cells: List<Text> }

// The first record is the header. If a row is `broken`, these are the records before it.
pub data Table { records: List<Record>, broken: Problem? }

// These are all the rows of the text, in order, by the CSV library's definition of the format.
pub spec fn are_records_of(records: [Record], text: Str) -> Bool {
  have_cells(records, csv.table_of(csv.without_bom(text, true), ','))
}

spec fn have_cells(records: [Record], rows: [List<List<u8>>]) -> Bool {
  records.size == rows.size and every i in 0..rows.size {
    records[i].cells.size == rows[i].size
      and every j in 0..rows[i].size { records[i].cells[j].bytes == rows[i][j] }
  }
}

pub fn read_table(text: Str) -> Table {
  claim if result.broken is none { are_records_of(result.records, text) }
  claim every record in result.records { record.cells.size == result.records[0].cells.size }

  // No record runs on into the next line, where it could swallow a stone.
  claim every record in result.records {
    every cell in record.cells { not cell.has('\n') and not cell.has('\r') }
  }

  var reader = csv.reader(text, ','), records = List<Record>()
  spec rows = csv.table_of(csv.without_bom(text, true), ',')
  loop {
    invariant records.size <= rows.size and have_cells(records, rows[..records.size])
    invariant rows[records.size..] == csv.table_of(reader.remaining(), ',')

    has_row = reader.next() catch e {
      return Table { records, broken: Problem { line: e.line, message: "{e.kind.message()}" } }
    }

    if not has_row { return Table { records, broken: none } }
    if flaw(reader.row, records.first()?.cells.size else reader.row.size) is some(message) {
      return Table { records, broken: Problem { line: reader.line, message } }
    }

    records.push(Record { line: reader.line, cells: reader.row })
  }
}

fn flaw(cells: [Text], width: Size) -> Text? {
  if cells.size != width {
    return "a row has a different number of cells than the header"
  }

  if joins_rows(cells) {
    return "a quoted cell runs on into another row, so look for a stray \" here"
  }

  none
}

const line_breaks = ascii_set("\r\n")

// A team, a stone and a measurement.
const fewest_stone_cells = 3

// Two stray quotes, such as ditto marks, join their rows into one that's still valid CSV. The cell
// between them then has a line break and commas, and each row's line is wide enough for a stone.
fn joins_rows(cells: [Text]) -> Bool {
  if not cells.any(cell => cell.find_in(line_breaks) is not none and cell.has(',')) { return false }

  text = cells.join(",")
  text.split_in(line_breaks).filter(line => line.count(",") + 1 >= fewest_stone_cells).size > 1
}
