// Finds the games file's columns by name, and reads what each row says.
import ./cells { column_named, fit_header, is_blank, is_cell }
import ./names { Name, key, name_in }
import ./problems { Problem, Problems }
import ./records { Record }

// `pool` is none if the file has no such column.
pub data GameRow { line: Size, game: Name, winner: Name, loser: Name, pool: Name? }

// Where each column is in a row.
type Columns { game: Size, winner: Size, loser: Size, pool: Size? }

// Leaves out the header, records whose cells are all blank, and those that `width_problems`
// reports.
pub fn game_rows_of(records: [Record]) -> List<GameRow> {
  claim if succeeds {
    records.size > 0
      and columns_in(records[0]) returns columns
      and if fit_header(records) { are_rows_of(result, records[1..], columns) }
  }

  header = records.first() else fail no_header(none)
  columns = columns_in(header)
  body = records[1..]
  var rows = List<GameRow>()
  for record in body {
    if record.cells.size == header.cells.size and not is_blank(record) {
      rows.push(columns.row(record))
    }
  }

  rows
}

spec fn are_rows_of(rows: [GameRow], records: [Record], columns: Columns) -> Bool {
  filled = records.filter(record => not is_blank(record))
  rows.size == filled.size and every i in 0..rows.size { is_row_of(rows[i], filled[i], columns) }
}

spec fn is_row_of(row: GameRow, record: Record, columns: Columns) -> Bool {
  row.line == record.line
    and is_cell(row.game.written, record, columns.game)
    and is_cell(row.winner.written, record, columns.winner)
    and is_cell(row.loser.written, record, columns.loser)
    and match columns.pool {
      some(column) => row.pool is some(pool) and is_cell(pool.written, record, column)
      none => row.pool is none
    }
}

fn columns_in(header: Record) -> Columns {
  claim if succeeds {
    every (column, name) in [
      (result.game, "game"),
      (result.winner, "winner"),
      (result.loser, "loser"),
    ] {
      column < header.cells.size and key(header.cells[column]) == name
    }
  }

  claim if succeeds {
    match result.pool {
      some(column) => column < header.cells.size and key(header.cells[column]) == "pool"
      none => every cell in header.cells { key(cell) != "pool" }
    }
  }

  game = column_named(header, "game", :games) else fail no_header(header.line)
  winner = column_named(header, "winner", :games) else fail no_header(header.line)
  loser = column_named(header, "loser", :games) else fail no_header(header.line)
  Columns { game, winner, loser, pool: column_named(header, "pool", :games) }
}

fn no_header(line: Size?) -> Problems {
  Problems {
    all: [
      Problem {
        file: :games,
        line,
        message: "the first row has to name the columns game,winner,loser",
      },
    ],
  }
}

fn Columns.row(self, record: Record) -> GameRow {
  from record
  claim is_row_of(result, record, self)

  GameRow {
    line: record.line,
    game: name_in(record.cells[@game]),
    winner: name_in(record.cells[@winner]),
    loser: name_in(record.cells[@loser]),
    pool: if @pool is some(column) { name_in(record.cells[column]) } else { none },
  }
}

// Without the column, all the teams are in one pool, whose key and name are empty.
pub fn GameRow.pool_key(self) -> Str {
  if @pool is some(pool) { pool.key } else { "" }
}

pub fn GameRow.pool_name(self) -> Str {
  if @pool is some(pool) { pool.written } else { "" }
}

pub fn GameRow.has_blank_pool(self) -> Bool { @pool is some(pool) and pool.key.is_empty() }
