// Finds the games file's columns by name, and reads what each row says.
import ./cells { Name, column_named, is_blank, name_in }
import ./problems { Problem, Problems }
import ./records { Record }

// `pool` is none if the file has no such column.
pub data GameRow { line: Size, game: Name, winner: Name, loser: Name, pool: Name? }

// Where each column is in a row.
type Columns { game: Size, winner: Size, loser: Size, pool: Size? }

// Leaves out the header, and records whose cells are all blank.
pub fn game_rows_of(records: [Record]) -> List<GameRow> {
  header = records.first() else fail no_header(none)
  columns = columns_in(header)
  body = records[1..]
  var rows = List<GameRow>()
  for record in body {
    if not is_blank(record) { rows.push(columns.row(record)) }
  }

  rows
}

fn columns_in(header: Record) -> Columns {
  game = column_named(header, "game") else fail no_header(header.line)
  winner = column_named(header, "winner") else fail no_header(header.line)
  loser = column_named(header, "loser") else fail no_header(header.line)
  Columns { game, winner, loser, pool: column_named(header, "pool") }
}

fn no_header(line: Size?) -> Problems {
  Problems {
    all: [Problem { line, message: "the first row has to name the columns game,winner,loser" }],
  }
}

fn Columns.row(self, record: Record) -> GameRow {
  from record

  GameRow {
    line: record.line,
    game: name_in(record.cells[@game]),
    winner: name_in(record.cells[@winner]),
    loser: name_in(record.cells[@loser]),
    pool: if @pool is some(column) { name_in(record.cells[column]) } else { none },
  }
}

// Without the column, all the teams are in one pool, whose key and name are empty.
pub fn GameRow.pool_key(self) -> Str {
  if @pool is some(pool) { pool.key } else { "" }
}

pub fn GameRow.pool_name(self) -> Str {
  if @pool is some(pool) { pool.written } else { "" }
}

pub fn GameRow.has_blank_pool(self) -> Bool { @pool is some(pool) and pool.key.is_empty() }
