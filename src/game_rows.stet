// Reads what each row of the games file says.
import ./csv_file { Contents, Format }
import ./names { Name, name_in }
import ./records { Record }

pub const games_format = Format {
  required: ["game", "winner", "loser"],
  optional: ["pool"],
  plural: "games",
  cites_header_line: true,
}

// `pool` is none if the file has no such column.
pub data GameRow { line: Size, game: Name, winner: Name, loser: Name, pool: Name? }

pub fn game_rows_of(contents: Contents) -> List<GameRow> {
  claim result.size == contents.records.size
  claim every i in 0..result.size { is_row_of(result[i], contents.records[i], contents) }

  if contents.records.is_empty() { return [] }

  (game, pool) = (contents.column("game"), contents.optional_column("pool"))
  (winner, loser) = (contents.column("winner"), contents.column("loser"))
  contents.records.map(record => GameRow {
    line: record.line,
    game: name_in(record.cells[game]),
    winner: name_in(record.cells[winner]),
    loser: name_in(record.cells[loser]),
    pool: if pool is some(column) { name_in(record.cells[column]) } else { none },
  })
}

spec fn is_row_of(row: GameRow, record: Record, contents: Contents) -> Bool {
  row.line == record.line
    and contents.has_cell(record, "game", row.game.written)
    and contents.has_cell(record, "winner", row.winner.written)
    and contents.has_cell(record, "loser", row.loser.written)
    and match row.pool {
      some(pool) => contents.has_cell(record, "pool", pool.written)
      none => contents.optional_column("pool") is none
    }
}

pub fn GameRow.pool_key(self) -> Str? { @pool?.key }
pub fn GameRow.pool_name(self) -> Str? { @pool?.written }
