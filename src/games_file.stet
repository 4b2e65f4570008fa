// Reads the games file, a CSV with one row for each game played. README.md describes it.
import ./cells { Name }
import ./game_rows { GameRow, game_rows_of }
import ./problems { Mistake, Problem, Problems, whole_file }
import ./records { read_table }

// One team's results. `name` and `line` are from its first row. `pool` is a key, and `beaten` has
// the loser's key for each game that it won.
pub data Tally { name: Text, line: Size, pool: Text, beaten: List<Text>, lost: Size }

pub fn Tally.won(self) -> Size { @beaten.size }
pub fn Tally.played(self) -> Int { @won() + @lost }

// Both are by their keys, in order of first appearance. `pools` has each name as first written.
pub data Results { teams: Map<Text, Tally>, pools: Map<Text, Text> }

// Where each of a team's games, and its pool, was first seen.
type Seen { games: Map<(Text, Text), Size> = Map(), pools: Map<Text, FirstPool> = Map() }
type FirstPool { line: Size, key: Text, name: Text }

pub fn parse(text: Str) -> Results {
  table = read_table(text)
  if table.records.is_empty() and table.broken is some(problem) { fail Problems { all: [problem] } }

  rows = game_rows_of(table.records)
  var problems = find_problems(rows)
  if table.broken is some(problem) { problems.push(problem) }
  if not problems.is_empty() { fail Problems { all: problems } }
  if rows.is_empty() { fail whole_file("there are no games") }
  add_up(rows)
}

fn find_problems(rows: [GameRow]) -> List<Problem> {
  var seen = Seen {}, problems = List<Problem>()
  for row in rows {
    check(row, seen) catch mistake {
      problems.push(Problem { line: row.line, message: mistake.message })
    }

    // Even a row with a mistake is remembered, so that one run shows what clashes with it too.
    seen.add(row.winner, row)
    seen.add(row.loser, row)
  }

  problems
}

fn check(row: GameRow, seen: Seen) {
  if row.game.key.is_empty() or row.winner.key.is_empty() or row.loser.key.is_empty() {
    fail Mistake { message: "a row needs a name for the game, a winner and a loser" }
  }

  if row.has_blank_pool() { fail Mistake { message: "a row needs a pool" } }
  if row.winner.key == row.loser.key {
    fail Mistake { message: "{row.winner.written} can't play itself" }
  }

  seen.check(row.winner, row)
  seen.check(row.loser, row)
}

fn Seen.check(self, team: Name, row: GameRow) {
  if @games.get((team.key, row.game.key)) is some(line) {
    fail Mistake {
      message: "{team.written} already has a game named {row.game.written}, on line {line}",
    }
  }

  if @pools.get(team.key) is some(first) and first.key != row.pool_key() {
    fail Mistake {
      message: "{team.written} is in pool {first.name} on line {first.line}, "
        + "so it can't be in pool {row.pool_name()}",
    }
  }
}

fn Seen.add(edit self, team: Name, row: GameRow) {
  _ = @games.get_or_insert((team.key, row.game.key), row.line)
  if not row.has_blank_pool() and not @pools.has(team.key) {
    @pools[team.key] = FirstPool { line: row.line, key: row.pool_key(), name: row.pool_name() }
  }
}

fn add_up(rows: [GameRow]) -> Results {
  var teams = Map<Text, Tally>(), pools = Map<Text, Text>()
  for row in rows {
    _ = pools.get_or_insert(row.pool_key(), row.pool_name())
    teams.get_or_insert(row.winner.key, new_tally(row.winner, row)).beaten.push(row.loser.key)
    teams.get_or_insert(row.loser.key, new_tally(row.loser, row)).lost += 1
  }

  Results { teams, pools }
}

fn new_tally(team: Name, row: GameRow) -> Tally {
  Tally { name: team.written, line: row.line, pool: row.pool_key(), beaten: [], lost: 0 }
}
