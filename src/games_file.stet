// Reads the games file, a CSV with one row for each game played. README.md describes it.
import ./csv_file
import ./game_rows { GameRow, game_rows_of, games_format }
import ./names { Name }
import ./problems { Mistake, Problem, by_file_and_line }

// One team's results. `name` and `line` are from its first row. `pool` is a key, and `beaten` has
// the loser's key for each game that it won.
pub data Tally { name: Text, line: Size, pool: Text?, beaten: List<Text>, lost: Size }

pub fn Tally.won(self) -> Size { @beaten.size }
pub fn Tally.played(self) -> Int { @won() + @lost }

// Both are by their keys, in order of first appearance. `pools` has each name as first written.
// Without a pool column, all the teams are in one pool, whose key and name are none.
pub type Results { pub readonly teams: Map<Text, Tally>, pub readonly pools: Map<Text?, Text?> }
  claim every _, tally in @teams { @pools.has(tally.pool) }
  claim every team, tally in @teams { not tally.beaten.has(team) }

// Where each of a team's games, and its pool, was first seen.
type Seen { games: Map<(Text, Text), Size> = Map(), pools: Map<Text, FirstPool> = Map() }
type FirstPool { line: Size, key: Text, name: Text }

pub fn parse(text: Str) -> Results {
  spec given = csv_file.read(text, games_format, :games)
  claim succeeds == (given.problems.is_empty() and are_sound(game_rows_of(given)))
  claim if succeeds { are_tallies_of(result.teams, game_rows_of(given)) }

  // Each game gives exactly one win and one loss.
  claim if succeeds {
    result.teams.values().sum(tally => tally.beaten.size) == given.records.size
      and result.teams.values().sum(tally => tally.lost) == given.records.size
  }

  contents = csv_file.read(text, games_format, :games)
  rows = game_rows_of(contents)
  problems = find_problems(rows) + contents.problems
  if not problems.is_empty() { fail by_file_and_line(problems) }
  add_up(rows)
}

// No cell is blank, and no team plays itself, has two games of one name or is in two pools.
spec fn are_sound(rows: [GameRow]) -> Bool {
  every i in 0..rows.size {
    is_complete(rows[i]) and every j in 0..i {
      not clashes(rows[i].winner.key, rows[i], rows[j])
        and not clashes(rows[i].loser.key, rows[i], rows[j])
    }
  }
}

spec fn is_complete(row: GameRow) -> Bool {
  row.game.key != ""
    and row.winner.key != ""
    and row.loser.key != ""
    and row.winner.key != row.loser.key
    and if row.pool is some(pool) { pool.key != "" }
}

spec fn plays_in(team: Str, row: GameRow) -> Bool {
  row.winner.key == team or row.loser.key == team
}

spec fn clashes(team: Str, row: GameRow, earlier: GameRow) -> Bool {
  plays_in(team, earlier) and (earlier.game.key == row.game.key or name_two_pools(earlier, row))
}

spec fn name_two_pools(a: GameRow, b: GameRow) -> Bool {
  a.pool is some(first) and b.pool is some(second) and first.key != second.key
}

// There's a tally for just the teams that played, with their own wins and losses.
spec fn are_tallies_of(teams: Map<Text, Tally>, rows: [GameRow]) -> Bool {
  (every row in rows { teams.has(row.winner.key) and teams.has(row.loser.key) })
    and every team, tally in teams {
      tally.beaten == rows.filter(row => row.winner.key == team).map(row => row.loser.key)
        and tally.lost == rows.count(row => row.loser.key == team)
        and any row in rows { plays_in(team, row) and tally.pool == row.pool_key() }
    }
}

spec fn Seen.holds(self, rows: [GameRow]) -> Bool {
  (every row in rows {
    @games.has((row.winner.key, row.game.key))
      and @games.has((row.loser.key, row.game.key))
      and if row.pool is some(pool) {
        @pools.get(row.winner.key) is some(a)
          and a.key == pool.key
          and @pools.get(row.loser.key) is some(b)
          and b.key == pool.key
      }
  })
    and (every id, _ in @games {
      any row in rows { plays_in(id.0, row) and row.game.key == id.1 }
    })
    and every team, _ in @pools {
      any row in rows { plays_in(team, row) and row.pool is not none }
    }
}

fn find_problems(rows: [GameRow]) -> List<Problem> {
  claim result.is_empty() == are_sound(rows)

  var seen = Seen {}, problems = List<Problem>()
  for at, row in rows {
    invariant problems.is_empty() == are_sound(rows[..at])
    invariant if problems.is_empty() { seen.holds(rows[..at]) }

    check(row, seen) catch mistake {
      problems.push(Problem { file: :games, line: row.line, message: mistake.message })
    }

    // Even a row with a mistake is remembered, so that one run shows what clashes with it too.
    seen.add(row.winner, row)
    seen.add(row.loser, row)
  }

  problems
}

fn check(row: GameRow, seen: Seen) {
  if row.game.key.is_empty() or row.winner.key.is_empty() or row.loser.key.is_empty() {
    fail Mistake { message: "a row needs a name for the game, a winner and a loser" }
  }

  if row.pool is some(pool) and pool.key.is_empty() {
    fail Mistake { message: "a row needs a pool" }
  }

  if row.winner.key == row.loser.key {
    fail Mistake { message: "{row.winner.written} can't play itself" }
  }

  seen.check(row.winner, row)
  seen.check(row.loser, row)
}

fn Seen.check(self, team: Name, row: GameRow) {
  if @games.get((team.key, row.game.key)) is some(line) {
    fail Mistake {
      message: "{team.written} already has a game named {row.game.written}, on line {line}",
    }
  }

  if row.pool is some(pool) and @pools.get(team.key) is some(first) and first.key != pool.key {
    fail Mistake {
      message: "{team.written} is in pool {first.name} on line {first.line}, "
        + "so it can't be in pool {pool.written}",
    }
  }
}

fn Seen.add(edit self, team: Name, row: GameRow) {
  _ = @games.get_or_insert((team.key, row.game.key), row.line)
  if row.pool is some(pool) and not pool.key.is_empty() and not @pools.has(team.key) {
    @pools[team.key] = FirstPool { line: row.line, key: pool.key, name: pool.written }
  }
}

fn add_up(rows: [GameRow]) -> Results {
  proved require every row in rows { row.winner.key != row.loser.key }
  claim are_tallies_of(result.teams, rows)
  claim result.teams.values().sum(tally => tally.beaten.size) == rows.size
  claim result.teams.values().sum(tally => tally.lost) == rows.size

  var teams = Map<Text, Tally>(), pools = Map<Text?, Text?>()
  for at, row in rows {
    invariant are_tallies_of(teams, rows[..at])
    invariant every team, tally in teams { pools.has(tally.pool) and not tally.beaten.has(team) }
    invariant teams.values().sum(tally => tally.beaten.size) == at
    invariant teams.values().sum(tally => tally.lost) == at

    _ = pools.get_or_insert(row.pool_key(), row.pool_name())
    teams.get_or_insert(row.winner.key, new_tally(row.winner, row)).beaten.push(row.loser.key)
    teams.get_or_insert(row.loser.key, new_tally(row.loser, row)).lost += 1
  }

  Results { teams, pools }
}

fn new_tally(team: Name, row: GameRow) -> Tally {
  Tally { name: team.written, line: row.line, pool: row.pool_key(), beaten: [], lost: 0 }
}
