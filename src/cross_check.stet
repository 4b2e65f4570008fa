// Checks the stones file and the games file against each other.
import ./games_file { Results }
import ./problems { Problem, Problems }
import ./stones_file { Entry }

// The problems, by the file that they're reported against.
pub data Mismatch { stones: Problems, games: Problems }

pub fn check(entries: [Entry], results: Results) {
  in_stones = without_games(entries, results)
  in_games = without_stones(entries, results)
  if not (in_stones.is_empty() and in_games.is_empty()) {
    fail Mismatch { stones: Problems { all: in_stones }, games: Problems { all: in_games } }
  }
}

fn without_games(entries: [Entry], results: Results) -> List<Problem> {
  var problems = List<Problem>()
  for entry in entries {
    if not results.teams.has(entry.key) {
      message = "{entry.name} has stones, but isn't in the games file"
      problems.push(Problem { line: entry.stones[0].line, message })
    }
  }

  problems
}

fn without_stones(entries: [Entry], results: Results) -> List<Problem> {
  with_stones = Set.of(entries.map(entry => entry.key))
  var problems = List<Problem>()
  for team, tally in results.teams {
    if not with_stones.has(team) {
      message = "{tally.name} has games, but isn't in the stones file"
      problems.push(Problem { line: tally.line, message })
    }
  }

  problems
}
