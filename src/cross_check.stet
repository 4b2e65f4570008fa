// Checks the stones files and the games file against each other.
import ./games_file { Results }
import ./problems { FileProblem, FileProblems, Problem, Problems }
import ./rules { Rules }
import ./stones_file { Entry }

// `without_stones` has lines of the games file, and each of the others is a problem of the first
// stones file that has the team.
pub data Mismatch {
  without_games: FileProblems,
  without_stones: Problems,
  miscounted: FileProblems,
}

pub fn Mismatch.describe(self, stones_names: [Text], games_name: Str) -> List<Text> {
  @without_games.describe(stones_names)
    + @without_stones.describe(games_name)
    + @miscounted.describe(stones_names)
}

pub fn check(entries: [Entry], results: Results, rules: Rules) {
  claim succeeds
    == (all_have_games(entries, results)
      and all_have_stones(entries, results)
      and counts_match(entries, results, rules))

  found = Mismatch {
    without_games: FileProblems { all: without_games(entries, results) },
    without_stones: Problems { all: without_stones(entries, results) },
    miscounted: FileProblems { all: miscounted(entries, results, rules) },
  }

  if found.without_games.all.size + found.without_stones.all.size + found.miscounted.all.size > 0 {
    fail found
  }
}

spec fn all_have_games(entries: [Entry], results: Results) -> Bool {
  every entry in entries { results.teams.has(entry.key) }
}

spec fn all_have_stones(entries: [Entry], results: Results) -> Bool {
  every team, _ in results.teams {
    any entry in entries { entry.key == team }
  }
}

spec fn counts_match(entries: [Entry], results: Results, rules: Rules) -> Bool {
  every entry in entries {
    if rules.stones_per_game is some(per_game) and results.teams.get(entry.key) is some(tally) {
      entry.stones.size == per_game * (tally.beaten.size + tally.lost)
    }
  }
}

fn without_games(entries: [Entry], results: Results) -> List<FileProblem> {
  claim result.is_empty() == all_have_games(entries, results)

  var problems = List<FileProblem>()
  for entry in entries {
    if not results.teams.has(entry.key) {
      message = "{entry.name} has stones, but isn't in the games file"
      first = entry.stones[0]
      problem = Problem { line: first.line, message }
      problems.push(FileProblem { file: first.file, problem })
    }
  }

  problems
}

fn without_stones(entries: [Entry], results: Results) -> List<Problem> {
  claim result.is_empty() == all_have_stones(entries, results)

  with_stones = Set.of(entries.map(entry => entry.key))
  var problems = List<Problem>()
  for team, tally in results.teams {
    if not with_stones.has(team) {
      message = "{tally.name} has games, but isn't in the stones file"
      problems.push(Problem { line: tally.line, message })
    }
  }

  problems
}

fn miscounted(entries: [Entry], results: Results, rules: Rules) -> List<FileProblem> {
  claim result.is_empty() == counts_match(entries, results, rules)

  per_game = rules.stones_per_game else return []
  var problems = List<FileProblem>()
  for entry in entries {
    tally = results.teams.get(entry.key) else continue
    due = i128(per_game) * i128(tally.played())
    if entry.stones.size != due {
      message = "{entry.name} has {entry.stones.size.with_noun("stone", "stones")} "
        + "for {tally.played().with_noun("game", "games")}, and should have {due}"
      problem = Problem { line: none, message }
      problems.push(FileProblem { file: entry.stones[0].file, problem })
    }
  }

  problems
}
