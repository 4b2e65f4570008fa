// Checks the stones files and the games file against each other.
import ./grouping { Entry }
import ./games_file { Results }
import ./problems { Problem, Problems }
import ./rules { Rules }

pub fn check(entries: [Entry], results: Results, rules: Rules) {
  claim succeeds
    == (all_have_games(entries, results)
      and all_have_stones(entries, results)
      and counts_match(entries, results, rules))

  all = without_games(entries, results)
    + without_stones(entries, results)
    + miscounted(entries, results, rules)
  if not all.is_empty() { fail Problems { all } }
}

spec fn all_have_games(entries: [Entry], results: Results) -> Bool {
  every entry in entries { results.teams.has(entry.key) }
}

spec fn all_have_stones(entries: [Entry], results: Results) -> Bool {
  every team, _ in results.teams {
    any entry in entries { entry.key == team }
  }
}

spec fn counts_match(entries: [Entry], results: Results, rules: Rules) -> Bool {
  every entry in entries {
    if rules.stones_per_game is some(per_game) and results.teams.get(entry.key) is some(tally) {
      entry.stones.size == per_game * (tally.beaten.size + tally.lost)
    }
  }
}

fn without_games(entries: [Entry], results: Results) -> List<Problem> {
  claim result.is_empty() == all_have_games(entries, results)

  var problems = List<Problem>()
  for entry in entries {
    if not results.teams.has(entry.key) {
      message = "{entry.name} has stones, but isn't in the games file"
      first = entry.stones[0]
      problems.push(Problem { file: :stones(first.file), line: first.line, message })
    }
  }

  problems
}

fn without_stones(entries: [Entry], results: Results) -> List<Problem> {
  claim result.is_empty() == all_have_stones(entries, results)

  with_stones = Set.of(entries.map(entry => entry.key))
  var problems = List<Problem>()
  for team, tally in results.teams {
    if not with_stones.has(team) {
      message = "{tally.name} has games, but isn't in the stones file"
      problems.push(Problem { file: :games, line: tally.line, message })
    }
  }

  problems
}

fn miscounted(entries: [Entry], results: Results, rules: Rules) -> List<Problem> {
  claim result.is_empty() == counts_match(entries, results, rules)

  per_game = rules.stones_per_game else return []
  var problems = List<Problem>()
  for entry in entries {
    tally = results.teams.get(entry.key) else continue
    due = i128(per_game) * i128(tally.played())
    if entry.stones.size != due {
      message = "{entry.name} has {entry.stones.size.with_noun("stone", "stones")} "
        + "for {tally.played().with_noun("game", "games")}, and should have {due}"
      problems.push(Problem { file: :stones(entry.stones[0].file), line: none, message })
    }
  }

  problems
}
