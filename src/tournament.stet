// Applies the drop table to each team, and ranks them.
import ./problems { Mistake, Problem, Problems }
import ./ranking { Standing, Team }
import ./rules { Rules }
import ./scorecard { drop_worst }
import ./stones_file { Entry }

pub fn standings(entries: [Entry], rules: Rules) -> List<Standing> {
  claim if succeeds { result.size == entries.size }
  claim if succeeds {
    every entry in entries {
      any standing in result { is_scored(standing.team, entry, rules) }
    }
  }

  var teams = List<Team>(), problems = List<Problem>()
  for at, entry in entries {
    invariant teams.size + problems.size == at
    invariant if problems.is_empty() {
      every i in 0..at { is_scored(teams[i], entries[i], rules) }
    }

    team = score(entry, rules) catch mistake {
      problems.push(Problem { line: none, message: mistake.message })
      continue
    }

    teams.push(team)
  }

  if not problems.is_empty() { fail Problems { all: problems } }
  ranking.rank(teams)
}

// The team has all of the entry's stones, and has lost as many as the table says.
spec fn is_scored(team: Team, entry: Entry, rules: Rules) -> Bool {
  team.name == entry.name
    and team.card.dropped.size == rules.drops_for(entry.stones.size)
    and is_permutation(team.card.counted + team.card.dropped, entry.stones)
}

fn score(entry: Entry, rules: Rules) -> Team {
  claim succeeds == (rules.drops_for(entry.stones.size) is some(n) and n < entry.stones.size)
  claim if succeeds { is_scored(result, entry, rules) }

  thrown = entry.stones.size
  drops = rules.drops_for(thrown) else fail Mistake {
    message: "{entry.name} threw {thrown}, and the drop table has no row for that number",
  }

  card = drop_worst(entry.stones, drops) else fail Mistake {
    message: "{entry.name} threw {thrown}, and dropping {drops} leaves no stone to count",
  }

  Team(entry.name, card)
}
