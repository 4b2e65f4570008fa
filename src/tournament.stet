// Applies the drop table to each team, and ranks them.
import ./grouping { Entry }
import ./problems { Mistake, Problem, Problems }
import ./ranking { Ranked, Team, is_ranking }
import ./rules { Rules }
import ./scorecard { drop_worst }

pub fn rank_teams(entries: [Entry], rules: Rules) -> List<Ranked> {
  claim succeeds == entries.all(entry => can_be_scored(entry, rules))
  claim if succeeds { is_ranking(result) }

  // Each team is there once, with its own stones.
  claim if succeeds {
    is_permutation(result.map(line => line.team.name), entries.map(entry => entry.name))
  }

  claim if succeeds and entries.all_distinct(entry => entry.key) {
    result.all_distinct(line => line.team.key)
  }

  claim if succeeds {
    every line in result {
      any entry in entries { is_scored(line.team, entry, rules) }
    }
  }

  claim if succeeds {
    every entry in entries {
      any line in result { is_scored(line.team, entry, rules) }
    }
  }

  var teams = List<Team>(), problems = List<Problem>()
  for at, entry in entries {
    invariant teams.size + problems.size == at
    invariant problems.is_empty() == entries[..at].all(done => can_be_scored(done, rules))
    invariant if problems.is_empty() {
      every i in 0..at { is_scored(teams[i], entries[i], rules) }
    }

    team = score(entry, rules) catch mistake {
      problems.push(Problem { file: :rules, line: none, message: mistake.message })
      continue
    }

    teams.push(team)
  }

  if not problems.is_empty() { fail Problems { all: problems } }

  ranked = ranking.rank(teams)
  prove teams.map(team => team.name) == entries.map(entry => entry.name)
  proof permutation_map(ranked.map(line => line.team), teams, team => team.name)
  prove ranked.map(line => line.team).map(team => team.name) == ranked.map(line => line.team.name)
  proof permutation_distinct(ranked.map(line => line.team), teams, team => team.key)
  ranked
}

// The table has a row for the entry, which leaves it a stone to count.
spec fn can_be_scored(entry: Entry, rules: Rules) -> Bool {
  rules.drop_table.drops_for(entry.stones.size) is some(drops) and drops < entry.stones.size
}

// The team has all of the entry's stones, and has lost as many as the table says.
spec fn is_scored(team: Team, entry: Entry, rules: Rules) -> Bool {
  team.name == entry.name
    and team.key == entry.key
    and team.card.dropped.size == rules.drop_table.drops_for(entry.stones.size)
    and is_permutation(team.card.counted + team.card.dropped, entry.stones)
}

fn score(entry: Entry, rules: Rules) -> Team {
  claim succeeds == can_be_scored(entry, rules)
  claim if succeeds { is_scored(result, entry, rules) }

  thrown = entry.stones.size
  drops = rules.drop_table.drops_for(thrown) else fail Mistake {
    message: "{entry.name} threw {thrown}, and the drop table has no row for that number",
  }

  card = drop_worst(entry.stones, drops) else fail Mistake {
    message: "{entry.name} threw {thrown}, and dropping {drops} leaves no stone to count",
  }

  Team(entry.name, entry.key, card)
}
