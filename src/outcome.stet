// Takes the official's files through each stage, up to the first that finds a problem.
import ./cross_check
import ./games_file
import ./overall { Seed }
import ./placing { PoolTable, place_in_pools }
import ./ranking { Ranked }
import ./rules_file
import ./stones_file { StonesFile }
import ./tournament { rank_teams }

// The whole text of each file that was named.
pub data Files { rules: Text, stones: List<StonesFile>, games: Text? }

// There are standings only if there's a games file, and `seeds` only for two or more pools.
pub data Outcome { ranked: List<Ranked>, standings: Standings? }
pub data Standings { pools: List<PoolTable>, seeds: List<Seed>? }

pub fn decide(files: Files) -> Outcome {
  claim succeeds == pass_every_stage(files)
  claim if succeeds { is_outcome_of(result, files) }

  // Every stone in the report, whether it counted or not, is fairly charged beside a miss.
  claim if succeeds {
    rules_file.parse(files.rules) returns rules and every line in result.ranked {
      every stone in line.team.card.counted + line.team.card.dropped {
        stone.is_fair_beside_miss(rules)
      }
    }
  }

  rules = rules_file.parse(files.rules)
  entries = stones_file.parse(files.stones, rules)
  games = files.games else return Outcome { ranked: rank_teams(entries, rules), standings: none }

  // The games' problems come before those of the drop table's fit, which ranking finds.
  results = games_file.parse(games)
  cross_check.check(entries, results, rules)
  ranked = rank_teams(entries, rules)
  pools = place_in_pools(ranked, results)
  seeds = overall.seed(pools)
  Outcome { ranked, standings: Standings { pools, seeds } }
}

spec fn pass_every_stage(files: Files) -> Bool {
  rules_file.parse(files.rules) returns rules
    and stones_file.parse(files.stones, rules) returns entries
    and (if files.games is some(games) {
      games_file.parse(games) returns results
        and cross_check.check(entries, results, rules) succeeds
    })
    and rank_teams(entries, rules) succeeds
}

// Each reader is given its own file, and each later stage what the ones before it returned.
spec fn is_outcome_of(outcome: Outcome, files: Files) -> Bool {
  rules_file.parse(files.rules) returns rules
    and stones_file.parse(files.stones, rules) returns entries
    and rank_teams(entries, rules) returns ranked
    and identical(outcome.ranked, ranked)
    and match files.games {
      none => outcome.standings is none
      some(games) => games_file.parse(games) returns results
        and outcome.standings is some(standings)
        and identical(standings.pools, place_in_pools(ranked, results))
        and identical(standings.seeds, overall.seed(standings.pools))
    }
}
