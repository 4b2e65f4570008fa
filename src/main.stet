// draw-shot RULES STONES... [--games FILE]
//
// Reads the official's files, and prints either the ranking or what's wrong with them.
import cli
import io
import printf
import ./cross_check
import ./grouping { Entry }
import ./games_file { Results }
import ./overall
import ./placing
import ./problems { FileNames, Problems }
import ./report { Decimals }
import ./rules { Rules }
import ./rules_file
import ./stones_file { StonesFile }
import ./tournament

// Ranks curling teams by their mean distance from the pin, less each team's worst stones.
data Options {
  rules: cli.File,  // the radius, fixed points, charge for a miss and drop table
  stones: OneOrMoreFiles,  // one or more CSVs with the columns team,stone,pin,a,b, in order
  games: cli.File?,  // a CSV with the columns game,winner,loser and perhaps pool, for standings
  decimals: Decimals = 2,  // decimal places to print, which never affect the ranking
}

type OneOrMoreFiles = List<cli.File> where it.size > 0

Options is cli.Cli {
  rules as "RULES", stones as "STONES", games as "--games FILE", decimals as "--places N"
}

fn Options.file_names(self) -> FileNames {
  FileNames {
    rules: @rules.text(),
    stones: @stones.map(file => copy file.text()),
    games: @games?.text(),
  }
}

fn report_text(options: Options) -> Text {
  // Each reader is given the whole of its own file.
  claim before rules_file.parse(given) {
    any io.read_text(path, _) returned text {
      path.display() == options.rules.path().display() and text == given
    }
  }

  claim before stones_file.parse(given, _) {
    given.size == options.stones.size and every i in 0..given.size {
      any io.read_text(path, _) returned text {
        path.display() == options.stones[i].path().display() and text == given[i].text
      }
    }
  }

  claim before games_file.parse(given) {
    options.games is some(file) and any io.read_text(path, _) returned text {
      path.display() == file.path().display() and text == given
    }
  }

  // Each stage is given what the one before it returned, and the report is what comes back.
  claim before stones_file.parse(_, given) {
    last rules_file.parse returned rules and identical(rules, given)
  }

  claim before tournament.rank_teams(entries, given) {
    last rules_file.parse returned rules
      and identical(rules, given)
      and last stones_file.parse returned teams
      and identical(teams, entries)
  }

  claim before report.render(ranked, decimals, _, _) {
    last tournament.rank_teams returned all
      and identical(all, ranked)
      and decimals == options.decimals
  }

  claim before cross_check.check(entries, results, given) {
    last rules_file.parse returned rules
      and identical(rules, given)
      and last stones_file.parse returned teams
      and identical(teams, entries)
      and last games_file.parse returned games
      and identical(games, results)
  }

  claim before placing.place_in_pools(ranked, results) {
    cross_check.check returned _
      and last tournament.rank_teams returned all
      and identical(all, ranked)
      and last games_file.parse returned games
      and identical(games, results)
  }

  claim before report.render(_, _, pools, seeds) {
    (if options.games is none {
      pools.is_empty()
    } else {
      last placing.place_in_pools returned placed and identical(placed, pools)
    })
      and last overall.seed(pools) returned seeded
      and identical(seeded, seeds)
  }

  // Every stone in the report, whether it counted or not, is fairly charged beside a miss.
  claim before report.render(ranked, _, _, _) {
    last rules_file.parse returned rules and every line in ranked {
      every stone in line.team.card.counted + line.team.card.dropped {
        stone.is_fair_beside_miss(rules)
      }
    }
  }

  claim if succeeds { last report.render returned text and text == result }

  rules_text = io.read_text(options.rules.path())
  stones =
    options.stones.map(file => StonesFile { name: file.text(), text: io.read_text(file.path()) })
  games = if options.games is some(file) { some(io.read_text(file.path())) } else { none }

  rules = rules_file.parse(rules_text)
  entries = stones_file.parse(stones, rules)
  results = if games is some(text) { some(checked_results(text, entries, rules)) } else { none }
  ranked = tournament.rank_teams(entries, rules)
  pools = if results is some(all) { placing.place_in_pools(ranked, all) } else { [] }
  report.render(ranked, options.decimals, pools, overall.seed(pools))
}

fn checked_results(text: Str, entries: [Entry], rules: Rules) -> Results {
  results = games_file.parse(text)
  cross_check.check(entries, results, rules)
  results
}

fn refuse(messages: [Text]) -> u8 {
  for message in messages { io.print_error(printf.replace_control_chars(message)) }
  count = messages.size.with_noun("problem", "problems")
  io.print_error("draw-shot: no ranking, because of {count}")
  1
}

pub fn main() -> u8 {
  // Nothing is printed from input that has a problem, and exit code 0 means the whole report.
  claim before io.with_stdout(_) { report_text returned _ }
  claim if result == 0 { report_text never failed }
  claim if result == 0 {
    every report_text(_) returned text { io.printed() == text.bytes }
  }

  claim never uses Stdout except [io.with_stdout, cli.read, cli.report]

  options = cli.read<Options>("draw-shot", reject_repeats: true) catch e { return cli.report(e) }
  text = report_text(options) catch e {
    return match e {
      Problems(found) => refuse(found.describe(options.file_names()))
      io.Error(reason) => io.report(2, "draw-shot: {reason}")
    }
  }

  io.with_stdout(add => add(text)) catch e {
    return io.report(3, "draw-shot: the output is incomplete: {e}")
  }

  0
}
