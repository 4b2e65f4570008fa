// draw-shot RULES STONES... [--games FILE]
//
// Reads the official's files, and prints either the ranking or what's wrong with them.
import cli
import io
import printf
import ./outcome { Files, decide }
import ./problems { FileNames, Problems }
import ./report { Decimals }
import ./stones_file { StonesFile }

// Ranks curling teams by their mean distance from the pin, less each team's worst stones.
data Options {
  rules: cli.File,  // the radius, fixed points, charge for a miss and drop table
  stones: OneOrMoreFiles,  // one or more CSVs with the columns team,stone,pin,a,b, in order
  games: cli.File?,  // a CSV with the columns game,winner,loser and perhaps pool, for standings
  decimals: Decimals = 2,  // decimal places to print, which never affect the ranking
}

type OneOrMoreFiles = List<cli.File> where it.size > 0

Options is cli.Cli {
  rules as "RULES", stones as "STONES", games as "--games FILE", decimals as "--places N"
}

fn Options.file_names(self) -> FileNames {
  FileNames {
    rules: @rules.text(),
    stones: @stones.map(file => copy file.text()),
    games: @games?.text(),
  }
}

fn read_files(options: Options) -> Files {
  claim if succeeds { are_read_from(result, options) }

  Files {
    rules: io.read_text(options.rules.path()),
    stones: options.stones.map(file => StonesFile {
      name: file.text(),
      text: io.read_text(file.path()),
    }),
    games: if options.games is some(file) { io.read_text(file.path()) } else { none },
  }
}

// Each file that was named has been read in full, and its text is in its own place.
spec fn are_read_from(files: Files, options: Options) -> Bool {
  was_read(options.rules, files.rules)
    and files.stones.size == options.stones.size
    and (every i in 0..files.stones.size { was_read(options.stones[i], files.stones[i].text) })
    and match options.games {
      some(file) => files.games is some(text) and was_read(file, text)
      none => files.games is none
    }
}

spec fn was_read(file: cli.File, text: Str) -> Bool {
  any io.read_text(path, _) returned whole {
    path.display() == file.path().display() and whole == text
  }
}

fn report_text(options: Options) -> Text {
  // Each step is given what the one before it returned, and the report is what comes back.
  claim before decide(given) { are_read_from(given, options) }
  claim before report.render(given, decimals) {
    last decide returned decided and identical(decided, given) and decimals == options.decimals
  }

  claim if succeeds { last report.render returned text and text == result }

  report.render(decide(read_files(options)), options.decimals)
}

fn refuse(messages: [Text]) -> u8 {
  for message in messages { io.print_error(printf.replace_control_chars(message)) }
  count = messages.size.with_noun("problem", "problems")
  io.print_error("draw-shot: no ranking, because of {count}")
  1
}

pub fn main() -> u8 {
  // Nothing is printed from input that has a problem, and exit code 0 means the whole report.
  claim before io.with_stdout(_) { report_text returned _ }
  claim if result == 0 { report_text never failed }
  claim if result == 0 {
    every report_text(_) returned text { io.printed() == text.bytes }
  }

  claim never uses Stdout except [io.with_stdout, cli.read, cli.report]

  options = cli.read<Options>("draw-shot", reject_repeats: true) catch e { return cli.report(e) }
  text = report_text(options) catch e {
    return match e {
      Problems(found) => refuse(found.describe(options.file_names()))
      io.Error(reason) => io.report(2, "draw-shot: {reason}")
    }
  }

  io.with_stdout(add => add(text)) catch e {
    return io.report(3, "draw-shot: the output is incomplete: {e}")
  }

  0
}
