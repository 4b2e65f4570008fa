// Headers, quotes, blank lines and rows of the wrong width, in the stones and the games files.
import server/scenarios { CommandResult, run_command, write_file }
import ./setup { header, one_problem, refused_with, rules_with, with_files }

test "a missing column is given a line in the games file, and none in a stones file"
    with scenarios {
  with_files(stones: "{header}A,1,5,,\nB,1,6,,\n", games: "game,winner\n1,A\n", () => {
    expect run_command("rules stones --games games")
      == one_problem("games:1: the first row has to name the columns game,winner,loser")

    write_file("stones", "team,stone,pin\nA,1,5\n")
    expect run_command("rules stones")
      == one_problem("stones: the first row has to name the columns team,stone,pin,a,b")
  })
}

test "stray quotes that look like a note of two lines can't lose a stone" with scenarios {
  stones = each(
    "team,stone,pin,a,b,note,sheet,judge\nA,1,10,,,,,\nA,2,20,,,\"\n\",3,30\n",
    "team,stone,pin,a,b,note\nA,1,10,,,\nA,2,20,,,\"wet ice\nmeasured again\"\n",
  )

  with_files(stones: stones, () => {
    expect run_command("rules stones") == one_problem(
      "stones:3: a cell has a line break, so look for a stray quote, or put the note on one line"
    )
  })
}

test "a quoted note on one line is accepted, and so are CRLF line ends" with scenarios {
  stdout = """
    Rank  Team   Mean  Counted
       1  A     24.20   1 of 2

    A
      1  24.20  counted  edge 10
      2  34.20  DROPPED  edge 20

    """

  note = `"wet ice, ""slow"", measured again"`
  stones = "team,stone,pin,a,b,note\r\nA,1,10,,,{note}\r\nA,2,20,,,\r\n"
  with_files(rules_with("drop 1 of 2+"), stones, () => {
    expect run_command("rules stones") == CommandResult { stdout }
  })
}

test "a line whose cells are all blank is skipped, however many it has" with scenarios {
  stdout = """
    Standings
    Place  Team  Won  Lost   Mean
        1  A       1     0  19.20
        2  B       0     1  16.20

    Rank  Team   Mean  Counted
       1  B     16.20   1 of 1
       2  A     19.20   1 of 1

    B
      1  16.20  counted  edge 2

    A
      1  19.20  counted  edge 5

    """

  stones = "{header}A,1,5,,\n   \n,,\nB,1,2,,\n,,,,,,,\n"
  games = "game,winner,loser\n \n1,A,B\n,\n"
  with_files(stones: stones, games: games, () => {
    expect run_command("rules stones --games games") == CommandResult { stdout }
  })
}

test "a blank line still counts in the numbers of the lines below it" with scenarios {
  games = "game,winner,loser\n1,A,B\n \n2,Italy,A\n"
  with_files(stones: "{header}A,1,5,,\nB,1,6,,\n", games: games, () => {
    expect run_command("rules stones --games games")
      == one_problem("games:4: Italy has games, but isn't in the stones file")
  })
}

test "a row that's short or long doesn't hide the problems below it" with scenarios {
  with_files(stones: "{header}A,1,5\nA,2,20,9,,\nB,1,ten,,\n", () => {
    expect run_command("rules stones") == refused_with("""
      stones:2: this row has 3 cells, but the header has 5
      stones:3: this row has 6 cells, but the header has 5
      stones:4: B, 1: 'ten' isn't a number from 0 to 1000000 with at most 6 decimals
      draw-shot: no ranking, because of 3 problems

      """)
  })
}

type Width = Int where 1 <= it <= 8
type Line = good | nameless | blank(Width, Space) | filled(Width) | line_break | stray_quote

table Space | cell: Str {
  nothing   | ""
  spaces    | "  "
  other     | "\t\u{a0}\u{3000}"
  quoted    | "\" \""
}

test "each bad line is reported in order, up to broken CSV, and a blank one changes nothing" (
  lines: List<Line>,
) with scenarios {
  // A good row starts with a name of its own.
  (file, columns, rest, no_name) = each(
    ("stones", "stone,team,pin,a,b", ",A,5,,", "both a team and a name for the stone"),
    ("games", "game,winner,loser", ",A,B", "a name for the game, a winner and a loser"),
  )

  width = columns.count(",") + 1
  var text = "{columns}\n", without_blanks = "{columns}\n", problems = List<Text>()
  var is_searching = true
  for at, line in lines + [:good] {
    (row, problem): (Text, Text?) = match line {
      :good => ("{at}{rest}", none)
      :nameless => (rest, "a row needs {no_name}")
      :blank(size, space) => (List.filled(size, space.cell).join(","), none)
      :filled(size) if size == width => continue
      :filled(size) => (
        "{",".repeat(size - 1)}x",
        "this row has {size.with_noun("cell", "cells")}, but the header has {width}",
      )
      :line_break => (
        "\"\n\"",
        "a cell has a line break, so look for a stray quote, or put the note on one line",
      )
      :stray_quote => ("5\"", "an unquoted cell contains a quote")
    }

    if is_searching and problem is some(message) {
      problems.push("{file}:{text.count("\n") + 1}: {message}")
    }

    text.add("{row}\n")
    if line is not :blank(_, _) { without_blanks.add("{row}\n") }
    if line is :line_break | :stray_quote { is_searching = false }
  }

  with_files(stones: "{header}A,x,5,,\nB,x,5,,\n", games: "game,winner,loser\n1,A,B\n", () => {
    command = if file == "games" { "rules stones --games games" } else { "rules stones" }
    write_file(file, text)
    result = run_command(command)
    if problems.is_empty() {
      write_file(file, without_blanks)
      expect result.exit_code == 0 and result == run_command(command)
    } else {
      expect result.exit_code == 1 and result.stdout == ""
      expect result.stderr.cut_text("\ndraw-shot: no ranking").0 == problems.join("\n")
    }
  })
}
