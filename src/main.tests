// These tests run the real main on a simulated machine.
import server/scenarios { CommandResult, run_command, write_file }
import ./samples { sample_rules_text }

fn with_stones(rows: Str, scene: fn()) {
  scenarios.run(main, autostart: false, () => {
    write_file("rules", sample_rules_text)
    write_file("stones", "team,stone,pin,a,b\n{rows}")
    scene()
  })
}

fn refused_with(stderr: Str) -> CommandResult { CommandResult { exit_code: 1, stderr } }

test "a tournament is ranked" with scenarios {
  with_stones("Italy,G1,miss,,\nSweden,G1,,45,50\n", () => {
    expect run_command("rules stones --places 3") == CommandResult {
      stdout: """
        Rank  Team       Mean  Counted
           1  Sweden    3.690   1 of 1
           2  Italy   199.600   1 of 1

        Sweden
          G1  3.690  counted  triangulated from 45 and 50

        Italy
          G1  199.600  counted  miss

        """,
    }
  })
}

test "one unresolved stone holds back the ranking, even if it might be dropped" with scenarios {
  with_stones("A,1,5,,\nA,2,5,,\nA,3,,1,1\nB,1,5,,\n", () => {
    expect run_command("rules stones") == refused_with("""
      stones:4: A, 3: can't triangulate a = 1, b = 1: no position fits both readings
      draw-shot: no ranking, because of 1 problem

      """)
  })
}

test "a problem with the rules is reported against that file" with scenarios {
  with_stones("A,1,5,,\n", () => {
    ending = "\ndraw-shot: no ranking, because of 1 problem\n"
    write_file("rules", sample_rules_text.replace("1-2", "2"))
    expect run_command("rules stones")
      == refused_with("rules: A threw 1, and the drop table has no row for that number{ending}")

    write_file("rules", "")
    expect run_command("rules stones") == refused_with("rules: there's no 'radius' line{ending}")
  })
}

test "a missing file or a wrong option exits with 2" with scenarios {
  with_stones("", () => {
    expect run_command("rules x")
      == CommandResult { exit_code: 2, stderr: "draw-shot: \"x\": no such file or folder\n" }
    expect run_command("rules stones --places 11").exit_code == 2
    expect run_command("--help").stdout.contains("usage")
  })
}

test "a stones file that isn't UTF-8 isn't ranked" with scenarios {
  with_stones("", () => {
    write_file("stones", concat(["team,stone,pin,a,b\nA,1,5,,\n", [0xc5], "re,1,5,,\n"]))
    result = run_command("rules stones")
    expect result.exit_code == 2 and result.stdout == ""
  })
}

test "a reader that goes away ends the tool with 141" with scenarios {
  with_stones("A,1,5,,\n", () => {
    process = scenarios.start_command("rules stones")
    process.close_output()
    expect process.wait_for_exit(1m) == 141
  })
}

const example_rules = "radius 14.2\nmiss 199.6\n{points_and_drops}"
const points_and_drops = "point a 0 61\npoint b 61 0\ndrop 1 of 2-11\ndrop 2 of 12+\n"

fn expect_run(rules: Str, stones: Str, expected: CommandResult) {
  scenarios.run(main, autostart: false, () => {
    write_file("rules", rules)
    write_file("stones", stones)
    expect run_command("rules stones") == expected
  })
}

fn one_problem(message: Str) -> CommandResult {
  refused_with("{message}\ndraw-shot: no ranking, because of 1 problem\n")
}

test "a miss in meters among centimeters isn't a team's best stone" with scenarios {
  expect_run(
    example_rules.replace("199.6", "1.996"),
    "team,stone,pin,a,b\nA,1,miss,,\nA,2,miss,,\nB,1,10,,\nB,2,5,,\n",
    one_problem("rules: the charge for a miss, 1.996, has to be more than the radius, 14.2"),
  )
}

test "a miss that equals the radius is refused, even if its line comes first" with scenarios {
  expect_run(
    "miss 14.2\nradius 14.2\n{points_and_drops}",
    "team,stone,pin,a,b\nA,1,miss,,\nA,2,,45,50\n",
    one_problem("rules: the charge for a miss, 14.2, has to be more than the radius, 14.2"),
  )
}

test "a stone that's farther away than a miss is reported, though it would drop" with scenarios {
  expect_run(
    example_rules,
    "team,stone,pin,a,b\nA,1,500,,\nA,2,miss,,\nA,3,10,,\n",
    one_problem(
      "stones:2: A, 1: its distance, 514.2, is more than the charge for a miss, 199.6, "
        + "so correct the reading or enter 'miss'"
    ),
  )
}

test "a stone a millionth beyond a miss is listed among the other problems" with scenarios {
  expect_run(
    example_rules,
    "team,stone,pin,a,b\nA,1,ten,,\nA,2,20,,\nA,3,185.400001,,\nA,4,,1,1\n",
    refused_with(
      "stones:2: A, 1: 'ten' isn't a number from 0 to 1000000 with at most 6 decimals\n"
        + "stones:4: A, 3: its distance, 199.600001, is more than the charge for a miss, 199.6, "
        + "so correct the reading or enter 'miss'\n"
        + "stones:5: A, 4: can't triangulate a = 1, b = 1: no position fits both readings\n"
        + "draw-shot: no ranking, because of 3 problems\n"
    ),
  )
}

test "a stone exactly as far away as a miss is ranked" with scenarios {
  stones = "team,stone,pin,a,b\nA,1,185.4,,\nA,2,miss,,\nA,3,10,,\n"
  expect_run(example_rules, stones, CommandResult {
    stdout: """
      Rank  Team    Mean  Counted
         1  A     111.90   2 of 3

      A
        1  199.60  counted  edge 185.4
        2  199.60  DROPPED  miss
        3   24.20  counted  edge 10

      """,
  })
}

test "stray quotes that look like a note of two lines can't lose a stone" with scenarios {
  stones = each(
    "team,stone,pin,a,b,note,sheet,judge\nA,1,10,,,,,\nA,2,20,,,\"\n\",3,30\n",
    "team,stone,pin,a,b,note\nA,1,10,,,\nA,2,20,,,\"wet ice\nmeasured again\"\n",
  )

  expect_run(
    example_rules,
    stones,
    one_problem(
      "stones:3: a cell has a line break, so look for a stray quote, or put the note on one line"
    ),
  )
}

test "a quoted note on one line is accepted, and so are CRLF line ends" with scenarios {
  note = `"wet ice, ""slow"", measured again"`
  stones = "team,stone,pin,a,b,note\r\nA,1,10,,,{note}\r\nA,2,20,,,\r\n"
  expect_run(example_rules, stones, CommandResult {
    stdout: """
      Rank  Team   Mean  Counted
         1  A     24.20   1 of 2

      A
        1  24.20  counted  edge 10
        2  34.20  DROPPED  edge 20

      """,
  })
}

const rules_for_games = """
  radius 14.2
  miss 199.6
  point a 0 61
  point b 61 0
  drop 0 of 1
  drop 1 of 2+

  """

fn expect_with_games(rules: Str, stones: Str, games: Str, expected: CommandResult, more: Str = "") {
  scenarios.run(main, autostart: false, () => {
    write_file("rules", rules)
    write_file("stones", "team,stone,pin,a,b\n{stones}")
    write_file("games", games)
    expect run_command("rules stones{more} --games games") == expected
  })
}

test "a game that's entered twice is reported against the games file" with scenarios {
  expect_with_games(
    rules_for_games,
    "A,1,10,,\nB,1,20,,\nC,1,30,,\n",
    "game,winner,loser\n1,A,B\n2,B,C\n1,A,B\n",
    one_problem("games:4: A already has a game named 1, on line 2"),
  )
}

test "an unreadable games file exits with 2, even if another file has a problem" with scenarios {
  with_stones(each("A,1,5,,\n", "A,1,five,,\n"), () => {
    expect run_command("rules stones --games x")
      == CommandResult { exit_code: 2, stderr: "draw-shot: \"x\": no such file or folder\n" }

    write_file("games", concat(["game,winner,loser\n1,A,", [0xc5], "re\n"]))
    result = run_command("rules stones --games games")
    expect result.exit_code == 2 and result.stdout == ""
  })
}

test "a misspelt team is noticed" with scenarios {
  expect_with_games(
    rules_for_games,
    "Sweden,1,10,,\nSweden,2,20,,\nSwedn,1,30,,\nItaly,1,15,,\nItaly,2,25,,\nItaly,3,35,,\n",
    "game,winner,loser\n1,Sweden,Italy\n",
    one_problem("stones:4: Swedn has stones, but isn't in the games file"),
  )
}

test "problems come in stages, with the games' before the drop table's fit" with scenarios {
  (stones, games, problem) = each(
    ("A,1,5,,\nB,,5,,\n", "1,A,A\n", "stones:3: a row needs both a team and a name for the stone"),
    ("A,1,5,,\nB,1,5,,\n", "1,A,A\n", "games:2: A can't play itself"),
    ("A,1,5,,\n", "1,A,B\n", "games:2: B has games, but isn't in the stones file"),
    (
      "A,1,5,,\nB,1,5,,\nB,2,5,,\n",
      "1,A,B\n",
      "rules: A threw 1, and the drop table has no row for that number",
    ),
  )

  expect_with_games(example_rules, stones, "game,winner,loser\n{games}", one_problem(problem))
}

test "a missing stone is noticed" with scenarios {
  expect_with_games(
    "{rules_for_games}stones 2 per game\n",
    "Sweden,1,10,,\nSweden,2,20,,\nSweden,3,30,,\nSweden,4,40,,\n"
      + "Italy,1,15,,\nItaly,2,25,,\nItaly,3,35,,\n",
    "game,winner,loser\n1,Sweden,Italy\n2,Italy,Sweden\n",
    one_problem("stones: Italy has 3 stones for 2 games, and should have 4"),
  )
}

test "without a games file, the number of stones for each game has no effect" with scenarios {
  with_stones("A,1,5,,\n", () => {
    before = run_command("rules stones")
    write_file("rules", "{sample_rules_text}\nstones 2 per game\n")
    expect before.exit_code == 0 and run_command("rules stones") == before
  })
}

test "three teams that beat each other are placed by their unrounded means" with scenarios {
  stdout = """
    Standings
    Place  Team  Won  Lost   Mean
        1  A       1     1  24.20
        2  C       1     1  24.20  behind A on mean
        3  B       1     1  24.20  behind C on mean

    Rank  Team   Mean  Counted
       1  A     24.20   1 of 1
       2  C     24.20   1 of 1  behind A before rounding
       3  B     24.20   1 of 1  behind C before rounding

    A
      1  24.20  counted  edge 10.001

    C
      1  24.20  counted  edge 10.002

    B
      1  24.20  counted  edge 10.004

    """

  expect_with_games(
    rules_for_games,
    "A,1,10.001,,\nB,1,10.004,,\nC,1,10.002,,\n",
    "game,winner,loser\n1,A,B\n2,B,C\n3,C,A\n",
    CommandResult { stdout },
  )
}

test "level teams that haven't all met equally often are placed by mean" with scenarios {
  stdout = """
    Standings
    Place  Team  Won  Lost   Mean
        1  F       2     1  74.20
        2  D       1     0  64.20
        3  B       1     1  24.20
        4  C       1     1  34.20  behind B on mean
        5  A       1     1  44.20  behind C on mean
        6  E       1     3  19.20

    Rank  Team   Mean  Counted
       1  E     19.20   1 of 1
       2  B     24.20   1 of 1
       3  C     34.20   1 of 1
       4  A     44.20   1 of 1
       5  D     64.20   1 of 1
       6  F     74.20   1 of 1

    E
      1  19.20  counted  edge 5

    B
      1  24.20  counted  edge 10

    C
      1  34.20  counted  edge 20

    A
      1  44.20  counted  edge 30

    D
      1  64.20  counted  edge 50

    F
      1  74.20  counted  edge 60

    """

  expect_with_games(
    rules_for_games,
    "A,1,30,,\nB,1,10,,\nC,1,20,,\nD,1,50,,\nE,1,5,,\nF,1,60,,\n",
    "game,winner,loser\n1,A,B\n2,C,A\n3,B,E\n4,D,C\n5,F,E\n6,E,F\n7,F,E\n",
    CommandResult { stdout },
  )
}

test "one pool has its own heading, which can't send the terminal a command" with scenarios {
  with_stones("Åre,1,5,,\nB,1,5,,\n", () => {
    write_file("games", "game,winner,loser,pool\n1,b,ÅRE, W\u{1b}[2J\n")
    expect run_command("rules stones --games games").stdout == """
      Pool W\u{fffd}[2J
      Place  Team  Won  Lost   Mean
          1  B       1     0  19.20
          2  Åre     0     1  19.20

      {run_command("rules stones").stdout}
      """
  })
}

test "two level teams are placed by their own game, whatever their means" with scenarios {
  stdout = """
    Standings
    Place  Team    Won  Lost   Mean
        1  Italy     2     1  59.20
        2  Sweden    2     1  29.20  behind Italy on head-to-head
        3  Canada    1     2  44.20
        4  Japan     1     2  11.45  behind Canada on head-to-head

    Rank  Team     Mean  Counted
       1  Japan   11.45   2 of 3
       2  Sweden  29.20   2 of 3
       3  Canada  44.20   2 of 3
       4  Italy   59.20   2 of 3

    Japan
      1   3.69  counted  triangulated from 45 and 50
      2  19.20  counted  edge 5
      3  74.20  DROPPED  edge 60

    Sweden
      1  24.20  counted  edge 10
      2  34.20  counted  edge 20
      3  44.20  DROPPED  edge 30

    Canada
      1   39.20  counted  edge 25
      2   49.20  counted  edge 35
      3  104.20  DROPPED  edge 90

    Italy
      1   54.20  counted  edge 40
      2   64.20  counted  edge 50
      3  199.60  DROPPED  miss

    """

  expect_with_games(
    "{rules_for_games}stones 1 per game\n",
    "Sweden,1,10,,\nSweden,2,20,,\nSweden,3,30,,\nItaly,1,40,,\nItaly,2,50,,\n"
      + "Italy,3,miss,,\nJapan,1,,45,50\nJapan,2,5,,\nJapan,3,60,,\nCanada,1,25,,\n"
      + "Canada,2,35,,\nCanada,3,90,,\n",
    "loser,sheet,winner,game\nSWEDEN,A,italy,1\nJapan,B,Canada,1\n,,,\nJapan,A,Sweden,2\n"
      + "Canada,B,Italy,2\nCanada,A,Sweden,3\nItaly,B,Japan,3\n",
    CommandResult { stdout },
  )
}

test "teams that head-to-head leaves level repeat it among themselves" with scenarios {
  stdout = """
    Standings
    Place  Team  Won  Lost  Mean
        1  A       3     2  54.2
        2  B       3     2  44.2  behind A on head-to-head
        3  C       3     2  34.2  behind B on head-to-head
        4  D       3     2  24.2  behind C on head-to-head
        5  E       2     3  19.2
        6  F       1     4  15.2

    Rank  Team  Mean  Counted
       1  F     15.2   1 of 1
       2  E     19.2   1 of 1
       3  D     24.2   1 of 1
       4  C     34.2   1 of 1
       5  B     44.2   1 of 1
       6  A     54.2   1 of 1

    F
      1  15.2  counted  edge 1

    E
      1  19.2  counted  edge 5

    D
      1  24.2  counted  edge 10

    C
      1  34.2  counted  edge 20

    B
      1  44.2  counted  edge 30

    A
      1  54.2  counted  edge 40

    """

  expect_with_games(
    rules_for_games,
    "A,1,40,,\nB,1,30,,\nC,1,20,,\nD,1,10,,\nE,1,5,,\nF,1,1,,\n",
    "game,winner,loser\n1,A,B\n1,C,D\n1,E,F\n2,A,C\n2,B,E\n2,D,F\n3,D,A\n3,C,E\n3,F,B\n"
      + "4,B,C\n4,D,E\n4,A,F\n5,B,D\n5,E,A\n5,C,F\n",
    CommandResult { stdout },
    more: " --places 1",
  )
}

test "two pools also get an overall order" with scenarios {
  stdout = """
    Pool West
    Place  Team  Won  Lost   Mean
        1  D       2     0  69.20
        2  E       1     1  19.70
        3  F       0     2  15.70

    Pool East
    Place  Team  Won  Lost   Mean
        1  B       1     1  34.20
        1  C       1     1  34.20  tied with B
        3  A       1     1  34.20  behind C on best stone

    Overall
    Place  Team  Pool  In pool   Mean
        1  B     East        1  34.20
        1  C     East        1  34.20  tied with B
        3  D     West        1  69.20  behind C on mean
        4  E     West        2  19.70
        5  F     West        3  15.70
        6  A     East        3  34.20  behind F on mean

    Rank  Team   Mean  Counted
       1  F     15.70   2 of 3
       2  E     19.70   2 of 3
       3  A     34.20   2 of 3  tied
       3  B     34.20   2 of 3  tied
       3  C     34.20   2 of 3  tied
       6  D     69.20   2 of 3

    F
      1  15.20  counted  edge 1
      2  16.20  counted  edge 2
      3  17.20  DROPPED  edge 3

    E
      1  19.20  counted  edge 5
      2  20.20  counted  edge 6
      3  21.20  DROPPED  edge 7

    A
      1   34.20  counted  edge 20
      2   34.20  counted  edge 20
      3  104.20  DROPPED  edge 90

    B
      1   24.20  counted  edge 10
      2   44.20  counted  edge 30
      3  113.20  DROPPED  edge 99

    C
      1   24.20  counted  edge 10
      2   44.20  counted  edge 30
      3  199.60  DROPPED  miss

    D
      1  64.20  counted  edge 50
      2  74.20  counted  edge 60
      3  84.20  DROPPED  edge 70

    """

  expect_with_games(
    rules_for_games,
    "A,1,20,,\nA,2,20,,\nA,3,90,,\nB,1,10,,\nB,2,30,,\nB,3,99,,\nC,1,10,,\nC,2,30,,\n"
      + "C,3,miss,,\nD,1,50,,\nD,2,60,,\nD,3,70,,\nE,1,5,,\nE,2,6,,\nE,3,7,,\nF,1,1,,\n"
      + "F,2,2,,\nF,3,3,,\n",
    "game,winner,loser,pool\n1,D,E,West\n1,A,B,East\n2,B,C,East\n2,D,F,West\n3,C,A,East\n"
      + "3,E,F,West\n",
    CommandResult { stdout },
  )
}

const header = "team,stone,pin,a,b\n"

const first_draw = "{header}Sweden,G1 Anna,20.1,,\nSweden,G1 Sara,,45.0,50.0\n"
  + "Italy,G1 Marta,4.8,,\nItaly,G1 Giulia,miss,,\n"

const italy_again = "{header}Italy,G2 Marta,10,,\nItaly,G2 Giulia,30,,\n"
const one_win_each = "game,winner,loser\nG1,Italy,Sweden\nG2,Sweden,Italy\n"

fn with_two_draws(second_draw: Str, scene: fn()) {
  scenarios.run(main, autostart: false, () => {
    write_file("rules", "{example_rules}stones 2 per game\n")
    write_file("draw1", first_draw)
    write_file("draw2", second_draw)
    write_file("games", one_win_each)
    scene()
  })
}

test "two draws are ranked together, whatever their columns and capitals" with scenarios {
  stdout = """
    Rank  Team     Mean  Counted
       1  Italy   15.63   3 of 4
       2  Sweden  19.33   3 of 4

    Italy
      G1 Marta    19.00  counted  edge 4.8
      G1 Giulia  199.60  DROPPED  miss
      G2 Marta    24.20  counted  edge 10
      G2 Giulia    3.69  counted  triangulated from 45 and 50

    Sweden
      G1 Anna  34.30  counted  edge 20.1
      G1 Sara   3.69  counted  triangulated from 45 and 50
      G2 Anna  75.50  DROPPED  edge 61.3
      G2 Sara  20.00  counted  edge 5.8

    """

  second = "sheet,stone,team,b,a,pin\r\nC,G2 Marta,ITALY,,,10\r\nC,G2 Giulia,ITALY,50.0,45.0,\r\n"
    + "C,G2 Anna,sweden,,,61.3\r\nC,G2 Sara,sweden,,,5.8\r\n"
  with_two_draws(second, () => {
    expect run_command("rules draw1 draw2") == CommandResult { stdout }
  })
}

test "ties and drops go by the order in which the files are given" with scenarios {
  stdout = """
    Rank  Team    Mean  Counted
       1  Canada  14.2   1 of 2
       2  Norway  39.2   2 of 3  tied
       2  Japan   39.2   2 of 3  tied

    Canada
      E1  199.6  DROPPED  miss
      E2   14.2  counted  edge 0

    Norway
      F1  24.2  counted  edge 10
      F2  54.2  counted  edge 40
      S1  54.2  DROPPED  edge 40

    Japan
      S1  54.2  counted  edge 40
      S2  24.2  counted  edge 10
      E1  54.2  DROPPED  edge 40

    """

  scenarios.run(main, autostart: false, () => {
    write_file("rules", example_rules)
    write_file("fri", "{header}Norway,F1,10,,\nNorway,F2,40,,\n")
    write_file("sat", "{header}Japan,S1,40,,\nJapan,S2,10,,\nNorway,S1,40,,\n")
    write_file("early", "{header}Japan,E1,40,,\nCanada,E1,miss,,\nCanada,E2,0,,\n")
    expect run_command("rules fri sat early --places 1") == CommandResult { stdout }
  })
}

test "the stones for each game are counted across the draws" with scenarios {
  stdout = """
    Standings
    Place  Team    Won  Lost   Mean
        1  Sweden    1     1  19.33
        2  Italy     1     1  29.13  behind Sweden on mean

    Rank  Team     Mean  Counted
       1  Sweden  19.33   3 of 4
       2  Italy   29.13   3 of 4

    Sweden
      G1 Anna  34.30  counted  edge 20.1
      G1 Sara   3.69  counted  triangulated from 45 and 50
      G2 Anna  75.50  DROPPED  edge 61.3
      G2 Sara  20.00  counted  edge 5.8

    Italy
      G1 Marta    19.00  counted  edge 4.8
      G1 Giulia  199.60  DROPPED  miss
      G2 Marta    24.20  counted  edge 10
      G2 Giulia   44.20  counted  edge 30

    """

  with_two_draws("{italy_again}Sweden,G2 Anna,61.3,,\nSweden,G2 Sara,5.8,,\n", () => {
    expect run_command("rules draw1 draw2 --games games") == CommandResult { stdout }
    expect run_command("rules draw1 --games games draw2") == CommandResult { stdout }
  })
}

test "stray quotes in one draw don't hide a problem in the next" with scenarios {
  with_two_draws("{header}Italy,G2 Marta,10,,\nItaly,G2 Giulia,,10,10\n", () => {
    write_file(
      "draw1",
      "{header}Sweden,G1 Anna,20.1,,\nSweden,\"G1 Sara,5,,\nItaly,G1 Marta\",4.8,,\n",
    )

    expect run_command("rules draw1 draw2") == refused_with("""
      draw1:3: a cell has a line break, so look for a stray quote, or put the note on one line
      draw2:3: Italy, G2 Giulia: can't triangulate a = 10, b = 10: no position fits both readings
      draw-shot: no ranking, because of 2 problems

      """)
  })
}

test "a draw with no stones is a problem" with scenarios {
  with_two_draws(header, () => {
    expect run_command("rules draw1 draw2") == one_problem("draw2: there are no stones")
  })
}

test "a team that's misspelt in a later draw is named there" with scenarios {
  with_two_draws("{italy_again}Swedn,G2 Anna,61.3,,\nSwedn,G2 Sara,5.8,,\n", () => {
    write_file("rules", example_rules)
    expect run_command("rules draw1 draw2 --games games")
      == one_problem("draw2:4: Swedn has stones, but isn't in the games file")
  })
}

test "a missing stone is reported against the team's first draw" with scenarios {
  with_two_draws("{italy_again}Japan,G2 Yumi,12,,\n", () => {
    write_file("games", "game,winner,loser\nG1,Italy,Sweden\nG2,Japan,Italy\n")
    expect run_command("rules draw1 draw2 --games games")
      == one_problem("draw2: Japan has 1 stone for 1 game, and should have 2")
  })
}

test "an unreadable draw exits with 2, even if an earlier one has a problem" with scenarios {
  with_two_draws("{header}Sweden,G1 Anna,twenty,,\n", () => {
    expect run_command("rules draw2 x")
      == CommandResult { exit_code: 2, stderr: "draw-shot: \"x\": no such file or folder\n" }
  })
}

test "it takes at least one stones file, and the help shows that it takes more" with scenarios {
  with_two_draws("", () => {
    result = run_command(each("rules", "rules --games games"))
    expect result.exit_code == 2 and result.stdout == ""
    expect run_command("--help").stdout.contains("RULES STONES...")
  })
}

test "a draw that's given twice isn't counted twice" with scenarios {
  with_two_draws(italy_again, () => {
    expect run_command("rules draw1 draw2 draw2") == refused_with("""
      draw2:2: Italy, G2 Marta: this stone is already on line 2 of draw2
      draw2:3: Italy, G2 Giulia: this stone is already on line 3 of draw2
      draw-shot: no ranking, because of 2 problems

      """)
  })
}

const nothing_dropped = "radius 14.2\nmiss 199.6\npoint a 0 61\npoint b 61 0\ndrop 0 of 1+\n"

test "an option that's given twice is refused by name, so no games file is lost" with scenarios {
  (option, first, second) = each(
    ("--games", "early", "late"),
    ("--games", "early", "early"),
    ("--games", "missing", "late"),
    ("--places", "1", "3"),
    ("--places", "2", "2"),
  )

  once = "{option}{each(" ", "=")}{first}"
  again = "{option}{each(" ", "=")}{second}"
  command = each("rules stones {once} {again}", "{once} rules {again} stones")
  with_stones("Italy,1,10,,\nSweden,1,20,,\n", () => {
    write_file("rules", nothing_dropped)
    write_file("early", "game,winner,loser\nG1,Italy,Sweden\nG2,Italy,Sweden\n")
    write_file("late", "game,winner,loser\nG3,Sweden,Italy\n")
    result = run_command(command)
    expect result.exit_code == 2 and result.stdout == ""
    expect result.stderr.contains("{option} was given twice")
  })
}

fn expect_draws(first: Str, second: Str, expected: CommandResult) {
  with_two_draws("{header}{second}", () => {
    write_file("rules", nothing_dropped)
    write_file("draw1", "{header}{first}")
    expect run_command("rules draw1 draw2") == expected
  })
}

test "apostrophes, full-width letters and unseen characters don't split a team" with scenarios {
  stdout = """
    Rank  Team        Mean  Counted
       1  SC Oslo    34.20   3 of 3
       2  St John's  39.20   3 of 3

    SC Oslo
      1  34.20  counted  edge 20
      2  34.20  counted  edge 20
      3  34.20  counted  edge 20

    St John's
      1  19.20  counted  edge 5
      2  74.20  counted  edge 60
      3  24.20  counted  edge 10

    """

  expect_draws(
    "St John's,1,5,,\nSC Oslo,1,20,,\n",
    "St John’s,2,60,,\nＳＣ Oslo,2,20,,\nST JOHN‘S\u{1},3,10,,\nSC Oslo\u{2800}\u{fffc},3,20,,\n",
    CommandResult { stdout },
  )
}

test "a stone isn't counted twice for having another apostrophe" with scenarios {
  expect_draws(
    "Ireland,G1 O'Neil,5,,\n",
    "Ireland,G2 Kelly,9,,\nIreland,G1 O’Neil,5,,\n",
    one_problem("draw2:3: Ireland, G1 O’Neil: this stone is already on line 2 of draw1"),
  )
}

// What may become of one ASCII character of a name.
type Slip = kept | capital | wide | opening_quote | closing_quote | unseen(Unseen)

table Unseen | text: Str {
  null       | "\u{0}"
  separator  | "\u{1f}"
  delete     | "\u{7f}"
  object     | "\u{fffc}"
  braille    | "\u{2800}"
  joiner     | "\u{200d}"
}

fn retyped(name: Str, slips: [Slip]) -> Text {
  var typed = ""
  for at, c in name.char_list() {
    typed.add(match slips.get(at) else :kept {
      :capital => "{c}".upper_ascii()
      :wide if c != ' ' => "{Char.of(u32(Int(c) + 0xfee0)) else panic("it's ASCII")}"
      :opening_quote if c == '\'' => "‘"
      :closing_quote if c == '\'' => "’"
      :unseen(mark) => "{mark.text}{c}"
      else => "{c}"
    })
  }

  typed
}

test "no stone or game is lost or counted twice, however a name is typed" (slips: List<Slip>)
    with scenarios {
  name = "O'Neil's #2"
  again = retyped(name, slips)
  scenarios.run(main, autostart: false, () => {
    write_file("rules", nothing_dropped)

    // It's the name of a team, of its pool, and of its first stone and its first game.
    stones = "{header}{name},{name},5,,\nB,1,20,,\n"
    games = "game,winner,loser,pool\n{name},{name},B,{name}\n"
    write_file("stones", "{stones}{name},2,60,,\n")
    write_file("games", "{games}2,B,{name},{name}\n")
    plain = run_command("rules stones --games games")
    write_file("stones", "{stones}{again},2,60,,\n")
    write_file("games", "{games}2,B,{again},{again}\n")
    expect plain.exit_code == 0 and run_command("rules stones --games games") == plain

    write_file("games", "{games}{again},B,{again},{again}\n")
    expect run_command("rules stones --games games").stderr.starts_with("games:3: B already has")
    write_file("stones", "{stones}{again},{again},60,,\n")
    expect run_command("rules stones").stderr.contains("this stone is already on line 2")
  })
}

test "a fixed point that a stone on the pin could lie over is refused" with scenarios {
  expect_run(
    nothing_dropped.replace("0 61", each("0 20", "0 28.399999")).replace("61 0", "61 10"),
    "{header}{each("A,1,,4.2,46.8", "A,1,5,,")}\n",
    one_problem("rules: point a has to be at least two radii, 28.4, from the pin"),
  )
}

test "a fixed point exactly two radii from the pin is accepted" with scenarios {
  expect_run(
    nothing_dropped.replace("0 61", "0 28.4").replace("61 0", "61 10"),
    "{header}A,1,,4.2,46.8\n",
    CommandResult {
      stdout: """
        Rank  Team   Mean  Counted
           1  A     10.00   1 of 1

        A
          1  10.00  counted  triangulated from 4.2 and 46.8

        """,
    },
  )
}

test "two separate ties that print alike are told apart" with scenarios {
  stdout = """
    Rank  Team   Mean  Counted
       1  A     19.20   1 of 1  tied
       1  B     19.20   1 of 1  tied
       3  C     19.20   1 of 1  tied, behind B before rounding
       3  D     19.20   1 of 1  tied
       5  E     19.20   1 of 1  behind D before rounding
       6  F     20.20   1 of 1  tied
       6  G     20.20   1 of 1  tied

    A
      1  19.20  counted  edge 5.001

    B
      1  19.20  counted  edge 5.001

    C
      1  19.20  counted  edge 5.002

    D
      1  19.20  counted  edge 5.002

    E
      1  19.20  counted  edge 5.003

    F
      1  20.20  counted  edge 6

    G
      1  20.20  counted  edge 6

    """

  rows = "A,1,5.001,,\nB,1,5.001,,\nC,1,5.002,,\nD,1,5.002,,\nE,1,5.003,,\nF,1,6,,\nG,1,6,,\n"
  expect_run(nothing_dropped, "{header}{rows}", CommandResult { stdout })
}

test "a line whose cells are all blank is skipped, however many it has" with scenarios {
  stdout = """
    Standings
    Place  Team  Won  Lost   Mean
        1  A       1     0  19.20
        2  B       0     1  16.20

    Rank  Team   Mean  Counted
       1  B     16.20   1 of 1
       2  A     19.20   1 of 1

    B
      1  16.20  counted  edge 2

    A
      1  19.20  counted  edge 5

    """

  expect_with_games(
    nothing_dropped,
    "A,1,5,,\n   \n,,\nB,1,2,,\n,,,,,,,\n",
    "game,winner,loser\n \n1,A,B\n,\n",
    CommandResult { stdout },
  )
}

test "a row that's short or long doesn't hide the problems below it" with scenarios {
  expect_run(nothing_dropped, "{header}A,1,5\nA,2,20,9,,\nB,1,ten,,\n", refused_with("""
    stones:2: this row has 3 cells, but the header has 5
    stones:3: this row has 6 cells, but the header has 5
    stones:4: B, 1: 'ten' isn't a number from 0 to 1000000 with at most 6 decimals
    draw-shot: no ranking, because of 3 problems

    """))
}

type Width = Int where 1 <= it <= 8
type Line = good | nameless | blank(Width, Space) | filled(Width) | line_break | stray_quote

table Space | cell: Str {
  nothing   | ""
  spaces    | "  "
  other     | "\t\u{a0}\u{3000}"
  quoted    | "\" \""
}

test "each bad line is reported in order, up to broken CSV, and a blank one changes nothing" (
  lines: List<Line>,
) with scenarios {
  // A good row starts with a name of its own.
  (file, columns, rest, no_name) = each(
    ("stones", "stone,team,pin,a,b", ",A,5,,", "both a team and a name for the stone"),
    ("games", "game,winner,loser", ",A,B", "a name for the game, a winner and a loser"),
  )

  width = columns.count(",") + 1
  var text = "{columns}\n", without_blanks = "{columns}\n", problems = List<Text>()
  var is_searching = true
  for at, line in lines + [:good] {
    (row, problem): (Text, Text?) = match line {
      :good => ("{at}{rest}", none)
      :nameless => (rest, "a row needs {no_name}")
      :blank(size, space) => (List.filled(size, space.cell).join(","), none)
      :filled(size) if size == width => continue
      :filled(size) => (
        "{",".repeat(size - 1)}x",
        "this row has {size.with_noun("cell", "cells")}, but the header has {width}",
      )
      :line_break => (
        "\"\n\"",
        "a cell has a line break, so look for a stray quote, or put the note on one line",
      )
      :stray_quote => ("5\"", "an unquoted cell contains a quote")
    }

    if is_searching and problem is some(message) {
      problems.push("{file}:{text.count("\n") + 1}: {message}")
    }

    text.add("{row}\n")
    if line is not :blank(_, _) { without_blanks.add("{row}\n") }
    if line is :line_break | :stray_quote { is_searching = false }
  }

  with_stones("A,x,5,,\nB,x,5,,\n", () => {
    write_file("games", "game,winner,loser\n1,A,B\n")
    command = if file == "games" { "rules stones --games games" } else { "rules stones" }
    write_file(file, text)
    result = run_command(command)
    if problems.is_empty() {
      write_file(file, without_blanks)
      expect result.exit_code == 0 and result == run_command(command)
    } else {
      expect result.exit_code == 1 and result.stdout == ""
      expect result.stderr.cut_text("\ndraw-shot: no ranking").0 == problems.join("\n")
    }
  })
}
