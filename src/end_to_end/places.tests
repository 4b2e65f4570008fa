// The standings, in one table or in pools.
import server/scenarios { CommandResult, run_command, write_file }
import ../samples { sample_rules_text }
import ./setup { header, with_files }

test "two level teams are placed by their own game, whatever their means" with scenarios {
  stdout = """
    Standings
    Place  Team    Won  Lost   Mean
        1  Italy     2     1  59.20
        2  Sweden    2     1  29.20  behind Italy on head-to-head
        3  Canada    1     2  44.20
        4  Japan     1     2  11.45  behind Canada on head-to-head

    Rank  Team     Mean  Counted
       1  Japan   11.45   2 of 3
       2  Sweden  29.20   2 of 3
       3  Canada  44.20   2 of 3
       4  Italy   59.20   2 of 3

    Japan
      1   3.69  counted  triangulated from 45 and 50
      2  19.20  counted  edge 5
      3  74.20  DROPPED  edge 60

    Sweden
      1  24.20  counted  edge 10
      2  34.20  counted  edge 20
      3  44.20  DROPPED  edge 30

    Canada
      1   39.20  counted  edge 25
      2   49.20  counted  edge 35
      3  104.20  DROPPED  edge 90

    Italy
      1   54.20  counted  edge 40
      2   64.20  counted  edge 50
      3  199.60  DROPPED  miss

    """

  rules = "{sample_rules_text}\nstones 1 per game\n"
  stones = "{header}Sweden,1,10,,\nSweden,2,20,,\nSweden,3,30,,\nItaly,1,40,,\nItaly,2,50,,\n"
    + "Italy,3,miss,,\nJapan,1,,45,50\nJapan,2,5,,\nJapan,3,60,,\nCanada,1,25,,\n"
    + "Canada,2,35,,\nCanada,3,90,,\n"
  games = "loser,sheet,winner,game\nSWEDEN,A,italy,1\nJapan,B,Canada,1\n,,,\nJapan,A,Sweden,2\n"
    + "Canada,B,Italy,2\nCanada,A,Sweden,3\nItaly,B,Japan,3\n"
  with_files(rules, stones, games, () => {
    expect run_command("rules stones --games games") == CommandResult { stdout }
  })
}

test "teams that head-to-head leaves level repeat it among themselves" with scenarios {
  stdout = """
    Standings
    Place  Team  Won  Lost  Mean
        1  A       3     2  54.2
        2  B       3     2  44.2  behind A on head-to-head
        3  C       3     2  34.2  behind B on head-to-head
        4  D       3     2  24.2  behind C on head-to-head
        5  E       2     3  19.2
        6  F       1     4  15.2

    Rank  Team  Mean  Counted
       1  F     15.2   1 of 1
       2  E     19.2   1 of 1
       3  D     24.2   1 of 1
       4  C     34.2   1 of 1
       5  B     44.2   1 of 1
       6  A     54.2   1 of 1

    F
      1  15.2  counted  edge 1

    E
      1  19.2  counted  edge 5

    D
      1  24.2  counted  edge 10

    C
      1  34.2  counted  edge 20

    B
      1  44.2  counted  edge 30

    A
      1  54.2  counted  edge 40

    """

  stones = "{header}A,1,40,,\nB,1,30,,\nC,1,20,,\nD,1,10,,\nE,1,5,,\nF,1,1,,\n"
  games = "game,winner,loser\n1,A,B\n1,C,D\n1,E,F\n2,A,C\n2,B,E\n2,D,F\n3,D,A\n3,C,E\n3,F,B\n"
    + "4,B,C\n4,D,E\n4,A,F\n5,B,D\n5,E,A\n5,C,F\n"
  with_files(stones: stones, games: games, () => {
    expect run_command("rules stones --places 1 --games games") == CommandResult { stdout }
  })
}

test "three teams that beat each other are placed by their unrounded means" with scenarios {
  stdout = """
    Standings
    Place  Team  Won  Lost   Mean
        1  A       1     1  24.20
        2  C       1     1  24.20  behind A on mean
        3  B       1     1  24.20  behind C on mean

    Rank  Team   Mean  Counted
       1  A     24.20   1 of 1
       2  C     24.20   1 of 1  behind A before rounding
       3  B     24.20   1 of 1  behind C before rounding

    A
      1  24.20  counted  edge 10.001

    C
      1  24.20  counted  edge 10.002

    B
      1  24.20  counted  edge 10.004

    """

  stones = "{header}A,1,10.001,,\nB,1,10.004,,\nC,1,10.002,,\n"
  games = "game,winner,loser\n1,A,B\n2,B,C\n3,C,A\n"
  with_files(stones: stones, games: games, () => {
    expect run_command("rules stones --games games") == CommandResult { stdout }
  })
}

test "level teams that haven't all met equally often are placed by mean" with scenarios {
  stdout = """
    Standings
    Place  Team  Won  Lost   Mean
        1  F       2     1  74.20
        2  D       1     0  64.20
        3  B       1     1  24.20
        4  C       1     1  34.20  behind B on mean
        5  A       1     1  44.20  behind C on mean
        6  E       1     3  19.20

    Rank  Team   Mean  Counted
       1  E     19.20   1 of 1
       2  B     24.20   1 of 1
       3  C     34.20   1 of 1
       4  A     44.20   1 of 1
       5  D     64.20   1 of 1
       6  F     74.20   1 of 1

    E
      1  19.20  counted  edge 5

    B
      1  24.20  counted  edge 10

    C
      1  34.20  counted  edge 20

    A
      1  44.20  counted  edge 30

    D
      1  64.20  counted  edge 50

    F
      1  74.20  counted  edge 60

    """

  stones = "{header}A,1,30,,\nB,1,10,,\nC,1,20,,\nD,1,50,,\nE,1,5,,\nF,1,60,,\n"
  games = "game,winner,loser\n1,A,B\n2,C,A\n3,B,E\n4,D,C\n5,F,E\n6,E,F\n7,F,E\n"
  with_files(stones: stones, games: games, () => {
    expect run_command("rules stones --games games") == CommandResult { stdout }
  })
}

test "one pool has its own heading, which can't send the terminal a command" with scenarios {
  with_files(stones: "{header}Åre,1,5,,\nB,1,5,,\n", () => {
    write_file("games", "game,winner,loser,pool\n1,b,ÅRE, W\u{1b}[2J\n")
    expect run_command("rules stones --games games").stdout == """
      Pool W\u{fffd}[2J
      Place  Team  Won  Lost   Mean
          1  B       1     0  19.20
          2  Åre     0     1  19.20

      {run_command("rules stones").stdout}
      """
  })
}

test "two pools also get an overall order" with scenarios {
  stdout = """
    Pool West
    Place  Team  Won  Lost   Mean
        1  D       2     0  69.20
        2  E       1     1  19.70
        3  F       0     2  15.70

    Pool East
    Place  Team  Won  Lost   Mean
        1  B       1     1  34.20
        1  C       1     1  34.20  tied with B
        3  A       1     1  34.20  behind C on best stone

    Overall
    Place  Team  Pool  In pool   Mean
        1  B     East        1  34.20
        1  C     East        1  34.20  tied with B
        3  D     West        1  69.20  behind C on mean
        4  E     West        2  19.70
        5  F     West        3  15.70
        6  A     East        3  34.20  behind F on mean

    Rank  Team   Mean  Counted
       1  F     15.70   2 of 3
       2  E     19.70   2 of 3
       3  A     34.20   2 of 3  tied
       3  B     34.20   2 of 3  tied
       3  C     34.20   2 of 3  tied
       6  D     69.20   2 of 3

    F
      1  15.20  counted  edge 1
      2  16.20  counted  edge 2
      3  17.20  DROPPED  edge 3

    E
      1  19.20  counted  edge 5
      2  20.20  counted  edge 6
      3  21.20  DROPPED  edge 7

    A
      1   34.20  counted  edge 20
      2   34.20  counted  edge 20
      3  104.20  DROPPED  edge 90

    B
      1   24.20  counted  edge 10
      2   44.20  counted  edge 30
      3  113.20  DROPPED  edge 99

    C
      1   24.20  counted  edge 10
      2   44.20  counted  edge 30
      3  199.60  DROPPED  miss

    D
      1  64.20  counted  edge 50
      2  74.20  counted  edge 60
      3  84.20  DROPPED  edge 70

    """

  stones =
    "{header}A,1,20,,\nA,2,20,,\nA,3,90,,\nB,1,10,,\nB,2,30,,\nB,3,99,,\nC,1,10,,\nC,2,30,,\n"
      + "C,3,miss,,\nD,1,50,,\nD,2,60,,\nD,3,70,,\nE,1,5,,\nE,2,6,,\nE,3,7,,\nF,1,1,,\n"
      + "F,2,2,,\nF,3,3,,\n"
  games = "game,winner,loser,pool\n1,D,E,West\n1,A,B,East\n2,B,C,East\n2,D,F,West\n3,C,A,East\n"
    + "3,E,F,West\n"
  with_files(stones: stones, games: games, () => {
    expect run_command("rules stones --games games") == CommandResult { stdout }
  })
}

test "a pool is named as first written, and its means may have no decimals" with scenarios {
  stdout = """
    Pool West
    Place  Team  Won  Lost  Mean
        1  A       1     1    25
        2  B       1     1    25  behind A on mean

    Rank  Team  Mean  Counted
       1  A       25   1 of 1
       2  B       25   1 of 1  behind A before rounding

    A
      1  25  counted  edge 10.3

    B
      1  25  counted  edge 11.2

    """

  games = "game,winner,loser,pool\n1,B,A,West\n2,A,B,WEST\n"
  with_files(stones: "{header}A,1,10.3,,\nB,1,11.2,,\n", games: games, () => {
    expect run_command("rules stones --games games --places 0") == CommandResult { stdout }
  })
}
