// Stones that come in several files, one for each draw.
import server/scenarios { CommandResult, run_command, write_file }
import ../samples { sample_rules_text }
import ./setup { header, one_problem, refused_with, rules_with, with_files }

const first_draw = "{header}Sweden,G1 Anna,20.1,,\nSweden,G1 Sara,,45.0,50.0\n"
  + "Italy,G1 Marta,4.8,,\nItaly,G1 Giulia,miss,,\n"

const italy_again = "{header}Italy,G2 Marta,10,,\nItaly,G2 Giulia,30,,\n"
const one_win_each = "game,winner,loser\nG1,Italy,Sweden\nG2,Sweden,Italy\n"

test "two draws are ranked together, whatever their columns and capitals" with scenarios {
  stdout = """
    Rank  Team     Mean  Counted
       1  Italy   15.63   3 of 4
       2  Sweden  19.33   3 of 4

    Italy
      G1 Marta    19.00  counted  edge 4.8
      G1 Giulia  199.60  DROPPED  miss
      G2 Marta    24.20  counted  edge 10
      G2 Giulia    3.69  counted  triangulated from 45 and 50

    Sweden
      G1 Anna  34.30  counted  edge 20.1
      G1 Sara   3.69  counted  triangulated from 45 and 50
      G2 Anna  75.50  DROPPED  edge 61.3
      G2 Sara  20.00  counted  edge 5.8

    """

  second = "sheet,stone,team,b,a,pin\r\nC,G2 Marta,ITALY,,,10\r\nC,G2 Giulia,ITALY,50.0,45.0,\r\n"
    + "C,G2 Anna,sweden,,,61.3\r\nC,G2 Sara,sweden,,,5.8\r\n"
  with_files(draws: [first_draw, second], () => {
    expect run_command("rules draw1 draw2") == CommandResult { stdout }
  })
}

test "ties and drops go by the order in which the files are given" with scenarios {
  stdout = """
    Rank  Team    Mean  Counted
       1  Canada  14.2   1 of 2
       2  Norway  39.2   2 of 3  tied
       2  Japan   39.2   2 of 3  tied

    Canada
      E1  199.6  DROPPED  miss
      E2   14.2  counted  edge 0

    Norway
      F1  24.2  counted  edge 10
      F2  54.2  counted  edge 40
      S1  54.2  DROPPED  edge 40

    Japan
      S1  54.2  counted  edge 40
      S2  24.2  counted  edge 10
      E1  54.2  DROPPED  edge 40

    """

  with_files(rules_with("drop 1 of 2+"), () => {
    write_file("fri", "{header}Norway,F1,10,,\nNorway,F2,40,,\n")
    write_file("sat", "{header}Japan,S1,40,,\nJapan,S2,10,,\nNorway,S1,40,,\n")
    write_file("early", "{header}Japan,E1,40,,\nCanada,E1,miss,,\nCanada,E2,0,,\n")
    expect run_command("rules fri sat early --places 1") == CommandResult { stdout }
  })
}

test "the stones for each game are counted across the draws" with scenarios {
  stdout = """
    Standings
    Place  Team    Won  Lost   Mean
        1  Sweden    1     1  19.33
        2  Italy     1     1  29.13  behind Sweden on mean

    Rank  Team     Mean  Counted
       1  Sweden  19.33   3 of 4
       2  Italy   29.13   3 of 4

    Sweden
      G1 Anna  34.30  counted  edge 20.1
      G1 Sara   3.69  counted  triangulated from 45 and 50
      G2 Anna  75.50  DROPPED  edge 61.3
      G2 Sara  20.00  counted  edge 5.8

    Italy
      G1 Marta    19.00  counted  edge 4.8
      G1 Giulia  199.60  DROPPED  miss
      G2 Marta    24.20  counted  edge 10
      G2 Giulia   44.20  counted  edge 30

    """

  rules = "{sample_rules_text}\nstones 2 per game\n"
  second = "{italy_again}Sweden,G2 Anna,61.3,,\nSweden,G2 Sara,5.8,,\n"
  with_files(rules, games: one_win_each, draws: [first_draw, second], () => {
    expect run_command("rules draw1 draw2 --games games") == CommandResult { stdout }
    expect run_command("rules draw1 --games games draw2") == CommandResult { stdout }
  })
}

test "stray quotes in one draw don't hide a problem in the next" with scenarios {
  first = "{header}Sweden,G1 Anna,20.1,,\nSweden,\"G1 Sara,5,,\nItaly,G1 Marta\",4.8,,\n"
  second = "{header}Italy,G2 Marta,10,,\nItaly,G2 Giulia,,10,10\n"
  with_files(draws: [first, second], () => {
    expect run_command("rules draw1 draw2") == refused_with("""
      draw1:3: a cell has a line break, so look for a stray quote, or put the note on one line
      draw2:3: Italy, G2 Giulia: can't triangulate a = 10, b = 10: no position fits both readings
      draw-shot: no ranking, because of 2 problems

      """)
  })
}

test "a draw with no stones is a problem" with scenarios {
  with_files(draws: [first_draw, header], () => {
    expect run_command("rules draw1 draw2") == one_problem("draw2: there are no stones")
  })
}

test "a team that's misspelt in a later draw is named there" with scenarios {
  second = "{italy_again}Swedn,G2 Anna,61.3,,\nSwedn,G2 Sara,5.8,,\n"
  with_files(games: one_win_each, draws: [first_draw, second], () => {
    expect run_command("rules draw1 draw2 --games games")
      == one_problem("draw2:4: Swedn has stones, but isn't in the games file")
  })
}

test "a missing stone is reported against the team's first draw" with scenarios {
  rules = "{sample_rules_text}\nstones 2 per game\n"
  games = "game,winner,loser\nG1,Italy,Sweden\nG2,Japan,Italy\n"
  with_files(rules, games: games, draws: [first_draw, "{italy_again}Japan,G2 Yumi,12,,\n"], () => {
    expect run_command("rules draw1 draw2 --games games")
      == one_problem("draw2: Japan has 1 stone for 1 game, and should have 2")
  })
}

test "a draw that's given twice isn't counted twice" with scenarios {
  with_files(draws: [first_draw, italy_again], () => {
    expect run_command("rules draw1 draw2 draw2") == refused_with("""
      draw2:2: Italy, G2 Marta: this stone is already on line 2 of draw2
      draw2:3: Italy, G2 Giulia: this stone is already on line 3 of draw2
      draw-shot: no ranking, because of 2 problems

      """)
  })
}
