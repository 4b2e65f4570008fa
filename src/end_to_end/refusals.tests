// Which file a problem is reported against, and in which order the files are checked.
import server/scenarios { run_command, write_file }
import ../samples { sample_rules_text }
import ./setup { header, one_problem, refused_with, rules_with, with_files }

test "a problem with the rules is reported against that file" with scenarios {
  with_files(stones: "{header}A,1,5,,\n", () => {
    ending = "\ndraw-shot: no ranking, because of 1 problem\n"
    write_file("rules", sample_rules_text.replace("1-2", "2"))
    expect run_command("rules stones")
      == refused_with("rules: A threw 1, and the drop table has no row for that number{ending}")

    write_file("rules", "")
    expect run_command("rules stones") == refused_with("rules: there's no 'radius' line{ending}")
  })
}

test "a game that's entered twice is reported against the games file" with scenarios {
  stones = "{header}A,1,10,,\nB,1,20,,\nC,1,30,,\n"
  games = "game,winner,loser\n1,A,B\n2,B,C\n1,A,B\n"
  with_files(stones: stones, games: games, () => {
    expect run_command("rules stones --games games")
      == one_problem("games:4: A already has a game named 1, on line 2")
  })
}

test "a misspelt team is noticed" with scenarios {
  stones =
    "{header}Sweden,1,10,,\nSweden,2,20,,\nSwedn,1,30,,\nItaly,1,15,,\nItaly,2,25,,\nItaly,3,35,,\n"
  games = "game,winner,loser\n1,Sweden,Italy\n"
  with_files(stones: stones, games: games, () => {
    expect run_command("rules stones --games games")
      == one_problem("stones:4: Swedn has stones, but isn't in the games file")
  })
}

test "a missing stone is noticed" with scenarios {
  rules = "{sample_rules_text}\nstones 2 per game\n"
  stones = "{header}Sweden,1,10,,\nSweden,2,20,,\nSweden,3,30,,\nSweden,4,40,,\n"
    + "Italy,1,15,,\nItaly,2,25,,\nItaly,3,35,,\n"
  games = "game,winner,loser\n1,Sweden,Italy\n2,Italy,Sweden\n"
  with_files(rules, stones, games, () => {
    expect run_command("rules stones --games games")
      == one_problem("stones: Italy has 3 stones for 2 games, and should have 4")
  })
}

test "without a games file, the number of stones for each game has no effect" with scenarios {
  with_files(stones: "{header}A,1,5,,\n", () => {
    before = run_command("rules stones")
    write_file("rules", "{sample_rules_text}\nstones 2 per game\n")
    expect before.exit_code == 0 and run_command("rules stones") == before
  })
}

test "problems come in stages, with the games' before the drop table's fit" with scenarios {
  (stones, games, problem) = each(
    ("A,1,5,,\nB,,5,,\n", "1,A,A\n", "stones:3: a row needs both a team and a name for the stone"),
    ("A,1,5,,\nB,1,5,,\n", "1,A,A\n", "games:2: A can't play itself"),
    ("A,1,5,,\n", "1,A,B\n", "games:2: B has games, but isn't in the stones file"),
    (
      "A,1,5,,\nB,1,5,,\nB,2,5,,\n",
      "1,A,B\n",
      "rules: A threw 1, and the drop table has no row for that number",
    ),
  )

  with_files(rules_with("drop 1 of 2+"), "{header}{stones}", "game,winner,loser\n{games}", () => {
    expect run_command("rules stones --games games") == one_problem(problem)
  })
}
