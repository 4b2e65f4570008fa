// Options, files that can't be read, and exit codes.
import server/scenarios { CommandResult, run_command, write_file }
import ./setup { header, with_files }

test "a missing file or a wrong option exits with 2" with scenarios {
  with_files(stones: header, () => {
    expect run_command("rules x")
      == CommandResult { exit_code: 2, stderr: "draw-shot: \"x\": no such file or folder\n" }
    expect run_command("rules stones --places 11").exit_code == 2
    expect run_command("--help").stdout.contains("usage")
  })
}

test "it takes at least one stones file, and the help shows that it takes more" with scenarios {
  with_files(games: "game,winner,loser\nG1,Italy,Sweden\nG2,Sweden,Italy\n", () => {
    result = run_command(each("rules", "rules --games games"))
    expect result.exit_code == 2 and result.stdout == ""
    expect run_command("--help").stdout.contains("RULES STONES...")
  })
}

test "an option that's given twice is refused by name, so no games file is lost" with scenarios {
  (option, first, second) = each(
    ("--games", "early", "late"),
    ("--games", "early", "early"),
    ("--games", "missing", "late"),
    ("--places", "1", "3"),
    ("--places", "2", "2"),
  )

  once = "{option}{each(" ", "=")}{first}"
  again = "{option}{each(" ", "=")}{second}"
  command = each("rules stones {once} {again}", "{once} rules {again} stones")
  with_files(stones: "{header}Italy,1,10,,\nSweden,1,20,,\n", () => {
    write_file("early", "game,winner,loser\nG1,Italy,Sweden\nG2,Italy,Sweden\n")
    write_file("late", "game,winner,loser\nG3,Sweden,Italy\n")
    result = run_command(command)
    expect result.exit_code == 2 and result.stdout == ""
    expect result.stderr.contains("{option} was given twice")
  })
}

test "a stones file that isn't UTF-8 isn't ranked" with scenarios {
  with_files(() => {
    write_file("stones", concat(["{header}A,1,5,,\n", [0xc5], "re,1,5,,\n"]))
    result = run_command("rules stones")
    expect result.exit_code == 2 and result.stdout == ""
  })
}

test "an unreadable draw exits with 2, even if an earlier one has a problem" with scenarios {
  with_files(draws: ["{header}Sweden,G1 Anna,twenty,,\n"], () => {
    expect run_command("rules draw1 x")
      == CommandResult { exit_code: 2, stderr: "draw-shot: \"x\": no such file or folder\n" }
  })
}

test "an unreadable games file exits with 2, even if another file has a problem" with scenarios {
  with_files(stones: "{header}A,1,{each("5", "five")},,\n", () => {
    expect run_command("rules stones --games x")
      == CommandResult { exit_code: 2, stderr: "draw-shot: \"x\": no such file or folder\n" }

    write_file("games", concat(["game,winner,loser\n1,A,", [0xc5], "re\n"]))
    result = run_command("rules stones --games games")
    expect result.exit_code == 2 and result.stdout == ""
  })
}

test "a reader that goes away ends the tool with 141" with scenarios {
  with_files(stones: "{header}A,1,5,,\n", () => {
    process = scenarios.start_command("rules stones")
    process.close_output()
    expect process.wait_for_exit(1m) == 141
  })
}
