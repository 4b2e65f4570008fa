// What a stone is charged, and which measurements, misses and fixed points are refused.
import server/scenarios { CommandResult, run_command }
import ../samples { sample_rules_text }
import ./setup { header, one_problem, refused_with, with_files }

test "one unresolved stone holds back the ranking, even if it might be dropped" with scenarios {
  with_files(stones: "{header}A,1,5,,\nA,2,5,,\nA,3,,1,1\nB,1,5,,\n", () => {
    expect run_command("rules stones") == refused_with("""
      stones:4: A, 3: can't triangulate a = 1, b = 1: no position fits both readings
      draw-shot: no ranking, because of 1 problem

      """)
  })
}

test "a lone position whose edge is on the pin ties with a reading of 0" with scenarios {
  stdout = """
    Rank  Team  Mean  Counted
       1  A     5.00   1 of 1  tied
       1  B     5.00   1 of 1  tied

    A
      1  5.00  counted  triangulated from 29 and 21

    B
      1  5.00  counted  edge 0

    """

  rules = sample_rules_text.replace("14.2", "5").replace("0 61", "-30 3").replace("61 0", "30 3")
  with_files(rules, "{header}A,1,,29,21\nB,1,0,,\n", () => {
    expect run_command("rules stones") == CommandResult { stdout }
  })
}

test "a stone is reported if both of its positions cover the pin, or neither does" with scenarios {
  (x, reading, reason) = each(
    (35, "22.8", "both positions cover the pin (centers 11 and 13 from it)"),
    (30, "19.8", "neither position covers the pin (the nearer center is 15 from it)"),
  )

  rules = sample_rules_text.replace("0 61", "-{x} -1").replace("61 0", "{x} -1")
  with_files(rules, "{header}A,1,,{reading},{reading}\n", () => {
    expect run_command("rules stones")
      == one_problem("stones:2: A, 1: can't triangulate a = {reading}, b = {reading}: {reason}")
  })
}

test "a miss in meters among centimeters isn't a team's best stone" with scenarios {
  rules = sample_rules_text.replace("199.6", "1.996")
  stones = "{header}A,1,miss,,\nA,2,miss,,\nB,1,10,,\nB,2,5,,\n"
  with_files(rules, stones, () => {
    expect run_command("rules stones")
      == one_problem("rules: the charge for a miss, 1.996, has to be more than the radius, 14.2")
  })
}

test "a miss that equals the radius is refused, even if its line comes first" with scenarios {
  rules = "miss 14.2\n{sample_rules_text.replace("miss 199.6\n", "")}"
  with_files(rules, "{header}A,1,miss,,\nA,2,,45,50\n", () => {
    expect run_command("rules stones")
      == one_problem("rules: the charge for a miss, 14.2, has to be more than the radius, 14.2")
  })
}

test "a stone that's farther away than a miss is reported, though it would drop" with scenarios {
  with_files(stones: "{header}A,1,500,,\nA,2,miss,,\nA,3,10,,\n", () => {
    expect run_command("rules stones") == one_problem(
      "stones:2: A, 1: its distance, 514.2, is more than the charge for a miss, 199.6, "
        + "so correct the reading or enter 'miss'"
    )
  })
}

test "a stone a millionth beyond a miss is listed among the other problems" with scenarios {
  with_files(stones: "{header}A,1,ten,,\nA,2,20,,\nA,3,185.400001,,\nA,4,,1,1\n", () => {
    expect run_command("rules stones") == refused_with(
      "stones:2: A, 1: 'ten' isn't a number from 0 to 1000000 with at most 6 decimals\n"
        + "stones:4: A, 3: its distance, 199.600001, is more than the charge for a miss, 199.6, "
        + "so correct the reading or enter 'miss'\n"
        + "stones:5: A, 4: can't triangulate a = 1, b = 1: no position fits both readings\n"
        + "draw-shot: no ranking, because of 3 problems\n"
    )
  })
}

test "a stone exactly as far away as a miss is ranked" with scenarios {
  stdout = """
    Rank  Team    Mean  Counted
       1  A     111.90   2 of 3

    A
      1  199.60  counted  edge 185.4
      2  199.60  DROPPED  miss
      3   24.20  counted  edge 10

    """

  with_files(stones: "{header}A,1,185.4,,\nA,2,miss,,\nA,3,10,,\n", () => {
    expect run_command("rules stones") == CommandResult { stdout }
  })
}

test "a fixed point that a stone on the pin could lie over is refused" with scenarios {
  rules = sample_rules_text.replace("0 61", each("0 20", "0 28.399999")).replace("61 0", "61 10")
  with_files(rules, "{header}{each("A,1,,4.2,46.8", "A,1,5,,")}\n", () => {
    expect run_command("rules stones")
      == one_problem("rules: point a has to be at least two radii, 28.4, from the pin")
  })
}

test "a fixed point exactly two radii from the pin is accepted" with scenarios {
  stdout = """
    Rank  Team   Mean  Counted
       1  A     10.00   1 of 1

    A
      1  10.00  counted  triangulated from 4.2 and 46.8

    """

  rules = sample_rules_text.replace("0 61", "0 28.4").replace("61 0", "61 10")
  with_files(rules, "{header}A,1,,4.2,46.8\n", () => {
    expect run_command("rules stones") == CommandResult { stdout }
  })
}
