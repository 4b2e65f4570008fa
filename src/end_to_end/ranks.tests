// The ranking, and the stones that are listed under it.
import server/scenarios { CommandResult, run_command }
import ./setup { header, with_files }

test "a tournament is ranked" with scenarios {
  with_files(stones: "{header}Italy,G1,miss,,\nSweden,G1,,45,50\n", () => {
    expect run_command("rules stones --places 3") == CommandResult {
      stdout: """
        Rank  Team       Mean  Counted
           1  Sweden    3.690   1 of 1
           2  Italy   199.600   1 of 1

        Sweden
          G1  3.690  counted  triangulated from 45 and 50

        Italy
          G1  199.600  counted  miss

        """,
    }
  })
}

test "two separate ties that print alike are told apart" with scenarios {
  stdout = """
    Rank  Team   Mean  Counted
       1  A     19.20   1 of 1  tied
       1  B     19.20   1 of 1  tied
       3  C     19.20   1 of 1  tied, behind B before rounding
       3  D     19.20   1 of 1  tied
       5  E     19.20   1 of 1  behind D before rounding
       6  F     20.20   1 of 1  tied
       6  G     20.20   1 of 1  tied

    A
      1  19.20  counted  edge 5.001

    B
      1  19.20  counted  edge 5.001

    C
      1  19.20  counted  edge 5.002

    D
      1  19.20  counted  edge 5.002

    E
      1  19.20  counted  edge 5.003

    F
      1  20.20  counted  edge 6

    G
      1  20.20  counted  edge 6

    """

  rows = "A,1,5.001,,\nB,1,5.001,,\nC,1,5.002,,\nD,1,5.002,,\nE,1,5.003,,\nF,1,6,,\nG,1,6,,\n"
  with_files(stones: "{header}{rows}", () => {
    expect run_command("rules stones") == CommandResult { stdout }
  })
}
