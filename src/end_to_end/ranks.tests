// The ranking, and the stones that are listed under it.
import server/scenarios { CommandResult, run_command }
import ./setup { header, with_files }

test "a tournament is ranked" with scenarios {
  with_files(stones: "{header}Italy,G1,miss,,\nSweden,G1,,45,50\n", () => {
    expect run_command("rules stones --places 3") == CommandResult {
      stdout: """
        Rank  Team       Mean  Counted
           1  Sweden    3.690   1 of 1
           2  Italy   199.600   1 of 1

        Sweden
          G1  3.690  counted  triangulated from 45 and 50

        Italy
          G1  199.600  counted  miss

        """,
    }
  })
}

test "two separate ties that print alike are told apart" with scenarios {
  stdout = """
    Rank  Team   Mean  Counted
       1  A     19.20   1 of 1  tied
       1  B     19.20   1 of 1  tied
       3  C     19.20   1 of 1  tied, behind B before rounding
       3  D     19.20   1 of 1  tied
       5  E     19.20   1 of 1  behind D before rounding
       6  F     20.20   1 of 1  tied
       6  G     20.20   1 of 1  tied

    A
      1  19.20  counted  edge 5.001

    B
      1  19.20  counted  edge 5.001

    C
      1  19.20  counted  edge 5.002

    D
      1  19.20  counted  edge 5.002

    E
      1  19.20  counted  edge 5.003

    F
      1  20.20  counted  edge 6

    G
      1  20.20  counted  edge 6

    """

  rows = "A,1,5.001,,\nB,1,5.001,,\nC,1,5.002,,\nD,1,5.002,,\nE,1,5.003,,\nF,1,6,,\nG,1,6,,\n"
  with_files(stones: "{header}{rows}", () => {
    expect run_command("rules stones") == CommandResult { stdout }
  })
}

test "a twelfth stone earns a second drop, and a miss that isn't dropped counts" with scenarios {
  stdout = """
    Rank  Team     Mean   Counted
       1  Norway  34.20  10 of 12
       2  Japan   41.74  10 of 11

    Norway
      1    34.20  counted  edge 20
      2    34.20  counted  edge 20
      3    34.20  counted  edge 20
      4    34.20  counted  edge 20
      5    34.20  counted  edge 20
      6    34.20  counted  edge 20
      7    34.20  counted  edge 20
      8    34.20  counted  edge 20
      9    34.20  counted  edge 20
      10   34.20  counted  edge 20
      11  199.60  DROPPED  miss
      12  199.60  DROPPED  miss

    Japan
      1    24.20  counted  edge 10
      2    24.20  counted  edge 10
      3    24.20  counted  edge 10
      4    24.20  counted  edge 10
      5    24.20  counted  edge 10
      6    24.20  counted  edge 10
      7    24.20  counted  edge 10
      8    24.20  counted  edge 10
      9    24.20  counted  edge 10
      10  199.60  counted  miss
      11  199.60  DROPPED  miss

    """

  var stones = copy header
  for n in 1..=11 {
    stones.add("Japan,{n},{if n <= 9 { "10" } else { "miss" }},,\n")
  }

  for n in 1..=12 {
    stones.add("Norway,{n},{if n <= 10 { "20" } else { "miss" }},,\n")
  }

  with_files(stones: stones, () => {
    expect run_command("rules stones") == CommandResult { stdout }
  })
}
