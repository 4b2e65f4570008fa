import ./games_file
import ./samples { sample_rules }
import ./stones_file

fn problems_in(stones: Str, games: Str) -> List<Text> {
  entries = stones_file.parse("team,stone,pin,a,b\n{stones}", sample_rules)
  results = games_file.parse("game,winner,loser\n{games}")
  check(entries, results) catch e { return e.stones.describe("s") + e.games.describe("g") }
  []
}

test "a team's name needn't have the same case or spacing in both files" {
  expect problems_in("Team Åre,1,5,,\nB,1,5,,\n", "1,b,TEAM  ÅRE\n") == []
}

test "each team that's in only one file is named once, at its first line there" {
  stones = "A,1,5,,\nSwedn,1,5,,\nSWEDN,2,5,,\nB,1,5,,\nItly,1,5,,\n"
  expect problems_in(stones, "1,A,B\n2,A,Sweden\n3,Italy,SWEDEN\n") == [
    "s:3: Swedn has stones, but isn't in the games file",
    "s:6: Itly has stones, but isn't in the games file",
    "g:3: Sweden has games, but isn't in the stones file",
    "g:4: Italy has games, but isn't in the stones file",
  ]
}

test "a team that only lost needs stones too" {
  expect problems_in("A,1,5,,\n", "1,A,B\n") == ["g:2: B has games, but isn't in the stones file"]
}
