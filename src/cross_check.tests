import ./games_file
import ./problems { FileNames }
import ./samples { draws, sample_rules }
import ./stones_file

fn problems_in(stones: Str, games: Str, stones_per_game: Size? = none) -> List<Text> {
  problems_among([stones], ["s"], games, stones_per_game)
}

fn problems_among(stones: [Text], names: [Text], games: Str, stones_per_game: Size?) -> List<Text> {
  entries = stones_file.parse(draws(stones), sample_rules)
  results = games_file.parse("game,winner,loser\n{games}")
  rules = Rules { ..sample_rules, stones_per_game }
  check(entries, results, rules) catch e {
    return e.describe(FileNames { rules: "r", stones: names, games: "g" })
  }

  []
}

test "a team's name needn't have the same case or spacing in both files" {
  expect problems_in("Team Åre,1,5,,\nB,1,5,,\n", "1,b,TEAM  ÅRE\n") == []
}

test "each team that's in only one file is named once, at its first line there" {
  stones = "A,1,5,,\nSwedn,1,5,,\nSWEDN,2,5,,\nB,1,5,,\nItly,1,5,,\n"
  expect problems_in(stones, "1,A,B\n2,A,Sweden\n3,Italy,SWEDEN\n") == [
    "s:3: Swedn has stones, but isn't in the games file",
    "s:6: Itly has stones, but isn't in the games file",
    "g:3: Sweden has games, but isn't in the stones file",
    "g:4: Italy has games, but isn't in the stones file",
  ]
}

test "a team that only lost needs stones too" {
  expect problems_in("A,1,5,,\n", "1,A,B\n") == ["g:2: B has games, but isn't in the stones file"]
}

test "a team needs exactly its stones for each game, whether it won or lost" {
  stones = "A,1,5,,\nA,2,miss,,\nB,1,5,,\nC,1,5,,\nC,2,5,,\nC,3,5,,\n"
  games = "1,A,B\n2,B,C\n3,C,A\n"
  expect problems_in(stones, games) == []
  expect problems_in(stones, games, 1) == [
    "s: B has 1 stone for 2 games, and should have 2",
    "s: C has 3 stones for 2 games, and should have 2",
  ]
}

test "a team that's in only one file isn't also miscounted" {
  expect problems_in("A,1,5,,\nX,1,5,,\n", "1,A,B\n", 2) == [
    "s:3: X has stones, but isn't in the games file",
    "g:2: B has games, but isn't in the stones file",
    "s: A has 1 stone for 1 game, and should have 2",
  ]
}

test "the largest number of stones for each game doesn't overflow" {
  games = List.filled_by(1000, game => "{game},A,B").join("\n")
  expect problems_in("A,1,5,,\nB,1,5,,\n", games, 1 << 56)[0]
    == "s: A has 1 stone for 1,000 games, and should have 72057594037927936000"
}

test "a team's problem is reported against the first stones file that has it" {
  stones: List<Text> = [
    "A,1,5,,\n",
    "A,2,5,,\nB,1,5,,\nX,1,5,,\nX,2,5,,\n",
    "X,3,5,,\nY,1,5,,\nB,2,5,,\nB,3,5,,\nC,1,5,,\n",
  ]

  expect problems_among(stones, ["fri", "sat", "sun"], "1,A,B\n1,C,D\n", 2) == [
    "sat:4: X has stones, but isn't in the games file",
    "sun:3: Y has stones, but isn't in the games file",
    "g:3: D has games, but isn't in the stones file",
    "sat: B has 3 stones for 1 game, and should have 2",
    "sun: C has 1 stone for 1 game, and should have 2",
  ]
}
