import ./problems { FileNames }

const header = "game,winner,loser\n"
const with_pools = "game,winner,loser,pool\n"

fn summary(text: Str) -> List<Text> {
  parse(text).teams.map((_, tally) => "{tally.line}: {tally.name} {tally.won()}-{tally.lost}")
}

fn problems_in(text: Str) -> List<Text> {
  names = FileNames { rules: "r", stones: [], games: "f" }
  _ = parse(text) catch problems { return problems.describe(names) }
  []
}

test "each game gives a win and a loss, and teams may meet again" {
  expect summary("{header}1,A,B\n1,C,D\n2,b, a \n3,A,B\n")
    == ["2: A 2-1", "2: B 1-2", "3: C 1-0", "3: D 0-1"]
}

test "a spreadsheet's export is accepted, with its columns in any order" {
  text = "\u{feff}Loser,Sheet, Winner ,GAME\r\n, ,,\r\n\"Lee, J\",A,Åre,Draw 1\r\n"
  expect summary(text) == ["3: Åre 1-0", "3: Lee, J 0-1"]
}

test "pools are in order of first appearance, and named as first written" {
  results = parse("{with_pools}1,A,B,West\n1,C,D,East\n2,B,A, WEST\n")
  expect results.pools.values() == ["West", "East"]
  expect results.teams.map((_, tally) => tally.pool) == ["west", "west", "east", "east"]
}

test "the header needs each column once" {
  message = "the first row has to name the columns game,winner,loser"
  expect problems_in(each("winner,loser\n", "game,loser\n", "game,winner,pool\n"))
    == ["f:1: {message}"]
  expect problems_in("") == ["f: {message}"]
  expect problems_in("game,winner,loser,pool,{each("Game", "Pool")}\n1,A,B,P,P\n")
    == ["f:1: two columns have the same name"]
}

test "a file needs a game" {
  expect problems_in("{header}{each("", ",,\n")}") == ["f: there are no games"]
}

test "none of the four cells may be blank" {
  blank = each("", " ", "\u{200b}")
  expect problems_in("{with_pools}{blank},A,B,P\n1,{blank},B,P\n2,A,{blank},P\n3,A,B,{blank}\n")
    == [
      "f:2: a row needs a name for the game, a winner and a loser",
      "f:3: a row needs a name for the game, a winner and a loser",
      "f:4: a row needs a name for the game, a winner and a loser",
      "f:5: a row needs a pool",
    ]
}

test "a blank pool isn't held against the team's other rows" {
  expect problems_in("{with_pools}1,A,B,\n2,A,B,P\n") == ["f:2: a row needs a pool"]
}

test "a team can't play itself" {
  expect problems_in("{header}1,Italy,ITALY\n") == ["f:2: Italy can't play itself"]
}

test "a team can't have two games of one name, whether it won or lost them" {
  expect problems_in("{header}g1,{each("A,B", "B,A")}\nG1,{each("A,C", "C,A")}\n")
    == ["f:3: A already has a game named G1, on line 2"]
}

test "a team can't be in two pools, whether it won or lost" {
  expect problems_in("{with_pools}1,{each("A,B", "B,A")},West\n2,{each("A,C", "C,A")},East\n")
    == ["f:3: A is in pool West on line 2, so it can't be in pool East"]
}

test "every bad row is reported once, up to one that's broken" {
  expect problems_in("{header}1,A,B\n1,A,C\n1,C,B\n2,\"A\n\",B\n3,A,A\n") == [
    "f:3: A already has a game named 1, on line 2",
    "f:4: C already has a game named 1, on line 3",
    "f:5: a cell has a line break, so look for a stray quote, or put the note on one line",
  ]
  expect problems_in("{header}1,A\n") == ["f:2: this row has 2 cells, but the header has 3"]
}

test "a damaged file is read or refused, with no panic" (position: u16, insertion: Text) {
  text = "{with_pools}1,A,B,West\n1,C,D,East\n2,B,A,West\n"
  at = Int(position) % text.size
  _ = problems_in("{text[..at]}{insertion}{text[at + 1..]}")
}
