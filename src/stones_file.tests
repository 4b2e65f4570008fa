import ./lengths { Length, as_distance, rough_text }
import ./problems { FileNames, Problems }
import ./samples { draws, one_file, sample_rules }
import ./triangulation { FixedPoints, Point }

const header = "team,stone,pin,a,b\n"
const line_break = "a cell has a line break, so look for a stray quote, or put the note on one line"

fn summary(text: Str) -> List<Text> { summary_of(one_file(text)) }

fn summary_of(files: [StonesFile]) -> List<Text> {
  parse(files, sample_rules)
    .map(entry => "{entry.name}: {entry.stones.map(stone => rough_text(stone.distance)).join(" ")}")
}

fn problems_in(text: Str, rules: Rules = sample_rules) -> List<Text> {
  problems_of(one_file(text), rules)
}

fn problems_of(files: [StonesFile], rules: Rules = sample_rules) -> List<Text> {
  names = FileNames { rules: "r", stones: files.map(file => file.name), games: none }
  _ = parse(files, rules) catch problems { return problems.describe(names) }
  []
}

test "each kind of stone is measured, and given to its team" {
  expect summary("{header}Sweden,1,20.1,,\nItaly,1,MISS,,\nSweden,2,,46.8,46.8\n")
    == ["Sweden: 34.3 0", "Italy: 199.6"]
}

test "case and spacing don't split a team" {
  expect summary("{header}Team Åre,1,1,,\n team  åre ,2,2,,\nTEAM\u{a0}ÅRE,3,3,,\n")
    == ["Team Åre: 15.2 16.2 17.2"]
}

test "a Turkish name in capitals is the same team" {
  expect summary("{header}Türkiye,1,1,,\nTÜRKİYE,2,2,,\nIşık,1,1,,\nIŞIK,2,2,,\n")
    == ["Türkiye: 15.2 16.2", "Işık: 15.2 16.2"]
}

test "no kind of space, and no invisible mark, makes a second team or a second stone" {
  gap = each("\t", "\u{2009}", "\u{202f}", "\u{3000}", " \u{200b} ", "\u{feff} ", " \u{200e}")
  expect summary("{header}Team A,1,1,,\nTeam{gap}A,2,2,,\n{gap}Team A,3,3,,\n")
    == ["Team A: 15.2 16.2 17.2"]
  expect problems_in("{header}A,G 1,1,,\nA,G{gap}1,1,,\n")
    == ["f:3: A, G{gap}1: this stone is already on line 2"]
}

test "a joiner or a direction mark doesn't split a team, or let a stone in twice" {
  mark = each("\u{200d}", "\u{61c}", "\u{202c}", "\u{fe0f}")
  expect summary("{header}Italy,1,1,,\nItaly{mark},2,2,,\n") == ["Italy: 15.2 16.2"]
  expect problems_in("{header}A,1,1,,\nA,1{mark},1,,\n")
    == ["f:3: A, 1{mark}: this stone is already on line 2"]
}

test "a name that can't be seen is missing" {
  expect problems_in("{header}{each("\u{200b},1", "A,\u{200b}")},1,,")
    == ["f:2: a row needs both a team and a name for the stone"]
}

test "a spreadsheet's export is accepted, with its columns in any order" {
  text = "\u{feff}Stone,Note, Team ,B,A,Pin\r\n1,late,\"Lee, J\",,, 5 \r\n,,,,,\r\n"
  expect summary(text) == ["Lee, J: 19.2"]
}

test "a stone has to be measured in exactly one way" {
  cells = each(",,", "5,50,50", "5,50,", "miss,,50", ",50,", ",,50")
  expect problems_in("{header}A,1,{cells}")
    == ["f:2: A, 1: fill in either pin (a reading or 'miss'), or both a and b"]
}

test "every bad row is reported" {
  rows = "A,1,-5,,\nA,2,,70,70\nA,3,,1,1\na,2,5,,\n,4,5,,\nA,5,5,5,,\n"
  expect problems_in("{header}{rows}") == [
    "f:2: A, 1: '-5' isn't a number from 0 to 1000000 with at most 6 decimals",
    "f:3: A, 2: can't triangulate a = 70, b = 70: "
      + "neither position covers the pin (the nearer center is 29.1793 from it)",
    "f:4: A, 3: can't triangulate a = 1, b = 1: no position fits both readings",
    "f:5: a, 2: this stone is already on line 3",
    "f:6: a row needs both a team and a name for the stone",
    "f:7: this row has 6 cells, but the header has 5",
  ]
}

test "a reading is charged in full up to a miss, and reported beyond it" (
  radius: Length,
  limit: Length,
  other: Length,
) {
  miss = Length.of(radius + limit) else return
  edge = Length.of(each(other, limit - 0.000001, limit, limit + 0.000001)) else return
  if limit == 0 { return }

  rules = Rules { ..sample_rules, radius, miss }
  text = "{header}A,1,miss,,\nA,2,{edge},,\n"
  if edge <= limit {
    expect parse(one_file(text), rules)[0].stones[1].distance == as_distance(edge + rules.radius)
  } else {
    expect parse(one_file(text), rules) fails Problems {
      all: [Problem { file: :stones(0), line: 3, .. }],
    }
  }
}

test "a pair of stray quotes can't swallow a stone" {
  swallowed: List<Text> = ["f:2: {line_break}"]
  expect problems_in("team,stone,pin,a,b,note\nA,1,5,,,\"\nA,2,90,,,\"\n") == swallowed
  expect problems_in("{header}\",1,5,,\n\",2,90,,\n") == swallowed
}

test "stray quotes can't swallow a row that's short, or that follows a bare CR" {
  rows = each("A,1,5,,,\"\nA,2,90,\"\n", "A,1,5,,,\"\rA,2,90,,,\"\n")
  expect problems_in("team,stone,pin,a,b,note\n{rows}") == ["f:2: {line_break}"]
}

test "each line of an accepted file is one stone, unless its cells are blank" {
  columns = "team,stone,pin,a,b,note{each("", ",sheet,judge")}"
  starts = ["A,", "\"A\",", "\",", "A\","]
  ends = [",5,,,", ",5,,,\"", ",5,,,\"x", ",5,,,x\"", ",5,,,\"x,\"\"\"", ",5", ",5,\""]
  between = each("\n", "\r\n", "\n\n", "\n, ,,,,\"\"\n")
  first = "{starts[each(0..4)]}1{ends[each(0..7)]}"
  for second in starts.flat_map(start => ends.map(end => "{start}2{end}")) {
    text = "{columns}\n{first}{between}{second}"
    entries = parse(one_file(text), sample_rules) catch _ { continue }
    stones = entries.flat_map(entry => entry.stones.map(stone => (stone.line, stone.label)))
    expect (text, stones) == (text, [(2, "1"), (2 + between.count("\n"), "2")])
  }
}

test "a note may have any number of commas" {
  expect summary("team,stone,pin,a,b,note\nA,1,5,,,\"1, 2, 3, 4, 5, 6\"\n") == ["A: 19.2"]
}

test "a note of two lines is refused, and ends the search" {
  note = each("late,\nredone", "1, 2, 3, 4, 5, 6\nagreed")
  expect problems_in("team,stone,pin,a,b,note\n,1,5,,,\nA,2,5,,,\"{note}\"\n,3,5,,,\n")
    == ["f:2: a row needs both a team and a name for the stone", "f:3: {line_break}"]
}

test "the header can't have a line break either" {
  expect problems_in("team,stone,pin,a,b,\"judge's\nnote\"\nA,1,5,,,\n") == ["f:1: {line_break}"]
}

test "other columns are ignored even if they share a name, but ours have to be there once" {
  expect summary("note,team,stone,pin,a,b,note,Note\nx,A,1,5,,,y,z\n") == ["A: 19.2"]
  expect problems_in("team,stone,pin,a,b,{each("pin", "PIN")}\nA,1,5,,,6\n")
    == ["f:1: two columns have the same name"]
}

test "a stone that could cover the pin from either position is reported" {
  points = FixedPoints { a: Point { x: -35, y: -1 }, b: Point { x: 35, y: -1 } }
  expect problems_in("{header}A,1,,22.8,22.8", Rules { ..sample_rules, points }) == [
    "f:2: A, 1: can't triangulate a = 22.8, b = 22.8: "
      + "both positions cover the pin (centers 11 and 13 from it)",
  ]
}

test "a file with no header or no stones is refused" {
  expect problems_in(each("", "A,1,5,,"))
    == ["f: the first row has to name the columns team,stone,pin,a,b"]
  expect problems_in(header) == ["f: there are no stones"]
}

test "a damaged file is read or refused, with no panic" (position: u16, insertion: Text) {
  text = "{header}\"A\",1,20.1,,\nB,1,miss,,\nA,2,,46.8,46.8\n"
  at = Int(position) % text.size
  _ = problems_in("{text[..at]}{insertion}{text[at + 1..]}")
}

test "a team's stones are put together from files that each have their own header" {
  files = [
    StonesFile { name: "x", text: "{header}\nItaly,1,1,,\n" },
    StonesFile { name: "y", text: "\u{feff}b,a,pin,note,stone,team\r\n,,2,,1,Japan\r\n" },
    StonesFile { name: "z", text: "stone,team,pin,a,b\n2,JAPAN,3,,\n2,italy,4,," },
  ]

  expect summary_of(files) == ["Italy: 15.2 18.2", "Japan: 16.2 17.2"]
}

test "problems are listed file by file, and one that ends a search ends only its own" {
  files = draws(["A,1,5,,\n,2,5,,\nA,3\n,4,5,,\nA,5\"\n,6,5,,\n", "", "A,5,5,,\n", "A,6,,1,1\n"])
    + [StonesFile { name: "x", text: "A,7,5,,\nA,8\n" }, StonesFile { name: "y", text: "\"a\nb\"" }]
  expect problems_of(files) == [
    "d1:3: a row needs both a team and a name for the stone",
    "d1:4: this row has 2 cells, but the header has 5",
    "d1:5: a row needs both a team and a name for the stone",
    "d1:6: an unquoted cell contains a quote",
    "d2: there are no stones",
    "d4:2: A, 6: can't triangulate a = 1, b = 1: no position fits both readings",
    "x: the first row has to name the columns team,stone,pin,a,b",
    "y:1: {line_break}",
  ]
}

test "a file with no stones is refused, wherever it is among others" {
  var rows: List<Text> = ["A,1,5,,", "A,2,5,,", "A,3,5,,"]
  at = each(0..3)
  rows[at] = each("", ",,,,\n")
  expect problems_of(draws(rows)) == ["d{at + 1}: there are no stones"]
}

test "a short row is just one problem, and isn't taken for a stone" {
  short = "f:2: this row has 3 cells, but the header has 5"
  expect problems_in("{header}A,1,5\n{each("", "A,1,5,,\n")}") == [short]
}

test "a line of spaces above the header is taken for the header" {
  expect problems_in("  \n{header}A,1,5,,\n")
    == ["f: the first row has to name the columns team,stone,pin,a,b"]
}

test "a stone can't be counted again from another file" {
  files = draws(["B,1,5,,\nA,G1,5,,", "A,G2,5,,\na,g1,7,,\nA,G2,5,,", "B,G1,5,,\nA,G2,5,,"])
  expect problems_of(files) == [
    "d2:3: a, g1: this stone is already on line 3 of d1",
    "d2:4: A, G2: this stone is already on line 2",
    "d3:3: A, G2: this stone is already on line 2 of d2",
  ]
}

test "a repeated stone is noticed even if its first file has other problems" {
  expect problems_of(draws(["A,1,,,\nA,2\n", "A,1,5,,"])) == [
    "d1:2: A, 1: fill in either pin (a reading or 'miss'), or both a and b",
    "d1:3: this row has 2 cells, but the header has 5",
    "d2:2: A, 1: this stone is already on line 2 of d1",
  ]
}
