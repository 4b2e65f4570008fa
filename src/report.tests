import ./lengths { Length, Number, as_distance }
import ./outcome { Files, decide }
import ./samples { draws, sample_rules_text }

fn report_of(rows: Str, decimals: Decimals = 2) -> Text { report_of_draws([rows], decimals) }

fn report_of_draws(rows: [Text], decimals: Decimals = 2) -> Text {
  render(decide(Files { rules: sample_rules_text, stones: draws(rows), games: none }), decimals)
}

test "a team's stones are listed in the input's order, with those that counted" {
  expect report_of("Italy,G1,20.1,,\nItaly,G2,miss,,\nItaly,G3,,46.8,46.8") == """
    Rank  Team    Mean  Counted
       1  Italy  17.15   2 of 3

    Italy
      G1   34.30  counted  edge 20.1
      G2  199.60  DROPPED  miss
      G3    0.00  counted  triangulated from 46.8 and 46.8

    """
}

test "stones are listed by file and then by line, and the last of the worst is dropped" {
  rows: List<Text> = ["\n\nA,1,miss,,\nA,2,30,,", "\nA,3,miss,,", "A,4,10,,"]
  expect report_of_draws(rows).lines()[4..] == [
    "  1  199.60  counted  miss",
    "  2   44.20  counted  edge 30",
    "  3  199.60  DROPPED  miss",
    "  4   24.20  counted  edge 10",
  ]
}

test "a true tie is told apart from means that only print alike" {
  rows = "A,1,10.001,,\nB,1,10,,\nC,1,10,,\nD,1,11,,"
  expect report_of(rows).lines()[1..5] == [
    "   1  B     24.20   1 of 1  tied",
    "   1  C     24.20   1 of 1  tied",
    "   3  A     24.20   1 of 1  behind C before rounding",
    "   4  D     25.20   1 of 1",
  ]
  expect report_of(rows, 3).lines()[3] == "   3  A     24.201   1 of 1"
}

type Step = Int where 0 <= it <= 5

// It looks only at what's printed, as the official does.
test "the remarks explain every rank that the printed means don't" (first: Step, more: List<Step>) {
  var rows = ""
  for team, step in [first] + more { rows.add("T{team},1,5.0{(step * 2).zero_pad(2)},,\n") }
  (ranking, _) = report_of(rows, each(1, 2, 3)).cut_text("\n\n")
  lines = ranking.lines()[1..].map(line => line.words().list())
  for at, line in lines {
    (rank, mean) = (line[0], line[2])
    var reasons = List<Text>()
    if lines.count(other => other[0] == rank) > 1 { reasons.push("tied") }
    if lines.get(at - 1) is some(above) and above[2] == mean and above[0] != rank {
      reasons.push("behind {above[1]} before rounding")
    }

    expect line[6..].join(" ") == reasons.join(", ")
  }
}

fn order_of(rows: Str) -> List<Text> {
  (ranking, _) = report_of(rows).cut_text("\n\n")
  ranking.lines()[1..].map(line => line.words().list()[..2].join(" "))
}

test "triangulated stones that differ in the thirteenth decimal aren't tied" {
  // They're at 2.58551740102353… and 2.58551740102315…
  expect order_of("A,1,,45.000001,44.999999\nB,1,,45,45") == ["1 B", "2 A"]
}

test "a third team can't put two close teams in the wrong order" {
  // After 2.58551740102, the means go on 4655…, 4505… and 3455…
  a = "A,1,,45.000002,44.999998\n"
  b = "B,1,,45,45\nB,2,,45,45\nB,3,,45,45\nB,4,,45.000003,44.999997\nB,5,,45.000003,44.999997\n"
  c = "C,1,,45,45\nC,2,,45,45\nC,3,,45,45\nC,4,,45,45\nC,5,,45.000002,44.999998\n"
  expect order_of("{a}{b}{c}B,6,miss,,\nC,6,miss,,") == ["1 C", "2 B", "3 A"]
}

test "a millionth that's shared among a thousand stones still decides" {
  var rows = "A,odd,5.000001,,\nB,odd,5.000001,,\nB,extra,5,,\n"
  for stone in 1..1000 { rows.add("A,{stone},5,,\nB,{stone},5,,\n") }
  for team in ["A", "B"] { rows.add("{team},miss 1,miss,,\n{team},miss 2,miss,,\n") }
  expect order_of(rows) == ["1 B", "2 A"]
}

test "a triangulated stone's last printed digit is right" {
  // It's at 7.80838789014904…
  expect report_of("A,1,,40,43.6", 10).lines()[1] == "   1  A     7.8083878901   1 of 1"
}

fn mean_of(total: i128, count: Size) -> Mean { Mean { total: Integer.from_i128(total), count } }

test "a mean is rounded once, with halves going up" {
  expect mean_text(mean_of(as_distance(2.01).units, 2), 2) == "1.01"
  expect mean_text(mean_of(as_distance(2.01).units - 1, 2), 2) == "1.00"
  expect mean_text(mean_of(as_distance(9.5).units, 1), 0) == "10"
  expect mean_text(mean_of(as_distance(2).units, 3), 10) == "0.6666666667"
}

test "a length prints as it was entered, given enough decimals" (length: Length) {
  expect Number.read(distance_text(as_distance(length), each(6, 10))) == length
}

test "a name can't send the terminal a command" {
  expect not report_of("A\u{1b}[2J,\u{1b}[2J,1,,").contains("\u{1b}")
}

test "a team's heading is its name as the ranking shows it" {
  lines = report_of("Italy{each("\u{200e}", "\u{200f}", "\u{61c}")},1,5,,").lines()
  expect lines[1] == "   1  Italy  19.20   1 of 1"
  expect lines[3] == "Italy"
}
