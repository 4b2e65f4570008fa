import ./problems { FileNames }
import ./samples { sample_rules, sample_rules_text }

fn problems_in(text: Str) -> List<Text> {
  names = FileNames { rules: "f", stones: [], games: none }
  _ = parse(text) catch problems { return problems.describe(names) }
  []
}

fn problems_with(old_text: Str, new_text: Str) -> List<Text> {
  problems_in(sample_rules_text.replace(old_text, new_text))
}

test "every setting is read" { expect parse(sample_rules_text) == sample_rules }

test "comments, blank lines, capitals and a Windows editor's marks are accepted" {
  text = "\u{feff}# cm\n\n{sample_rules_text.upper_ascii()}  # the rest".replace("\n", "\r\n")
  expect parse(text) == sample_rules
}

test "a row may be for just one number" {
  rules = parse(sample_rules_text.replace("12+", "14"))
  expect rules.drop_table.rows[2] == DropRow { fewest: 14, most: 14, drops: 2 }
}

test "the number of stones for each game may be given, once" {
  expect parse("{sample_rules_text}\nStones 2 per game  # both ends")
    == Rules { ..sample_rules, stones_per_game: 2 }
  expect problems_in("stones 1 per game\n{sample_rules_text}\nstones 1 per game")
    == ["f:9: 'stones N per game' is given twice"]
}

test "the number of stones for each game is a whole number from 1" {
  expect problems_in("stones 0 per game") == ["f:1: a game needs at least 1 stone"]

  count = each("-1", "+2", "1.5", "two", "99999999999999999999")
  expect problems_in("stones {count} per game") == ["f:1: '{count}' isn't a number of stones"]
  expect problems_in(each("stones", "stones 2", "stones 2 per end", "stones 2 per game each"))
    == ["f:1: expected 'stones N per game'"]
}

test "no setting has a default" {
  name = each("radius", "miss", "point a", "point b", "drop")
  expect problems_with(name, "#") == ["f: there's no '{name}' line"]
}

test "settings that contradict each other are refused" {
  expect problems_with("miss", "radius") == ["f:2: 'radius' is given twice"]
  expect problems_with("61 0", "0 61.0") == ["f: points a and b are in the same place"]
  expect problems_with("12+", "11+")
    == ["f:7: an earlier line already says what to drop of 11 thrown"]
}

test "a miss is accepted exactly when it's more than the radius" (radius: Length, other: Length) {
  miss = Length.of(each(other, radius - 0.000001, radius, radius + 0.000001)) else return
  if radius == 0 { return }

  // No points can be farther away, and even these are too near for the very largest radius.
  rest = "point a 1000000 1000000\npoint b 1000000 -1000000\ndrop 0 of 1+"
  near_points = if radius > 707_106.781186 { 2 } else { 0 }
  text = each("radius {radius}\nmiss {miss}\n{rest}", "miss {miss}\n{rest}\nradius {radius}")
  expect problems_in(text).size == if miss > radius { near_points } else { 1 }
}

fn too_near(name: Str, least: Str) -> Text {
  "f: point {name} has to be at least two radii, {least}, from the pin"
}

test "either fixed point may be exactly two radii from the pin, in any direction, and no nearer" {
  (name, usual) = each(("a", "0 61"), ("b", "61 0"))
  (x, y) = (each("", "-"), each("", "-"))
  expect problems_with(usual, each("{x}0 {y}28.4", "{x}28.4 {y}0", "{x}17.04 {y}22.72")) == []

  near = each("0 0", "{x}28.399999 {y}0.007", "{x}17.039999 {y}22.72", "{x}17.04 {y}22.719999")
  expect problems_with(usual, near) == [too_near(name, "28.4")]
}

test "both points are named if both are too near, for the smallest radius or the largest" {
  (radius, least) = each(("0.000001", "0.000002"), ("999999.999999", "1999999.999998"))
  text = "point a 0.000001 0.000001\npoint b 0 0\nmiss 1000000\nradius {radius}\ndrop 0 of 1+"
  expect problems_in(text) == [too_near("a", least), too_near("b", least)]
}

test "every bad line is reported" {
  expect problems_in("radius 0\nmiss -1\ndrop x of 3\ndrop 1 of 9-3\ndiameter 28") == [
    "f:1: the radius can't be 0",
    "f:2: '-1' isn't a number from 0 to 1000000 with at most 6 decimals",
    "f:3: 'x' isn't a number of stones",
    "f:4: the range 9-3 runs backward",
    "f:5: expected 'radius R', 'miss D', 'point a X Y', 'point b X Y' or 'drop N of THROWN'",
  ]
}

test "a damaged file is read or refused, with no panic" (position: u16, insertion: Text) {
  at = Int(position) % sample_rules_text.size
  _ = problems_in("{sample_rules_text[..at]}{insertion}{sample_rules_text[at + 1..]}")
}
