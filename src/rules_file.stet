// Reads the rules file, which has one setting on each line. README.md describes it.
import ./drop_table { DropRow, DropTable }
import ./lengths { Length, number_text, read_coordinate, read_length }
import ./problems { Mistake, Problem, Problems, whole_file }
import ./rules { Rules }
import ./triangulation { FixedPoints, Point }

// The settings that have been read so far.
type Draft {
  radius: Length? = none,
  miss: Length? = none,
  a: Point? = none,
  b: Point? = none,
  drop_table: DropTable = DropTable(),
  stones_per_game: Size? = none,
}

pub fn parse(text: Str) -> Rules {
  // No mistake is passed over.
  claim if succeeds { Draft.add never failed }

  // Triangulation adds the radius to each reading, which is only right from outside the stone.
  claim if succeeds {
    result.points.a.is_never_covered(result.radius)
      and result.points.b.is_never_covered(result.radius)
  }

  var draft = Draft {}, problems = List<Problem>()
  for index, line in text.trim_prefix("\u{feff}").lines() {
    invariant if problems.is_empty() { Draft.add never failed }

    (setting, _comment) = line.cut('#')
    draft.add(setting.lower_ascii().words().list()) catch mistake {
      problems.push(Problem { file: :rules, line: index + 1, message: mistake.message })
    }
  }

  if not problems.is_empty() { fail Problems { all: problems } }
  draft.finish()
}

fn Draft.add(edit self, words: [Str]) {
  match words {
    [] => {}
    ["radius", length] => set_once(edit @radius, "radius", read_radius(length))
    ["miss", length] => set_once(edit @miss, "miss", read_length(length))
    ["point", "a", x, y] => set_once(edit @a, "point a", read_point(x, y))
    ["point", "b", x, y] => set_once(edit @b, "point b", read_point(x, y))
    ["drop", drops, "of", thrown] => @add_row(read_drop_row(drops, thrown))
    ["stones", count, "per", "game"] =>
      set_once(edit @stones_per_game, "stones N per game", read_stones_per_game(count))
    ["stones", ..] => fail Mistake { message: "expected 'stones N per game'" }
    else => fail Mistake {
      message: "expected 'radius R', 'miss D', 'point a X Y', 'point b X Y' or 'drop N of THROWN'",
    }
  }
}

fn set_once<T>(edit setting: T?, name: Str, take value: T) {
  if setting is not none { fail Mistake { message: "'{name}' is given twice" } }
  setting = value
}

fn Draft.add_row(edit self, row: DropRow) {
  @drop_table.add(row) catch overlap {
    fail Mistake { message: "an earlier line already says what to drop of {overlap.thrown} thrown" }
  }
}

fn read_radius(text: Str) -> Length {
  radius = read_length(text)
  if radius == 0 { fail Mistake { message: "the radius can't be 0" } }
  radius
}

fn read_stones_per_game(text: Str) -> Size {
  count = read_count(text)
  if count == 0 { fail Mistake { message: "a game needs at least 1 stone" } }
  count
}

fn read_point(x: Str, y: Str) -> Point { Point { x: read_coordinate(x), y: read_coordinate(y) } }

// `thrown` is written as 8, 3-11 or 12+.
fn read_drop_row(drops_text: Str, thrown: Str) -> DropRow {
  drops = read_count(drops_text)
  if thrown.strip_suffix("+") is some(fewest) {
    return DropRow { fewest: read_count(fewest), most: none, drops }
  }

  (first, last) = thrown.cut('-')
  fewest = read_count(first)
  most = read_count(last else first)
  if most < fewest { fail Mistake { message: "the range {thrown} runs backward" } }
  DropRow { fewest, most, drops }
}

fn read_count(text: Str) -> Size {
  if text.parse_digits(10) is some(number) and Size.of(number) is some(count) { return count }
  fail Mistake { message: "'{text}' isn't a number of stones" }
}

fn Draft.finish(self) -> Rules {
  radius = @radius else fail whole_file(:rules, "there's no 'radius' line")
  miss = @miss else fail whole_file(:rules, "there's no 'miss' line")
  a = @a else fail whole_file(:rules, "there's no 'point a' line")
  b = @b else fail whole_file(:rules, "there's no 'point b' line")
  if a == b {
    fail whole_file(:rules, "points a and b are in the same place")
  }

  if @drop_table.rows.is_empty() { fail whole_file(:rules, "there's no 'drop' line") }
  if miss <= radius {
    fail whole_file(
      :rules,
      "the charge for a miss, {number_text(miss)}, "
        + "has to be more than the radius, {number_text(radius)}",
    )
  }

  near = near_point("a", a, radius) + near_point("b", b, radius)
  if not near.is_empty() { fail Problems { all: near } }

  Rules {
    radius,
    miss,
    points: FixedPoints { a, b },
    drop_table: @drop_table,
    stones_per_game: @stones_per_game,
  }
}

fn near_point(name: Str, point: Point, radius: Length) -> List<Problem> {
  if not point.is_too_near(radius) { return [] }
  least = number_text(radius * 2)
  message = "point {name} has to be at least two radii, {least}, from the pin"
  [Problem { file: :rules, line: none, message }]
}
