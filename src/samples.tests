// Values that several modules' tests use.
import ./drop_table { DropRow, DropTable }
import ./games_file { Results }
import ./lengths { Distance }
import ./placing { Gap }
import ./ranking { Ranked }
import ./rules { Rules }
import ./scorecard { Stone }
import ./stones_file { StonesFile }
import ./tournament
import ./triangulation { FixedPoints, Point }

pub fn table_of(rows: [DropRow]) -> DropTable {
  var table = DropTable()
  for row in rows {
    table.add(row) catch _ { panic("the rows don't overlap") }
  }

  table
}

pub const sample_rules = Rules {
  radius: 14.2,
  miss: 199.6,
  points: FixedPoints { a: Point { x: 0, y: 61 }, b: Point { x: 61, y: 0 } },
  drop_table: table_of([
    DropRow { fewest: 1, most: 2, drops: 0 },
    DropRow { fewest: 3, most: 11, drops: 1 },
    DropRow { fewest: 12, most: none, drops: 2 },
  ]),
}

pub const sample_rules_text = """
  radius 14.2
  miss 199.6
  point a 0 61
  point b 61 0
  drop 0 of 1-2
  drop 1 of 3-11
  drop 2 of 12+
  """

// Only the distances matter. Each stone's line is its position, to tell equal ones apart.
pub fn stones_at(distances: [Distance]) -> List<Stone> {
  var stones = List<Stone>()
  for line, distance in distances {
    stones.push(Stone { file: 0, line, label: "", measurement: :miss, distance })
  }

  stones
}

pub fn one_file(text: Str) -> List<StonesFile> { [StonesFile { name: "f", text }] }

// Gives each text the usual header, and names them d1, d2 and so on.
pub fn draws(rows: [Text]) -> List<StonesFile> {
  List.filled_by(rows.size, at => StonesFile {
    name: "d{at + 1}",
    text: "team,stone,pin,a,b\n{rows[at]}",
  })
}

// `stones` is as in "A 10 20, B 5", with readings from the pin.
pub fn ranking_of(stones: Str) -> List<Ranked> {
  var text = "team,stone,pin,a,b\n"
  for team in stones.split(',') {
    words = team.words().list()
    for at in 1..words.size { text.add("{words[0]},{at},{words[at]},,\n") }
  }

  tournament.rank_teams(stones_file.parse(one_file(text), sample_rules), sample_rules)
}

// `games` is as in "AB BC", where A beat B and B beat C. A slash starts another pool.
pub fn results_of(games: Str) -> Results {
  var text = "game,winner,loser,pool\n"
  for pool, in_pool in games.split('/').list() {
    for at, game in in_pool.words().list() { text.add("{at},{game[..1]},{game[1..]},{pool}\n") }
  }

  games_file.parse(text)
}

// A table as in "1 A, 2 B mean", with what parts each line from the one above.
pub fn summary<T>(lines: [T], place_and_team: fn(T) -> Text, gap: fn(T, T) -> Gap) -> Text {
  var parts = List<Text>()
  for at, line in lines {
    remark = if at > 0 { " {gap(line, lines[at - 1]).name}" } else { "" }
    parts.push("{place_and_team(line)}{remark}")
  }

  parts.join(", ")
}
