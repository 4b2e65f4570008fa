import ./drop_table { DropRow }
import ./lengths { Length, as_distance }
import ./samples { sample_rules, stones_at, table_of }

fn at_distances(name: Str, distances: [Length]) -> Entry {
  Entry { name, key: name, stones: stones_at(distances.map(as_distance)) }
}

fn misses(name: Str, thrown: Size) -> Entry {
  at_distances(name, List.filled(thrown, sample_rules.miss))
}

test "each team's drops follow from its own number of stones" {
  result = rank_teams([misses("A", 2), misses("B", 11), misses("C", 12)], sample_rules)
  expect result.map(line => line.team.card.dropped.size) == [0, 1, 2]
  expect result.all(line => line.rank == 1)
}

test "every team that the table can't score is reported" {
  rules = Rules { ..sample_rules, drop_table: table_of([DropRow { fewest: 1, most: 4, drops: 1 }]) }
  expect rank_teams([misses("A", 1), misses("B", 2), misses("C", 5)], rules) fails Problems {
    all: [
      Problem {
        file: :rules,
        line: none,
        message: "A threw 1, and dropping 1 leaves no stone to count",
      },
      Problem {
        file: :rules,
        line: none,
        message: "C threw 5, and the drop table has no row for that number",
      },
    ],
  }
}

test "teams are ranked by what's left after their drops" {
  entries = [
    at_distances("A", [30, 30]),
    at_distances("B", [199.6, 20, 20]),
    at_distances("C", [10, 30]),
    at_distances("D", [15, 199.6]),
  ]

  order = rank_teams(entries, sample_rules).map(line => "{line.rank} {line.team.name}")
  expect order == ["1 B", "1 C", "3 A", "4 D"]
}
