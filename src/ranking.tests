import ./lengths { Length, as_distance }
import ./samples { stones_at }
import ./scorecard { drop_worst }

fn team(name: Str, distances: [Length]) -> Team {
  stones = stones_at(distances.map(as_distance))
  Team(name, name, drop_worst(stones, 0) else panic("there's a stone"))
}

fn order(teams: [Team]) -> Text {
  rank(teams).map(line => "{line.rank} {line.team.name}").join(", ")
}

test "teams that would print alike still rank by their means" {
  teams = [team("A", [20.034]), team("B", [20, 20, 20.1]), team("C", [20.03])]
  expect order(teams) == "1 C, 2 B, 3 A"
}

test "tied teams share a rank, and the next is skipped" {
  teams = [team("D", [40]), team("C", [10, 30]), team("B", [20]), team("A", [5])]
  expect order(teams) == "1 A, 2 C, 2 B, 4 D"
}

expect order([]) == ""
