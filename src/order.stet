// Puts teams in order one step at a time. A list of places has one for each team, and a team's
// place is one more than the number ahead of it, as in 1, 2, 2, 4.

pub fn all_level(teams: Size) -> List<Int> { List.filled(teams, 1) }

// Takes one more step: of teams that are level so far, the one with the smaller score goes ahead.
pub fn refine(places: [Int], scores: [Int]) -> List<Int> {
  require places.size == scores.size

  keys = List.filled_by(places.size, team => (places[team], scores[team]))
  best_first = keys.sorted()
  keys.map(key => 1 + best_first.partition_point(other => other < key))
}

expect refine(all_level(4), [7, 5, 9, 7]) == [2, 1, 4, 2]
expect refine([2, 1, 4, 2], [1, 9, -9, 0]) == [3, 1, 4, 2]
expect refine([], []) == []
