// Puts teams in order one step at a time. A list of places has one for each team, and a team's
// place is one more than the number ahead of it, as in 1, 2, 2, 4.
part proofs/order

pub spec fn are_numbered(places: [Int]) -> Bool {
  every place in places { place == 1 + places.count(other => other < place) }
}

pub fn all_level(teams: Size) -> List<Int> { List.filled(teams, 1) }

// Takes one more step: of teams that are level so far, the one with the smaller score goes ahead.
pub fn refine(places: [Int], scores: [Int]) -> List<Int> {
  require places.size == scores.size
  claim result.size == places.size and are_numbered(result)
  claim every a in 0..places.size {
    every b in 0..places.size {
      (result[a] < result[b])
        == (places[a] < places[b] or (places[a] == places[b] and scores[a] < scores[b]))
    }
  }

  keys = List.filled_by(places.size, team => (places[team], scores[team]))
  best_first = keys.sorted()
  refined = keys.map(key => 1 + count_before(best_first, key))
  proof counts_follow_keys(keys, refined)
  refined
}

fn count_before(best_first: [(Int, Int)], key: (Int, Int)) -> Int {
  proved require best_first.is_sorted()
  claim result == best_first.count(other => other < key)

  count = best_first.partition_point(other => other < key)
  prove best_first[..count].all(other => other < key)
  count
}

expect refine(all_level(4), [7, 5, 9, 7]) == [2, 1, 4, 2]
expect refine([2, 1, 4, 2], [1, 9, -9, 0]) == [3, 1, 4, 2]
expect refine([], []) == []
