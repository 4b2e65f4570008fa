// Compares teams' counted stones: best against best, second against second, and so on.
part proofs/best_stone

import ./lengths { Distance }

// Where they first differ, as far as both have stones, a's is smaller.
pub spec fn is_better(a: [Distance], b: [Distance]) -> Bool {
  if a.size == 0 or b.size == 0 { return false }
  if a[0] != b[0] { a[0] < b[0] } else { is_better(a[1..], b[1..]) }
}

// For each team's distances, which are best first, how many of the teams beat them.
pub fn count_better(teams: [List<Distance>]) -> List<Int> {
  claim result.size == teams.size
  claim every at in 0..teams.size {
    result[at] == teams.count(other => is_better(other, teams[at]))
  }

  claim every a in 0..teams.size {
    every b in 0..teams.size {
      if is_better(teams[a], teams[b]) { result[a] < result[b] }
    }
  }

  prove every a in teams {
    every b in teams { counts_follow_stones(teams, a, b) }
  } by {
    better_has_fewer_above(teams, a, b)
  }

  best_first = sorted_teams(teams)
  teams.map(team => count_beating(best_first, team))
}

fn sorted_teams(teams: [List<Distance>]) -> List<List<Distance>> {
  claim is_permutation(result, teams) and result.sorted((a, b) => is_before(a, b))

  prove every a in teams {
    every b in teams {
      every c in teams { are_in_order(a, b, c) }
    }
  } by {
    stones_are_ordered(a, b, c)
  }

  var best_first = copy teams
  best_first.sort_with((a, b) => sorts_before(a, b))
  best_first
}

fn count_beating(best_first: [List<Distance>], team: [Distance]) -> Int {
  proved require best_first.sorted((a, b) => is_before(a, b))
  claim result == best_first.count(other => is_better(other, team))

  prove every a in best_first {
    every b in best_first { are_in_order(a, b, team) }
  } by {
    stones_are_ordered(a, b, team)
  }

  best_first.partition_point(other => beats(other, team))
}

fn beats(a: [Distance], b: [Distance]) -> Bool {
  claim result == is_better(a, b)

  for at in 0..min(a.size, b.size) {
    if a[at] != b[at] { return a[at] < b[at] }
  }

  false
}

// A team goes after those that have the same stones and then more. They don't beat it, but they
// may beat each other, and this keeps all that do beat a team together at the start.
fn sorts_before(a: [Distance], b: [Distance]) -> Bool {
  claim result == is_before(a, b)

  beats(a, b) or (not beats(b, a) and a.size > b.size)
}
