// Compares teams' counted stones: best against best, second against second, and so on.
import ./lengths { Distance }

// For each team's distances, which are best first, how many of the teams beat them.
pub fn count_better(teams: [List<Distance>]) -> List<Int> {
  var best_first = copy teams
  best_first.sort_with((a, b) => sorts_before(a, b))
  teams.map(team => best_first.partition_point(other => beats(other, team)))
}

// Only as far as both have stones.
fn beats(a: [Distance], b: [Distance]) -> Bool {
  for at in 0..min(a.size, b.size) {
    if a[at] != b[at] { return a[at] < b[at] }
  }

  false
}

// A team goes after those that have the same stones and then more. They don't beat it, but they
// may beat each other, and this keeps all that do beat a team together at the start.
fn sorts_before(a: [Distance], b: [Distance]) -> Bool {
  beats(a, b) or (not beats(b, a) and a.size > b.size)
}
