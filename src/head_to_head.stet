// Separates level teams by their games against each other. A team is an index in one pool's lists,
// and `beaten[team]` has the loser of each game that it won.
import ./order { refine }

pub fn separate(places: [Int], beaten: [List<Size>]) -> List<Int> {
  require places.size == beaten.size

  // If a group's teams have met equally often, so have any that are left level within it.
  takes_part = in_even_groups(places, beaten)
  var current = copy places
  loop {
    scores = List.filled_by(places.size, team => {
      if takes_part[team] {
        -beaten[team].count(loser => current[loser] == current[team])
      } else {
        0
      }
    })

    next = refine(current, scores)
    if next == current { return next }
    current = next
  }
}

// How many times the first team beat the second.
type Wins = Map<(Size, Size), Int>

// For each team, whether every two of those that share its place have met, and equally often.
// Teams that haven't met at all have no wins to be separated by.
fn in_even_groups(places: [Int], beaten: [List<Size>]) -> List<Bool> {
  var wins = Wins()
  for winner, losers in beaten {
    for loser in losers { wins.increment((winner, loser)) }
  }

  var even = Set<Int>()
  for place, group in List.filled_by(places.size, team => team).group_by(team => places[team]) {
    if have_met_equally(group, wins) { even.add(place) }
  }

  places.map(place => even.has(place))
}

// It stops at the first two that haven't met, so it never tries many more pairs than there are
// games.
fn have_met_equally(group: [Int], wins: Wins) -> Bool {
  [first, second, ..] = group else return false
  times = meetings(first, second, wins)
  times > 0 and group.all(a => group.all(b => a == b or meetings(a, b, wins) == times))
}

fn meetings(a: Size, b: Size, wins: Wins) -> Int {
  (wins.get((a, b)) else 0) + (wins.get((b, a)) else 0)
}
