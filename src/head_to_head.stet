// Separates level teams by their games against each other. A team is an index in one pool's lists,
// and `beaten[team]` has the loser of each game that it won.
part proofs/head_to_head

import ./order { refine }

pub fn separate(places: [Int], beaten: [List<Size>]) -> List<Int> {
  require places.size == beaten.size
  claim result.size == places.size
  claim every a in 0..places.size {
    every b in 0..places.size {
      (if places[a] < places[b] { result[a] < result[b] })
        and if places[a] == places[b] {
          if is_even(places[a], places, beaten) {
            // More wins among the level teams come first, and it's repeated until it parts no more.
            (if level_wins(a, places, beaten) > level_wins(b, places, beaten) {
              result[a] < result[b]
            })
              and if result[a] == result[b] {
                level_wins(a, result, beaten) == level_wins(b, result, beaten)
              }
          } else {
            result[a] == result[b]
          }
        }
    }
  }

  // If a group's teams have met equally often, so have any that are left level within it.
  takes_part = in_even_groups(places, beaten)
  var current = copy places
  loop {
    invariant every a in 0..places.size {
      every b in 0..places.size {
        (if places[a] < places[b] { current[a] < current[b] })
          and if places[a] == places[b] and not takes_part[a] { current[a] == current[b] }
      }
    }

    invariant current == places or every a in 0..places.size {
      every b in 0..places.size {
        if places[a] == places[b]
            and takes_part[a]
            and level_wins(a, places, beaten) > level_wins(b, places, beaten) {
          current[a] < current[b]
        }
      }
    }

    next = refine(current, scores(current, beaten, takes_part))
    if next == current { return next }
    current = next
  }
}

// The team's wins over those that share its place.
pub spec fn level_wins(team: Int, places: [Int], beaten: [List<Size>]) -> Int {
  losers = beaten.get(team) else return 0
  losers.count(loser => places.get(loser) == places.get(team))
}

// Every two teams with this place have met, and equally often.
pub spec fn is_even(place: Int, places: [Int], beaten: [List<Size>]) -> Bool {
  any times: Int { times > 0 and all_met(place, times, places, beaten) }
}

pub spec fn all_met(place: Int, times: Int, places: [Int], beaten: [List<Size>]) -> Bool {
  every a in 0..places.size {
    every b in 0..places.size {
      if a != b and places[a] == place and places[b] == place { times_met(a, b, beaten) == times }
    }
  }
}

pub spec fn times_met(a: Int, b: Int, beaten: [List<Size>]) -> Int {
  times_beaten(a, b, beaten) + times_beaten(b, a, beaten)
}

pub spec fn times_beaten(winner: Int, loser: Int, beaten: [List<Size>]) -> Int {
  losers = beaten.get(winner) else return 0
  losers.count(other => other == loser)
}

fn scores(places: [Int], beaten: [List<Size>], takes_part: [Bool]) -> List<Int> {
  require places.size == beaten.size, places.size == takes_part.size
  claim result.size == places.size
  claim every team in 0..places.size {
    result[team] == if takes_part[team] { -level_wins(team, places, beaten) } else { 0 }
  }

  List.filled_by(places.size, team => {
    if takes_part[team] { -beaten[team].count(loser => places[loser] == places[team]) } else { 0 }
  })
}

// How many times the first team beat the second.
type Wins = Map<(Size, Size), Int>

// For each team, whether every two of those that share its place have met, and equally often.
// Teams that haven't met at all have no wins to be separated by.
fn in_even_groups(places: [Int], beaten: [List<Size>]) -> List<Bool> {
  claim result.size == places.size
  claim every team in 0..places.size { result[team] == is_even(places[team], places, beaten) }

  wins = count_wins(beaten)
  teams = List.filled_by(places.size, team => team)
  groups = teams.group_by(team => places[team])
  var even = Set<Int>()
  for place, group in groups {
    invariant every other, _ in groups {
      even.has(other) == (not _rest.has(other) and is_even(other, places, beaten))
    }

    prove is_group(group, place, places)
    proof even_group(group, place, places, beaten)
    if have_met_equally(group, wins) { even.add(place) }
  }

  places.map(place => even.has(place))
}

fn count_wins(beaten: [List<Size>]) -> Wins {
  claim every a: Size {
    every b: Size { (result.get((a, b)) else 0) == times_beaten(a, b, beaten) }
  }

  var wins = Wins()
  for winner, losers in beaten {
    invariant every a: Size {
      every b: Size {
        (wins.get((a, b)) else 0) == if a < winner { times_beaten(a, b, beaten) } else { 0 }
      }
    }

    for at, loser in losers {
      invariant every a: Size {
        every b: Size {
          (wins.get((a, b)) else 0)
            == if a < winner {
              times_beaten(a, b, beaten)
            } else if a == winner {
              losers[..at].count(other => other == b)
            } else {
              0
            }
        }
      }

      wins.increment((winner, loser))
    }
  }

  wins
}

// It stops at the first two that haven't met, so it never tries many more pairs than there are
// games.
fn have_met_equally(group: [Int], wins: Wins) -> Bool {
  [first, second, ..] = group else return true
  times = meetings(first, second, wins)
  times > 0 and group.all(a => group.all(b => a == b or meetings(a, b, wins) == times))
}

fn meetings(a: Size, b: Size, wins: Wins) -> Int {
  (wins.get((a, b)) else 0) + (wins.get((b, a)) else 0)
}
