// Why comparing each two teams of a group with its first two finds whether it's even.
part of head_to_head

// These are the teams with that place, each of them once.
spec fn is_group(group: [Int], place: Int, places: [Int]) -> Bool {
  (every team in group { 0 <= team < places.size and places[team] == place })
    and (every team in 0..places.size {
      if places[team] == place { group.has(team) }
    })
    and (group.size < 2 or group[0] != group[1])
}

proof fn even_group(group: [Int], place: Int, places: [Int], beaten: [List<Size>]) {
  require is_group(group, place, places)
  claim is_even(place, places, beaten)
    == (group.size < 2
      or times_met(group[0], group[1], beaten) > 0 and every a in group {
        every b in group {
          a == b or times_met(a, b, beaten) == times_met(group[0], group[1], beaten)
        }
      })

  if group.size < 2 {
    prove all_met(place, 1, places, beaten)
  } else {
    prove all_met(place, times_met(group[0], group[1], beaten), places, beaten)
      == every a in group {
        every b in group {
          a == b or times_met(a, b, beaten) == times_met(group[0], group[1], beaten)
        }
      }
  }
}
