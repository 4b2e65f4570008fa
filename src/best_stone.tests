fn in_distance_units(teams: [List<u8>]) -> List<List<Distance>> {
  teams.map(team => team.map(units => Distance { units }))
}

test "the first smaller stone wins, however little smaller" {
  expect count_better(in_distance_units([[1, 3, 3], [2, 2, 2], [1, 2, 9], [1, 3, 3]]))
    == [1, 3, 0, 1]
}

test "a stone that the other team has no match for decides nothing" {
  expect count_better(in_distance_units([[2, 2], [2], [1, 3], [2, 2, 2]])) == [1, 1, 0, 1]
}

test "the search agrees with comparing every two teams" (drawn: List<List<Bool>>) {
  teams =
    in_distance_units(drawn.map(team => team.map(is_far => if is_far { u8(1) } else { u8(0) })))
  expect count_better(teams) == teams.map(team => teams.count(other => {
    shared = min(team.size, other.size)
    other[..shared] < team[..shared]
  }))
}
