import ./samples { results_of, ranking_of, summary }

fn pool_order(stones: Str, games: Str) -> Text {
  pools = place_in_pools(ranking_of(stones), results_of(games))
  pools
    .map(pool => summary(pool.lines, line => "{line.place} {line.team.name}", Placed.gap_from))
    .join(" / ")
}

test "more wins come before fewer losses, and both before the mean" {
  expect pool_order("A 40, B 30, C 20, D 10", "AD AD DA DA DA BD CD DC")
    == "1 D, 2 A results, 3 B results, 4 C results"
  expect pool_order("A 30, B 20, C 10", "AC BC CB") == "1 A, 2 B results, 3 C results"
}

test "teams that are level and haven't met are placed by mean, or tied in the ranking's order" {
  expect pool_order("D 20, C 20, B 10, A 30, E 1", "AE BE CE DE")
    == "1 B, 2 D mean, 2 C tie, 4 A mean, 5 E results"
}

test "each pool is placed by itself, in the games file's order" {
  expect pool_order("A 1, B 2, C 3, D 4", "DC / BA") == "1 D, 2 C results / 1 B, 2 A results"
}

test "of two level teams, the one that won more of their meetings is ahead" {
  expect pool_order("A 20, B 10, C 1", "AB BA AB BC CA") == "1 A, 2 B head_to_head, 3 C results"
  expect pool_order("A 20, B 10", "AB BA") == "1 B, 2 A mean"
}

test "head-to-head is skipped if two of the level teams met more often than the rest" {
  // Among themselves, A won three games, C one and B none.
  expect pool_order("A 30, B 10, C 20, X 1", "AB AB AC CB XA XA XA BX BX BX CX CX XC XC")
    == "1 X, 2 B results, 3 C mean, 4 A mean"
}

test "head-to-head isn't tried again on two teams that the mean leaves level" {
  expect pool_order("A 20, B 20, C 10", "AB BC CA") == "1 C, 2 A mean, 2 B tie"
}

test "head-to-head can part one team from three that go on to the mean" {
  games = "AB BC CA DA DB DC XD XD XD DX AX AX AX XA BX BX BX XB CX CX CX XC"
  expect pool_order("A 30, B 20, C 10, D 40, X 1", games)
    == "1 X, 2 D results, 3 C head_to_head, 4 B mean, 5 A mean"
}

test "teams with one mean are placed by their best stone, then their second, and so on" {
  expect pool_order("A 20 20 20 99, B 10 25 25 99, C 30 10 20 99, X 1", "AX BX CX")
    == "1 C, 2 B best_stone, 3 A best_stone, 4 X results"
  expect pool_order("A 10.000001 19.999999, B 10 20", "AB BA") == "1 B, 2 A best_stone"
}

test "a better stone doesn't make up for a worse mean" {
  expect pool_order("A 1 40, B 20 20", "AB BA") == "1 B, 2 A mean"
}

test "neither a dropped stone nor an extra one breaks a tie" {
  expect pool_order("A 20 20 90, B 20, C 20 20 20 30, X 20 50", "AX BX CX")
    == "1 A, 1 B tie, 1 C tie, 4 X results"
}
