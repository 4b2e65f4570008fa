import ./placing { place_in_pools }
import ./samples { results_of, ranking_of, summary }

fn overall_order(stones: Str, games: Str) -> Text? {
  seeds = try seed(place_in_pools(ranking_of(stones), results_of(games)))
  summary(seeds, seeded => "{seeded.place} {seeded.line.team.name}", Seed.gap_from)
}

test "one pool has no overall order" { expect overall_order("A 1, B 2", "AB") is none }

test "the place in a pool comes first, and then the mean, whatever the wins" {
  expect overall_order("A 40, B 1, C 30, D 2", "AB AB AB / CD")
    == "1 C, 2 A mean, 3 B results, 4 D mean"
}

test "best stone is next, and ties are in the ranking's order and not the pools'" {
  expect overall_order("D 5, A 20 20, B 5, C 10 30", "AB / CD")
    == "1 C, 2 A best_stone, 3 D results, 3 B tie"
}
