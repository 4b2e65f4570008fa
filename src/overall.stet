// Seeds the teams of all the pools in one order.
import ./placing { Contender, Gap, Pool, refine_by_stones, stones_gap }

pub data Seed { team: Contender, pool: Text, in_pool: Int, place: Int }

// The best team comes first, and those that share a place are in the ranking's order. It's empty
// unless there are two or more pools.
pub fn seed(pools: [Pool]) -> List<Seed> {
  if pools.size < 2 { return [] }

  lines = pools
    .flat_map(pool => pool.lines.map(line => (pool.name, line)))
    .sorted_by(((_, line)) => line.team.position)
  places =
    refine_by_stones(lines.map(((_, line)) => line.place), lines.map(((_, line)) => line.team))
  List
    .filled_by(lines.size, at => {
      (pool, line) = lines[at]
      Seed { team: line.team, pool, in_pool: line.place, place: places[at] }
    })
    .sorted_by(seeded => seeded.place)
}

pub fn Seed.gap_from(self, above: Seed) -> Gap {
  if @in_pool != above.in_pool { :results } else { stones_gap(@team, above.team) }
}
