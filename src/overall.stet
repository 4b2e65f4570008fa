// Seeds the teams of all the pools in one order.
import ./order { are_numbered, sorting_keeps_numbering }
import ./placing { Gap, Placed, PoolTable, has_better_stones, refine_by_stones, stones_gap }

// `line` is from the table of the team's own pool.
pub data Seed { line: Placed, place: Int }

// The best team comes first, and those that share a place are in the ranking's order. Returns none
// unless there are two or more pools.
pub fn seed(pools: [PoolTable]) -> List<Seed>? {
  claim (result is none) == (pools.size < 2)
  claim if result is some(seeds) {
    is_permutation(seeds.map(seeded => seeded.line), pools.flat_map(pool => pool.lines))
  }

  claim if result is some(seeds) { are_in_order(seeds) }

  if pools.size < 2 { return none }

  lines = pools.flat_map(pool => pool.lines).sorted_by(line => line.team.position)
  places = refine_by_stones(lines.map(line => line.place), lines.map(line => line.team))
  seeds = List.filled_by(lines.size, at => Seed { line: lines[at], place: places[at] })
  prove seeds.map(seeded => seeded.line) == lines and seeds.map(seeded => seeded.place) == places

  best_first = seeds.sorted_by(seeded => seeded.place)
  proof sorting_keeps_numbering(best_first.map(seeded => seeded.place), places)
  best_first
}

// A team's place is one more than the number ahead of it, by their pools and then their stones.
spec fn are_in_order(seeds: [Seed]) -> Bool {
  (every i in 1..seeds.size { seeds[i - 1].place <= seeds[i].place })
    and are_numbered(seeds.map(seeded => seeded.place))
    and every a in seeds {
      every b in seeds {
        (a.place < b.place)
          == (a.line.place < b.line.place
            or (a.line.place == b.line.place and has_better_stones(a.line.team, b.line.team)))
      }
    }
}

pub fn Seed.gap_from(self, above: Seed) -> Gap {
  if @line.place != above.line.place { :results } else { stones_gap(@line.team, above.line.team) }
}
