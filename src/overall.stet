// Seeds the teams of all the pools in one order.
import ./order { are_numbered, sorting_keeps_numbering }
import ./placing { Gap, Placed, PoolTable, has_better_stones, refine_by_stones, stones_gap }

// `line` is from the table of the team's own pool.
pub data Seed { line: Placed, place: Int }

// The best team comes first, and those that share a place are in the ranking's order. It's empty
// unless there are two or more pools.
pub fn seed(pools: [PoolTable]) -> List<Seed> {
  claim if pools.size < 2 {
    result.is_empty()
  } else {
    is_permutation(result.map(seeded => seeded.line), pools.flat_map(pool => pool.lines))
  }

  claim every i in 1..result.size { result[i - 1].place <= result[i].place }
  claim are_numbered(result.map(seeded => seeded.place))
  claim every a in result {
    every b in result {
      (a.place < b.place)
        == (a.line.place < b.line.place
          or (a.line.place == b.line.place and has_better_stones(a.line.team, b.line.team)))
    }
  }

  if pools.size < 2 { return [] }

  lines = pools.flat_map(pool => pool.lines).sorted_by(line => line.team.position)
  places = refine_by_stones(lines.map(line => line.place), lines.map(line => line.team))
  seeds = List.filled_by(lines.size, at => Seed { line: lines[at], place: places[at] })
  prove seeds.map(seeded => seeded.line) == lines and seeds.map(seeded => seeded.place) == places

  best_first = seeds.sorted_by(seeded => seeded.place)
  proof sorting_keeps_numbering(best_first.map(seeded => seeded.place), places)
  best_first
}

pub fn Seed.gap_from(self, above: Seed) -> Gap {
  if @line.place != above.line.place { :results } else { stones_gap(@line.team, above.line.team) }
}
