import ./samples { sample_rules }

test "the radius is added to a reading from the pin, but not to a miss" {
  expect sample_rules.distance(:to_edge(20.1)) == 34.3
  expect sample_rules.distance(:to_edge(0)) == 14.2
  expect sample_rules.distance(:miss) == 199.6
}

test "a measured stone isn't capped at the charge for a miss" {
  expect sample_rules.distance(:to_edge(190)) == 204.2
}

test "a stone that covers the pin is triangulated or reported" {
  expect sample_rules.distance(:triangulated(Readings { a: 46.8, b: 46.8 })) == 0
  expect sample_rules.distance(:triangulated(Readings { a: 70, b: 70 })) fails :none_covers(_)
}

test "a row includes both its ends" {
  expect sample_rules.drops_for(0) is none
  expect sample_rules.drops_for(2) == 0
  expect sample_rules.drops_for(3) == 1
  expect sample_rules.drops_for(11) == 1
  expect sample_rules.drops_for(12) == 2
  expect sample_rules.drops_for(1000) == 2
}

test "rows overlap only if they share a number" {
  middle = DropRow { fewest: 3, most: 11, drops: 1 }
  expect middle.overlaps(DropRow { fewest: 11, most: none, drops: 2 })
  expect middle.overlaps(DropRow { fewest: 1, most: none, drops: 2 })
  expect not middle.overlaps(DropRow { fewest: 12, most: none, drops: 2 })
  expect not middle.overlaps(DropRow { fewest: 1, most: 2, drops: 0 })
}
