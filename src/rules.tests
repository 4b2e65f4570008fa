import ./samples { sample_rules }

test "the radius is added to a reading from the pin, but not to a miss" {
  expect sample_rules.distance(:to_edge(20.1)) == as_distance(34.3)
  expect sample_rules.distance(:to_edge(0)) == as_distance(14.2)
  expect sample_rules.distance(:miss) == as_distance(199.6)
}

test "a measured stone isn't capped at the charge for a miss" {
  expect sample_rules.distance(:to_edge(190)) == as_distance(204.2)
}

test "a stone that covers the pin is triangulated or reported" {
  expect sample_rules.distance(:triangulated(Readings { a: 46.8, b: 46.8 })) == as_distance(0)
  expect sample_rules.distance(:triangulated(Readings { a: 70, b: 70 })) fails :none_covers(_)
}
