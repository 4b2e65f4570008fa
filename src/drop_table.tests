import ./samples { sample_rules }

test "a row includes both its ends" {
  table = sample_rules.drop_table
  expect table.drops_for(0) is none
  expect table.drops_for(2) == 0
  expect table.drops_for(3) == 1
  expect table.drops_for(11) == 1
  expect table.drops_for(12) == 2
  expect table.drops_for(1000) == 2
}

test "rows overlap only if they share a number" {
  middle = DropRow { fewest: 3, most: 11, drops: 1 }
  expect middle.first_shared(DropRow { fewest: 11, most: none, drops: 2 }) == 11
  expect middle.first_shared(DropRow { fewest: 1, most: none, drops: 2 }) == 3
  expect middle.first_shared(DropRow { fewest: 12, most: none, drops: 2 }) is none
  expect middle.first_shared(DropRow { fewest: 1, most: 2, drops: 0 }) is none
}

test "a row that overlaps any earlier one is refused, and leaves the table as it was" {
  var table = copy sample_rules.drop_table
  thrown = each(1, 7, 500)
  expect table.add(DropRow { fewest: thrown, most: thrown, drops: 0 }) fails Overlap { .. }
  expect table == sample_rules.drop_table
}
