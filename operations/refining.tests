test "a tally refines another if it only adds detail" {
  detailed = tally([("mallard", 3), ("teal", 3), ("duck", 1), ("gull", 1), ("bird", 1)])
  expect detailed.refines(field_count()) and not field_count().refines(detailed)
  expect field_count().refines(field_count())
}

test "a tally doesn't refine another if it has an item more or less, or has moved one" {
  expect not tally([("mallard", 10)]).refines(field_count())
  expect not tally([("mallard", 8)]).refines(field_count())
  expect not tally([("mallard", 1), ("teal", 8)]).refines(field_count())
  expect not tally([("mallard", 5), ("gull", 4)]).refines(field_count())
}

test "a tally may refine one with another total, if that one's allowance covers the difference" {
  ducks = up_to(1, [("duck", 2)])
  expect tally([("duck", 3)]).refines(ducks) and not tally([("duck", 4)]).refines(ducks)
  expect not ducks.refines(tally([("duck", 2)])) and not ducks.refines(tally([("bird", 3)]))

  mixed = up_to(1, [("duck", 1), ("mallard", 1)])
  expect mixed.refines(up_to(2, [("duck", 1)])) and mixed.refines(perhaps_more([("duck", 1)]))
  expect not mixed.refines(up_to(1, [("duck", 1)]))
}

test "a tally with no limit only refines another with none" {
  teal = perhaps_more([("teal", 2)])
  expect teal.refines(perhaps_more([("duck", 1)]))
  expect not teal.refines(perhaps_more([("duck", 3)]))
  expect not teal.refines(up_to(most_items, []))
}

test "tallies on different trees aren't compared" {
  (first, second) = mismatched_tallies()
  expect first.refines(second) fails DifferentTrees {}
}
