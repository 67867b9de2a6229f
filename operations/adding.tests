test "adding keeps every item at the depth where it was recorded" {
  sum = field_count().add(tally([("duck", 1), ("kittiwake", 2)]))
  expect "{sum}" == "3 bird, 5 duck, 2 mallard, 2 kittiwake"
  expect field_count().add(tally([])) == field_count()
}

test "pooling adds the allowances, and has no limit if either has none" {
  expect "{ana().add(ben())}" == "68 duck, 30 mallard, 83 gull, and up to 10 more"

  teal = perhaps_more([("teal", 1)])
  expect "{ana().add(teal)}" == "50 duck, 1 teal, 40 gull, and perhaps more"
  expect teal.add(ana()) == ana().add(teal)
  expect "{teal.add(teal)}" == "2 teal, and perhaps more"
}

test "a sum that's too large is refused" {
  expect tally([("teal", most_items - 1)]).add(tally([("gull", 1)])).total() == most_items
  expect tally([("teal", most_items)]).add(tally([("gull", 1)])) fails TooManyItems {}
}

test "a pooled ceiling that's too large is refused" {
  duck = tally([("duck", 1)])
  expect up_to(most_items - 1, []).add(duck).at_most("bird") == most_items
  expect up_to(most_items, []).add(duck) fails TooManyItems {}
  expect duck.add(up_to(most_items, [])) fails TooManyItems {}
  expect up_to(most_items, []).add(up_to(1, [])) fails TooManyItems {}
}

test "a pool with no limit has no ceiling, so only its total has to fit" {
  ducks = perhaps_more([("duck", most_items)])
  expect up_to(most_items, []).add(ducks) == ducks
  expect ducks.add(tally([("gull", 1)])) fails TooManyItems {}
}

test "tallies on different trees aren't added" {
  (first, second) = mismatched_tallies()
  expect first.add(second) fails DifferentTrees {}
}

test "different trees are reported before a sum that's too large" {
  ducks = Tally.new(only_ducks(), [("duck", most_items)])
  expect field_count().add(ducks) fails DifferentTrees {}
}
