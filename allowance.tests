test "an allowance is 0 at first, and a new one replaces the old" {
  expect field_count().allowance == :up_to(0) and ana().allowance == :up_to(5)
  expect ana().with_allowance(:up_to(2)).allowance == :up_to(2)
  expect ana().with_allowance(:no_limit).allowance == :no_limit
  expect ana().with_allowance(:no_limit).with_allowance(:up_to(5)) == ana()
}

test "equal tallies have equal allowances" {
  ducks = up_to(1, [("duck", 2)])
  expect ducks != tally([("duck", 2)]) and ducks.with_allowance(:up_to(0)) == tally([("duck", 2)])
  expect up_to(most_items, []) != perhaps_more([])
}

test "a negative allowance is refused" {
  missed = each(-1, Int.min_value())
  expect up_to(missed, [("duck", 2)]) fails NegativeAllowance(found) and found.allowance == missed
}

test "a ceiling can be as large as an Int can count, and no larger" {
  expect up_to(most_items - 1, [("duck", 1)]).at_most("teal") == most_items
  expect up_to(most_items, [("duck", 1)]) fails TooManyItems {}
  expect perhaps_more([("duck", most_items)]).total() == most_items
  expect perhaps_more([("duck", most_items)]).with_allowance(:up_to(1)) fails TooManyItems {}
}
