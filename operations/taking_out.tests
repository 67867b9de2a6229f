fn flock() -> Tally { up_to(2, [("duck", 20), ("mallard", 30), ("gull", 43)]) }

fn expect_too_few(seen: Tally, category: Str, asked: Count, most: Count) {
  expect seen.without(category, asked) fails TooFewItems(found)
    and found == TooFewItems { category, asked, most }
}

test "items leave the category that they were recorded under, and the original is unchanged" {
  before = flock()
  expect "{before.without("mallard", 4)}" == "20 duck, 26 mallard, 43 gull, and up to 2 more"
  expect before == flock()
  expect "{tally([("duck", 5), ("gull", 3)]).without("duck", 2)}" == "3 duck, 3 gull"
}

test "taking out 0 gives an equal tally" {
  name = each("bird", "duck", "mallard", "teal", "gull")
  expect flock().without(name, 0) == flock() and tally([]).without(name, 0) == tally([])
}

test "what a category lacks comes off the broader ones, nearest first" {
  expect "{tally([("duck", 5), ("gull", 3)]).without("mallard", 2)}" == "3 duck, 3 gull"
  expect "{flock().without("mallard", 35)}" == "15 duck, 43 gull, and up to 2 more"

  seen = tally([("bird", 3), ("duck", 2), ("mallard", 1), ("gull", 4)])
  expect "{seen.without("mallard", 2)}" == "3 bird, 1 duck, 4 gull"
  expect "{seen.without("mallard", 4)}" == "2 bird, 4 gull"
  expect "{seen.without("duck", 3)}" == "3 bird, 4 gull"
  expect "{seen.without("teal", 4)}" == "1 bird, 1 mallard, 4 gull"
}

test "what wasn't recorded comes off the allowance" {
  expect "{flock().without("gull", 44)}" == "20 duck, 30 mallard, and up to 1 more"
  expect "{flock().without("gull", 45)}" == "20 duck, 30 mallard"
  expect flock().without("bird", 95) == tally([])
}

test "the items that left may have been in any subcategory" {
  expect "{tally([("duck", 2), ("mallard", 1)]).without("duck", 1)}" == "2 duck"
  expect "{tally([("mallard", 3), ("teal", 3)]).without("duck", 2)}" == "2 duck, 1 mallard, 1 teal"
  expect "{flock().without("duck", 4)}" == "20 duck, 26 mallard, 43 gull, and up to 2 more"
  expect "{flock().without("bird", 35)}" == "35 bird, 15 duck, 8 gull, and up to 2 more"
}

test "taking items out of a broad category may forget what was ruled out" {
  seen = tally([("mallard", 10), ("gull", 10)])
  rest = seen.without("bird", 4)
  expect "{rest}" == "4 bird, 6 mallard, 6 gull"
  expect seen.at_most("teal") == 0 and rest.at_most("teal") == 4
}

test "later calls go by the new tally alone" {
  seen = tally([("mallard", 1), ("gull", 1)])
  expect_too_few(seen, "teal", asked: 1, most: 0)

  rest = seen.without("bird", 1)
  expect "{rest}" == "1 bird" and "{rest.without("teal", 1)}" == "nothing"
}

test "more items than a category could have aren't taken out" {
  expect_too_few(flock(), "gull", asked: 46, most: 45)
  expect_too_few(flock(), "teal", asked: most_items, most: 22)
  expect_too_few(tally([("duck", 5)]), "gull", asked: 1, most: 0)
}

test "a tally with no limit always has enough, and still has no limit" {
  seen = perhaps_more([("duck", 2), ("gull", 1)])
  expect "{seen.without("gull", 9223372036854775807)}" == "2 duck, and perhaps more"
}

test "items are taken out of the largest tallies without overflow" {
  half = most_items / 2
  ducks = tally([("mallard", half), ("teal", half + 1)])
  expect ducks.without("duck", half) == tally([("duck", half), ("teal", 1)])
  expect ducks.without("bird", most_items) == tally([])
  expect up_to(most_items - 1, [("duck", 1)]).without("teal", most_items) == tally([])
}

test "an unknown name or a negative number isn't taken out, and the name is reported first" {
  expect flock().without("duck", -1) fails NegativeCount { category: "duck", count: -1 }
  expect perhaps_more([]).without("duck", Int.min_value()) fails NegativeCount { .. }
  expect flock().without("swan", each(1, 0, -1)) fails UnknownCategory { name: "swan" }
}
