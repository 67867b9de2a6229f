fn expect_conflict(first: Tally, second: Tally, expected: Conflict) {
  expect first.reconcile(second) fails Conflict(found) and found == expected
}

test "reconciling takes the detail of each description" {
  merged = field_count().reconcile(tally([("teal", 3), ("gull", 2), ("bird", 4)]))
  expect "{merged}" == "1 bird, 1 duck, 2 mallard, 3 teal, 2 gull"
}

test "what both descriptions say is counted once" {
  expect field_count().reconcile(field_count()) == field_count()
  expect field_count().reconcile(tally([("mallard", 2), ("bird", 7)])) == field_count()
  expect tally([]).reconcile(tally([])) == tally([])
}

test "a category's only subcategory isn't assumed" {
  expect "{tally([("gull", 2)]).reconcile(tally([("bird", 2)]))}" == "2 gull"
}

test "counts with different totals merge, within their allowances" {
  flock = ana().reconcile(ben())
  expect "{flock}" == "20 duck, 30 mallard, 43 gull, and up to 2 more" and flock.total() == 93
  expect ben().reconcile(ana()) == flock
  expect (flock.at_least("duck"), flock.at_most("duck")) == (50, 52)
  expect (flock.at_least("teal"), flock.at_most("teal")) == (0, 22)
  expect flock.refines(ana()) and flock.refines(ben())
  expect not ana().refines(flock) and not ben().refines(flock)
}

test "a merge has no limit until one of its descriptions has one" {
  merged = perhaps_more([("mallard", 2)]).reconcile(perhaps_more([("duck", 1), ("teal", 3)]))
  expect "{merged}" == "2 mallard, 3 teal, and perhaps more"
  expect merged.at_least("duck") == 5
  expect merged.at_most("duck") fails NoLimit {}

  exact = merged.reconcile(tally([("bird", 6)]))
  expect "{exact}" == "1 bird, 2 mallard, 3 teal" and exact.allowance == :up_to(0)
}

test "a conflict names the most specific category that can't fit" {
  gulls = tally([("gull", 4), ("bird", 5)])
  expect_conflict(field_count(), gulls, Conflict { category: "gull", needed: 4, room: 3 })

  teal = tally([("teal", 8), ("bird", 1)])
  expect_conflict(field_count(), teal, Conflict { category: "teal", needed: 8, room: 7 })
}

test "of several categories that can't fit, a conflict names the last in the outline" {
  tree = Tree.new("bird", [("duck", "bird"), ("Gull", "bird"), ("kittiwake", "Gull")])
  ducks = Tally.new(tree, [("duck", 1)])

  // A capital sorts before any small letter, so the ducks come after both of these.
  others = Tally.new(tree, [(each("Gull", "kittiwake"), 1)])
  expect_conflict(ducks, others, Conflict { category: "duck", needed: 1, room: 0 })
  expect_conflict(others, ducks, Conflict { category: "duck", needed: 1, room: 0 })
}

test "subcategories that each fit may not fit together" {
  links: List<(Text, Text)> = ["eider", "mallard", "teal", "wigeon"].map(name => (name, "duck"))
  ducks = Tree.new("duck", links)
  n = each(1, most_items / 3)
  first = Tally.new(ducks, [("eider", n), ("mallard", n), ("duck", n)])
  second = Tally.new(ducks, [("teal", n), ("wigeon", n), ("duck", n)])
  expect_conflict(first, second, Conflict { category: "duck", needed: 4 * i128(n), room: 3 * n })
}

test "descriptions with different totals conflict" {
  ten = tally([("bird", 10)])
  expect_conflict(field_count(), ten, Conflict { category: "bird", needed: 10, room: 9 })
  expect_conflict(tally([]), tally([("teal", 1)]), Conflict {
    category: "teal",
    needed: 1,
    room: 0,
  })
}

test "the room in a conflict includes the allowance" {
  expect_conflict(ana().with_allowance(:up_to(2)), ben(), Conflict {
    category: "gull",
    needed: 43,
    room: 42,
  })

  expect_conflict(ana().with_allowance(:up_to(3)), ben().with_allowance(:up_to(1)), Conflict {
    category: "duck",
    needed: 50,
    room: 49,
  })
}

test "an allowance is only used once, though every category has room for it" {
  (mallard, others) = (up_to(1, [("mallard", 1)]), perhaps_more([("teal", 1), ("gull", 1)]))
  conflict = Conflict { category: "bird", needed: 3, room: 2 }
  expect_conflict(mallard, others, conflict)
  expect_conflict(others, mallard, conflict)
}

test "the largest tallies are reconciled without overflow" {
  expect tally([("bird", most_items)]).reconcile(tally([("teal", most_items)]))
    == tally([("teal", most_items)])

  half = most_items / 2
  first = tally([("mallard", half), ("bird", half + 1)])
  expect first.reconcile(tally([("teal", half + 1), ("bird", half)])).at_least("duck") == most_items
}

test "a merge with no limit is refused if it's too large to count" {
  gull = perhaps_more([("gull", 1)])
  expect perhaps_more([("duck", most_items - 1)]).reconcile(gull).total() == most_items
  expect perhaps_more([("duck", most_items)]).reconcile(gull) fails TooManyItems {}

  teal = perhaps_more([("teal", most_items)])
  expect teal.reconcile(teal) == teal
  expect teal.reconcile(perhaps_more([("mallard", most_items)])) fails TooManyItems {}
}

test "a merge that's too large to count is a conflict if either description has a limit" {
  expect_conflict(
    perhaps_more([("duck", most_items)]),
    up_to(most_items - 1, [("gull", 1)]),
    Conflict { category: "duck", needed: most_items, room: most_items - 1 },
  )

  half = most_items / 2
  first = up_to(half, [("mallard", half), ("kittiwake", 1)])
  expect_conflict(first, perhaps_more([("teal", half), ("gull", half)]), Conflict {
    category: "bird",
    needed: 3 * i128(half),
    room: most_items,
  })
}

test "three descriptions may be too large to count in one order, and conflict in another" {
  (ducks, gull) = (perhaps_more([("duck", most_items)]), perhaps_more([("gull", 1)]))
  expect ducks.reconcile(gull) fails TooManyItems {}
  expect_conflict(gull.reconcile(tally([("bird", 1)])), ducks, Conflict {
    category: "duck",
    needed: most_items,
    room: 0,
  })
}

test "tallies on different trees aren't reconciled" {
  (first, second) = mismatched_tallies()
  expect first.reconcile(second) fails DifferentTrees {}
}
