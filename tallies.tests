fn birds() -> Tree {
  Tree.new("bird", [
    ("duck", "bird"),
    ("mallard", "duck"),
    ("teal", "duck"),
    ("gull", "bird"),
    ("kittiwake", "gull"),
  ]) catch e {
    panic("{e}")
  }
}

fn only_ducks() -> Tree { Tree.new("bird", [("duck", "bird")]) }

fn tally(entries: [(Text, Int)]) -> Tally { Tally.new(birds(), entries) }

fn field_count() -> Tally { tally([("duck", 4), ("mallard", 2), ("bird", 3)]) }

const most_items = Int.max_value()

test "a tally says how many items are, must be and could be in a category" {
  seen = field_count()
  expect seen.total() == 9
  expect (seen.count("duck"), seen.at_least("duck"), seen.at_most("duck")) == (4, 6, 9)
  expect (seen.count("teal"), seen.at_least("teal"), seen.at_most("teal")) == (0, 0, 7)
  expect (seen.count("gull"), seen.at_least("gull"), seen.at_most("gull")) == (0, 0, 3)
  expect (seen.count("bird"), seen.at_least("bird"), seen.at_most("bird")) == (3, 9, 9)
}

test "entries add up, and are listed in the tree's order without the zeros" {
  seen = tally([("gull", 1), ("teal", 0), ("duck", 2), ("gull", 4)])
  expect seen.entries() == [("duck", 2), ("gull", 5)]
  expect tally(seen.entries()) == seen
}

test "names that differ only in case are counted apart" {
  tree = Tree.new("bird", [("duck", "bird"), ("Duck", "bird")])
  seen = Tally.new(tree, [("duck", 1), ("Duck", 2)])
  expect "{seen}" == "2 Duck, 1 duck" and "{seen.coarsen(["duck"])}" == "2 bird, 1 duck"
  expect seen.count("DUCK") fails UnknownCategory { name: "DUCK" }
}

test "an unknown category is refused, and isn't taken for a count of 0" {
  expect tally([("owl", 0)]) fails UnknownCategory { name: "owl" }
  expect field_count().count("owl") fails UnknownCategory { name: "owl" }
  expect field_count().at_least("owl") fails UnknownCategory { name: "owl" }
  expect field_count().at_most("owl") fails UnknownCategory { name: "owl" }
}

test "a negative count is refused, even if another entry would make up for it" {
  expect tally([("duck", 5), ("duck", -1)]) fails NegativeCount { category: "duck", count: -1 }
}

test "of several faults, the first is reported" {
  expect tally([("duck", -7), ("owl", 1)]) fails NegativeCount { category: "duck", count: -7 }
  expect tally([("owl", -7), ("duck", -1)]) fails UnknownCategory { name: "owl" }
  expect tally([("teal", most_items), ("gull", 1), ("owl", -1)]) fails TooManyItems {}
  expect field_count().coarsen(["owl", "wren", "duck"]) fails UnknownCategory { name: "owl" }
}

test "a tally holds as many items as an Int can count" {
  expect tally([("teal", most_items - 1), ("bird", 1)]).at_most("teal") == most_items
  expect tally([("teal", most_items), ("gull", 1)]) fails TooManyItems {}
}

test "adding keeps every item at the depth where it was recorded" {
  sum = field_count().add(tally([("duck", 1), ("kittiwake", 2)]))
  expect "{sum}" == "3 bird, 5 duck, 2 mallard, 2 kittiwake"
  expect field_count().add(tally([])) == field_count()
}

test "a sum that's too large is refused" {
  expect tally([("teal", most_items - 1)]).add(tally([("gull", 1)])).total() == most_items
  expect tally([("teal", most_items)]).add(tally([("gull", 1)])) fails TooManyItems {}
}

// Returns tallies of one duck, on two trees that differ as little as they can.
fn mismatched_tallies() -> (Tally, Tally) {
  others: List<(Text, List<(Text, Text)>)> = [
    ("bird", [("duck", "bird"), ("wigeon", "duck")]),
    ("bird", [("duck", "bird"), ("Teal", "duck")]),
    ("bird", [("duck", "bird"), ("teal", "bird")]),
    ("bird", [("duck", "teal"), ("teal", "bird")]),
    ("fowl", [("duck", "fowl"), ("teal", "duck")]),
    ("bird", [("duck", "bird")]),
    ("bird", [("duck", "bird"), ("teal", "duck"), ("wigeon", "duck")]),
  ]

  (root, links) = each(others)
  first = Tree.new("bird", [("duck", "bird"), ("teal", "duck")])
  (Tally.new(first, [("duck", 1)]), Tally.new(Tree.new(root, links), [("duck", 1)]))
}

test "tallies are combined if their trees have the same links, in any order" {
  first = Tree.new("bird", [("duck", "bird"), ("Duck", "bird")])
  second = Tree.new("bird", [("Duck", "bird"), ("duck", "bird"), ("Duck", "bird")])
  (duck, bird) = (Tally.new(first, [("duck", 1)]), Tally.new(second, [("bird", 1)]))
  expect "{bird.add(duck)}" == "1 bird, 1 duck"
  expect duck.refines(bird) and bird.reconcile(duck) == duck
}

test "tallies on different trees aren't added" {
  (first, second) = mismatched_tallies()
  expect first.add(second) fails DifferentTrees {}
}

test "different trees are reported before a sum that's too large" {
  ducks = Tally.new(only_ducks(), [("duck", most_items)])
  expect field_count().add(ducks) fails DifferentTrees {}
}

test "tallies on different trees aren't equal" {
  expect Tally.new(only_ducks(), [("duck", 1)]) != tally([("duck", 1)])
}

test "coarsening moves each item to the nearest category that's kept" {
  seen = tally([("duck", 4), ("mallard", 2), ("teal", 1), ("kittiwake", 5)])
  expect "{seen.coarsen(["duck", "teal"])}" == "5 bird, 6 duck, 1 teal"
  expect "{seen.coarsen(["mallard"])}" == "10 bird, 2 mallard"
  expect "{seen.coarsen([])}" == "12 bird"
  expect seen.coarsen(birds().categories()) == seen
  expect seen.coarsen(["duck", "owl"]) fails UnknownCategory { name: "owl" }
}

test "the root and a repeat may be among the categories to keep" {
  expect "{field_count().coarsen(["duck", "bird", "duck"])}" == "3 bird, 6 duck"
}

test "coarsening to a depth leaves broader items where they are" {
  expect "{field_count().coarsen_to_depth(0)}" == "9 bird"
  expect "{field_count().coarsen_to_depth(1)}" == "3 bird, 6 duck"
  expect field_count().coarsen_to_depth(99) == field_count()
}

test "a negative depth is refused, and the caller goes on" {
  depth = each(-1, Int.min_value())
  expect field_count().coarsen_to_depth(depth) fails NegativeDepth(found) and found.depth == depth
}

test "a caller can check a depth beforehand" {
  expect Depth.of(-1) is none
  expect Depth.of(1) is some(depth)
    and "{field_count().coarsen_to_depth(depth)}" == "3 bird, 6 duck"
}

test "a depth can be as large as any Int, as a caller who wants no limit would pass" {
  depth = each(Size.largest() + 1, Int.max_value())
  expect field_count().coarsen_to_depth(depth) == field_count()
}

test "a tally refines another if it only adds detail" {
  detailed = tally([("mallard", 3), ("teal", 3), ("duck", 1), ("gull", 1), ("bird", 1)])
  expect detailed.refines(field_count()) and not field_count().refines(detailed)
  expect field_count().refines(field_count())
}

test "a tally doesn't refine another if it has an item more or less, or has moved one" {
  expect not tally([("mallard", 10)]).refines(field_count())
  expect not tally([("mallard", 8)]).refines(field_count())
  expect not tally([("mallard", 1), ("teal", 8)]).refines(field_count())
  expect not tally([("mallard", 5), ("gull", 4)]).refines(field_count())
}

test "tallies on different trees aren't compared" {
  (first, second) = mismatched_tallies()
  expect first.refines(second) fails DifferentTrees {}
}

fn up_to(missed: Int, entries: [(Text, Int)]) -> Tally {
  tally(entries).with_allowance(:up_to(missed))
}

fn perhaps_more(entries: [(Text, Int)]) -> Tally { tally(entries).with_allowance(:no_limit) }

fn ana() -> Tally { up_to(5, [("duck", 50), ("gull", 40)]) }

fn ben() -> Tally { up_to(5, [("duck", 18), ("mallard", 30), ("gull", 43)]) }

test "an allowance raises the most that a category could have, and no other reading" {
  seen = ana()
  expect seen.total() == 90 and seen.entries() == [("duck", 50), ("gull", 40)]
  expect (seen.count("bird"), seen.at_least("bird"), seen.at_most("bird")) == (0, 90, 95)
  expect (seen.count("duck"), seen.at_least("duck"), seen.at_most("duck")) == (50, 50, 55)
  expect (seen.count("teal"), seen.at_least("teal"), seen.at_most("teal")) == (0, 0, 55)
}

test "with no limit there is no most, but an unknown name is reported first" {
  seen = perhaps_more([("teal", 1)])
  expect seen.at_least("duck") == 1
  expect seen.at_most(each("bird", "teal", "gull")) fails NoLimit {}
  expect seen.at_most("owl") fails UnknownCategory { name: "owl" }
}

test "pooling adds the allowances, and has no limit if either has none" {
  expect "{ana().add(ben())}" == "68 duck, 30 mallard, 83 gull, and up to 10 more"

  teal = perhaps_more([("teal", 1)])
  expect "{ana().add(teal)}" == "50 duck, 1 teal, 40 gull, and perhaps more"
  expect teal.add(ana()) == ana().add(teal)
  expect "{teal.add(teal)}" == "2 teal, and perhaps more"
}

test "a pooled ceiling that's too large is refused" {
  duck = tally([("duck", 1)])
  expect up_to(most_items - 1, []).add(duck).at_most("bird") == most_items
  expect up_to(most_items, []).add(duck) fails TooManyItems {}
  expect duck.add(up_to(most_items, [])) fails TooManyItems {}
  expect up_to(most_items, []).add(up_to(1, [])) fails TooManyItems {}
}

test "a pool with no limit has no ceiling, so only its total has to fit" {
  ducks = perhaps_more([("duck", most_items)])
  expect up_to(most_items, []).add(ducks) == ducks
  expect ducks.add(tally([("gull", 1)])) fails TooManyItems {}
}

test "coarsening keeps the allowance" {
  expect "{ana().add(ben()).coarsen_to_depth(1)}" == "98 duck, 83 gull, and up to 10 more"
  expect "{ben().coarsen(["duck"])}" == "43 bird, 48 duck, and up to 5 more"

  teal = perhaps_more([("teal", 1)])
  expect "{teal.coarsen([])}" == "1 bird, and perhaps more"
  expect "{teal.coarsen_to_depth(1)}" == "1 duck, and perhaps more"
}

test "a tally may refine one with another total, if that one's allowance covers the difference" {
  ducks = up_to(1, [("duck", 2)])
  expect tally([("duck", 3)]).refines(ducks) and not tally([("duck", 4)]).refines(ducks)
  expect not ducks.refines(tally([("duck", 2)])) and not ducks.refines(tally([("bird", 3)]))

  mixed = up_to(1, [("duck", 1), ("mallard", 1)])
  expect mixed.refines(up_to(2, [("duck", 1)])) and mixed.refines(perhaps_more([("duck", 1)]))
  expect not mixed.refines(up_to(1, [("duck", 1)]))
}

test "a tally with no limit only refines another with none" {
  teal = perhaps_more([("teal", 2)])
  expect teal.refines(perhaps_more([("duck", 1)]))
  expect not teal.refines(perhaps_more([("duck", 3)]))
  expect not teal.refines(up_to(most_items, []))
}
