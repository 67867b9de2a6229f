fn birds() -> Tree {
  Tree.new("bird", [
    ("duck", "bird"),
    ("mallard", "duck"),
    ("teal", "duck"),
    ("gull", "bird"),
    ("kittiwake", "gull"),
  ]) catch e {
    panic("{e}")
  }
}

fn tally(entries: [(Text, Int)]) -> Tally { Tally.new(birds(), entries) }

fn field_count() -> Tally { tally([("duck", 4), ("mallard", 2), ("bird", 3)]) }

const most_items = Int.max_value()

test "a tally says how many items are, must be and could be in a category" {
  seen = field_count()
  expect seen.total() == 9
  expect (seen.count("duck"), seen.at_least("duck"), seen.at_most("duck")) == (4, 6, 9)
  expect (seen.count("teal"), seen.at_least("teal"), seen.at_most("teal")) == (0, 0, 7)
  expect (seen.count("gull"), seen.at_least("gull"), seen.at_most("gull")) == (0, 0, 3)
  expect (seen.count("bird"), seen.at_least("bird"), seen.at_most("bird")) == (3, 9, 9)
}

test "entries add up, and are listed in the tree's order without the zeros" {
  seen = tally([("gull", 1), ("teal", 0), ("duck", 2), ("gull", 4)])
  expect seen.entries() == [("duck", 2), ("gull", 5)]
  expect tally(seen.entries()) == seen
  expect "{seen}" == "2 duck, 5 gull" and "{tally([])}" == "nothing"
}

test "an unknown category is refused, and isn't taken for a count of 0" {
  expect tally([("owl", 0)]) fails UnknownCategory { name: "owl" }
  expect field_count().count("owl") fails UnknownCategory { name: "owl" }
  expect field_count().at_least("owl") fails UnknownCategory { name: "owl" }
  expect field_count().at_most("owl") fails UnknownCategory { name: "owl" }
}

test "a negative count is refused, even if another entry would make up for it" {
  expect tally([("duck", 5), ("duck", -1)]) fails NegativeCount { category: "duck", count: -1 }
}

test "a tally holds as many items as an Int can count" {
  expect tally([("teal", most_items - 1), ("bird", 1)]).at_most("teal") == most_items
  expect tally([("teal", most_items), ("gull", 1)]) fails TooManyItems {}
}

test "adding keeps every item at the depth where it was recorded" {
  sum = field_count().add(tally([("duck", 1), ("kittiwake", 2)]))
  expect "{sum}" == "3 bird, 5 duck, 2 mallard, 2 kittiwake"
  expect field_count().add(tally([])) == field_count()
}

test "a sum that's too large is refused" {
  expect tally([("teal", most_items - 1)]).add(tally([("gull", 1)])).total() == most_items
  expect tally([("teal", most_items)]).add(tally([("gull", 1)])) fails TooManyItems {}
}

// Returns tallies of one duck, on two trees that share either their shape or their names.
fn mismatched_tallies() -> (Tally, Tally) {
  first = Tree.new("bird", [("duck", "bird"), ("teal", "duck")]) catch e { panic("{e}") }
  links: List<(Text, Text)> = [("duck", "bird"), each(("wigeon", "duck"), ("teal", "bird"))]
  (Tally.new(first, [("duck", 1)]), Tally.new(Tree.new("bird", links), [("duck", 1)]))
}

test "tallies on different trees aren't added" {
  (first, second) = mismatched_tallies()
  expect first.add(second) fails DifferentTrees {}
}

test "coarsening moves each item to the nearest category that's kept" {
  seen = tally([("duck", 4), ("mallard", 2), ("teal", 1), ("kittiwake", 5)])
  expect "{seen.coarsen(["duck", "teal"])}" == "5 bird, 6 duck, 1 teal"
  expect "{seen.coarsen(["mallard"])}" == "10 bird, 2 mallard"
  expect "{seen.coarsen([])}" == "12 bird"
  expect seen.coarsen(birds().categories()) == seen
  expect seen.coarsen(["duck", "owl"]) fails UnknownCategory { name: "owl" }
}

test "coarsening to a depth leaves broader items where they are" {
  expect "{field_count().coarsen_to_depth(0)}" == "9 bird"
  expect "{field_count().coarsen_to_depth(1)}" == "3 bird, 6 duck"
  expect field_count().coarsen_to_depth(99) == field_count()
}

test "a tally refines another if it only adds detail" {
  detailed = tally([("mallard", 3), ("teal", 3), ("duck", 1), ("gull", 1), ("bird", 1)])
  expect detailed.refines(field_count()) and not field_count().refines(detailed)
  expect field_count().refines(field_count())
}

test "a tally doesn't refine another if it has an item more or less, or has moved one" {
  expect not tally([("mallard", 10)]).refines(field_count())
  expect not tally([("mallard", 8)]).refines(field_count())
  expect not tally([("mallard", 1), ("teal", 8)]).refines(field_count())
  expect not tally([("mallard", 5), ("gull", 4)]).refines(field_count())
}

test "tallies on different trees aren't compared" {
  (first, second) = mismatched_tallies()
  expect first.refines(second) fails DifferentTrees {}
}
