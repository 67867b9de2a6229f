// Tests making and reading a tally. The tests of each part of tallies.stet share these helpers.

const most_items = Int.max_value()

fn birds() -> Tree {
  Tree.new("bird", [
    ("duck", "bird"),
    ("mallard", "duck"),
    ("teal", "duck"),
    ("gull", "bird"),
    ("kittiwake", "gull"),
  ]) catch e {
    panic("{e}")
  }
}

fn only_ducks() -> Tree { Tree.new("bird", [("duck", "bird")]) }

fn tally(entries: [(Text, Int)]) -> Tally { Tally.new(birds(), entries) }

fn up_to(missed: Int, entries: [(Text, Int)]) -> Tally {
  tally(entries).with_allowance(:up_to(missed))
}

fn perhaps_more(entries: [(Text, Int)]) -> Tally { tally(entries).with_allowance(:no_limit) }

fn field_count() -> Tally { tally([("duck", 4), ("mallard", 2), ("bird", 3)]) }

fn ana() -> Tally { up_to(5, [("duck", 50), ("gull", 40)]) }

fn ben() -> Tally { up_to(5, [("duck", 18), ("mallard", 30), ("gull", 43)]) }

// Returns tallies of one duck, on two trees that differ as little as they can.
fn mismatched_tallies() -> (Tally, Tally) {
  others: List<(Text, List<(Text, Text)>)> = [
    ("bird", [("duck", "bird"), ("wigeon", "duck")]),
    ("bird", [("duck", "bird"), ("Teal", "duck")]),
    ("bird", [("duck", "bird"), ("teal", "bird")]),
    ("bird", [("duck", "teal"), ("teal", "bird")]),
    ("fowl", [("duck", "fowl"), ("teal", "duck")]),
    ("bird", [("duck", "bird")]),
    ("bird", [("duck", "bird"), ("teal", "duck"), ("wigeon", "duck")]),
  ]

  (root, links) = each(others)
  first = Tree.new("bird", [("duck", "bird"), ("teal", "duck")])
  (Tally.new(first, [("duck", 1)]), Tally.new(Tree.new(root, links), [("duck", 1)]))
}

test "entries add up, and are listed in the tree's order without the zeros" {
  seen = tally([("gull", 1), ("teal", 0), ("duck", 2), ("gull", 4)])
  expect seen.entries() == [("duck", 2), ("gull", 5)]
  expect tally(seen.entries()) == seen
}

test "names that differ only in case are counted apart" {
  tree = Tree.new("bird", [("duck", "bird"), ("Duck", "bird")])
  seen = Tally.new(tree, [("duck", 1), ("Duck", 2)])
  expect "{seen}" == "2 Duck, 1 duck" and "{seen.coarsen(["duck"])}" == "2 bird, 1 duck"
  expect seen.count("DUCK") fails UnknownCategory { name: "DUCK" }
}

test "an unknown category is refused, and isn't taken for a count of 0" {
  expect tally([("owl", 0)]) fails UnknownCategory { name: "owl" }
  expect field_count().count("owl") fails UnknownCategory { name: "owl" }
  expect field_count().at_least("owl") fails UnknownCategory { name: "owl" }
  expect field_count().at_most("owl") fails UnknownCategory { name: "owl" }
}

test "a negative count is refused, even if another entry would make up for it" {
  expect tally([("duck", 5), ("duck", -1)]) fails NegativeCount { category: "duck", count: -1 }
}

test "of several faults, the first is reported" {
  expect tally([("duck", -7), ("owl", 1)]) fails NegativeCount { category: "duck", count: -7 }
  expect tally([("owl", -7), ("duck", -1)]) fails UnknownCategory { name: "owl" }
  expect tally([("teal", most_items), ("gull", 1), ("owl", -1)]) fails TooManyItems {}
  expect field_count().coarsen(["owl", "wren", "duck"]) fails UnknownCategory { name: "owl" }
}

test "a tally holds as many items as an Int can count" {
  expect tally([("teal", most_items - 1), ("bird", 1)]).at_most("teal") == most_items
  expect tally([("teal", most_items), ("gull", 1)]) fails TooManyItems {}
}

test "a tally says how many items are, must be and could be in a category" {
  seen = field_count()
  expect seen.total() == 9
  expect (seen.count("duck"), seen.at_least("duck"), seen.at_most("duck")) == (4, 6, 9)
  expect (seen.count("teal"), seen.at_least("teal"), seen.at_most("teal")) == (0, 0, 7)
  expect (seen.count("gull"), seen.at_least("gull"), seen.at_most("gull")) == (0, 0, 3)
  expect (seen.count("bird"), seen.at_least("bird"), seen.at_most("bird")) == (3, 9, 9)
}

test "an allowance raises the most that a category could have, and no other reading" {
  seen = ana()
  expect seen.total() == 90 and seen.entries() == [("duck", 50), ("gull", 40)]
  expect (seen.count("bird"), seen.at_least("bird"), seen.at_most("bird")) == (0, 90, 95)
  expect (seen.count("duck"), seen.at_least("duck"), seen.at_most("duck")) == (50, 50, 55)
  expect (seen.count("teal"), seen.at_least("teal"), seen.at_most("teal")) == (0, 0, 55)
}

test "with no limit there is no most, but an unknown name is reported first" {
  seen = perhaps_more([("teal", 1)])
  expect seen.at_least("duck") == 1
  expect seen.at_most(each("bird", "teal", "gull")) fails NoLimit {}
  expect seen.at_most("owl") fails UnknownCategory { name: "owl" }
}

test "tallies are combined if their trees have the same links, in any order" {
  first = Tree.new("bird", [("duck", "bird"), ("Duck", "bird")])
  second = Tree.new("bird", [("Duck", "bird"), ("duck", "bird"), ("Duck", "bird")])
  (duck, bird) = (Tally.new(first, [("duck", 1)]), Tally.new(second, [("bird", 1)]))
  expect "{bird.add(duck)}" == "1 bird, 1 duck"
  expect duck.refines(bird) and bird.reconcile(duck) == duck
}

test "tallies on different trees aren't equal" {
  expect Tally.new(only_ducks(), [("duck", 1)]) != tally([("duck", 1)])
}
