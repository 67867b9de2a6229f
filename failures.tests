fn expect_sentence<Failure: Shown>(failure: Failure, names: Int) {
  printed = "{failure}"
  logged: LogLine = "{failure}"
  expect logged == printed
  expect not printed.chars.any(c => c.is_unsafe_to_print())
  expect printed.count("\"") == 2 * names
}

test "a failure says what's wrong, and with which category" {
  expect "{NegativeCount { category: "duck", count: -1 }}"
    == "the count for \"duck\" is -1, which is negative"
  expect "{UnknownCategory { name: "owl" }}" == "the tree has no category \"owl\""
  expect "{TooManyItems {}}" == "a tally can't hold more than 9223372036854775807 items"
  expect "{NegativeAllowance { allowance: -1 }}" == "the allowance is -1, which is negative"
  expect "{NegativeDepth { depth: -1 }}" == "the depth is -1, which is negative"
  expect "{NoLimit {}}" == "the tally may have missed any number of items, so there is no most"
  expect "{TooFewItems { category: "gull", asked: 46, most: 45 }}"
    == "can't take 46 out of \"gull\", which has 45 at most"
  expect "{DifferentTrees {}}" == "the tallies have different category trees"
  expect "{TreeError.root_has_parent("bird")}" == "\"bird\" is the root, so it can't have a parent"
  expect "{TreeError.two_parents("teal")}" == "\"teal\" has two different parents"
  expect "{TreeError.unknown_parent("brid")}"
    == "\"brid\" is given as a parent, but isn't in the tree"
  expect "{TreeError.cycle("duck")}" == "\"duck\" is inside itself"
}

test "a failure is logged as a sentence" {
  conflict = Conflict { category: "gull", needed: 4, room: 3 }
  line: LogLine = "no merge: {conflict}"
  expect line
    == "no merge: \"gull\" can't fit: the tallies need 4 there, but one only has room for 3"
}

test "a name can't end its quotes, start a line or move the cursor" {
  expect "{UnknownCategory { name: "owl\"\n\u{1b}[2J" }}"
    == `the tree has no category "owl\x22\x0a\x1b[2J"`
}

test "a failure cuts a name off after 1,000 bytes, but its field has all of it" {
  (longest, too_long) = ("a".repeat(1000), "a".repeat(1001))
  expect field_count().count(longest) fails UnknownCategory(whole)
    and "{whole}" == "the tree has no category \"{longest}\""
  expect field_count().count(too_long) fails UnknownCategory(cut)
    and "{cut}" == "the tree has no category \"{longest}...\""
    and cut.name == too_long
}

test "any failure is one line, in a log too, with its name in quotes" (name: Text, count: Count) {
  expect_sentence(TreeError.root_has_parent(name), names: 1)
  expect_sentence(TreeError.two_parents(name), names: 1)
  expect_sentence(TreeError.unknown_parent(name), names: 1)
  expect_sentence(TreeError.cycle(name), names: 1)
  expect_sentence(UnknownCategory { name }, names: 1)
  expect_sentence(NegativeCount { category: name, count: -count - 1 }, names: 1)
  expect_sentence(Conflict { category: name, needed: i128(count) + 1, room: count }, names: 1)
  expect_sentence(TooFewItems { category: name, asked: most_items, most: count }, names: 1)
  expect_sentence(TooManyItems {}, names: 0)
  expect_sentence(NegativeAllowance { allowance: -count - 1 }, names: 0)
  expect_sentence(NegativeDepth { depth: -count - 1 }, names: 0)
  expect_sentence(NoLimit {}, names: 0)
  expect_sentence(DifferentTrees {}, names: 0)
}
