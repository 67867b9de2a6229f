// Tests how a tally prints, whatever its names are.
import tallies { Tally, Tree }

// Each name is a category directly under the root.
fn tally(entries: [(Text, Int)]) -> Tally {
  Tally.new(Tree.new("bird", entries.map(entry => (entry.0, "bird"))), entries)
}

fn one(name: Str) -> Tally { tally([(name, 1)]) }

test "a name with a comma is quoted, so it can't pass for other entries" {
  expect "{one("duck, 2 gull")}" == `1 "duck, 2 gull"`
  expect one("duck, 2 gull").entries() == [("duck, 2 gull", 1)]
  expect "{tally([("duck", 1), ("gull", 2)])}" == "1 duck, 2 gull"
}

test "a name can't pass for an allowance, and plain names stay bare" {
  seen = tally([("Gull, Herring", 3), ("Ross's Gull", 2), ("eider à duvet", 1)])
  expect "{seen.with_allowance(:up_to(5))}"
    == `3 "Gull, Herring", 2 Ross's Gull, 1 eider à duvet, and up to 5 more`
  expect "{one("gull, and up to 5 more")}" == `1 "gull, and up to 5 more"`
}

test "control characters, quotes and backslashes are escaped, and an empty name is quoted" {
  expect "{one("teal\n9 swan")}" == `1 "teal\x0a9 swan"`
  expect "{one("\u{1b}[2J")}" == `1 "\x1b[2J"`
  expect "{one(`a"b`)}" == `1 "a\x22b"`
  expect "{one(`a\x22b`)}" == `1 "a\x5cx22b"`
  expect "{one("")}" == `1 ""`
}

test "a long name is never cut off" {
  start = "a".repeat(2000)
  end = each(",x", ",y")
  expect "{one(start + end)}" == "1 \"{start}{end}\""
  expect "{one(start)}" == "1 {start}"
  expect "{one("\n".repeat(2000))}" == "1 \"{`\x0a`.repeat(2000)}\""
}
