// Each name is a category directly under the root.
fn flat_tally(entries: [(Text, Int)]) -> Tally {
  Tally.new(Tree.new("bird", entries.map(entry => (entry.0, "bird"))), entries)
}

fn one(name: Str) -> Tally { flat_tally([(name, 1)]) }

// Names are made of these, so that they often look like the rest of a line, or like an escape.
const pieces: List<Text> = [
  "duck",
  " ",
  ",",
  ", 2 ",
  "7",
  "nothing",
  ", and up to 5 more",
  "and perhaps more",
  "...",
  "'",
  "é",
  "\"",
  `\`,
  `\x0a`,
  "x\{c3}",
  "\n",
  "\r",
  "\0",
  "\u{1b}",
  "\u{85}",
  "\u{2028}",
  "\u{202e}",
  "\u{10fec3}",
  "\u{10fea9}",
]

// Undoes the escapes between a name's quotes. `\xhh` is a byte, and `\x{hh}` is the character that
// stands for that byte in a file's name.
fn unescaped(shown: Str) -> Text? {
  parts = shown.split('\\').list()
  var name = copy parts[0].bytes
  for part in parts[1..] {
    if part.strip_prefix("x\{") is some(rest) {
      name.extend("{try Char.of(0x10fe00 + u32(try rest[..2].parse_digits(16)))}")
      name.extend(try rest[2..].strip_prefix("}"))
    } else {
      name.push(u8(try (try part.strip_prefix("x"))[..2].parse_digits(16)))
      name.extend(part[3..])
    }
  }

  name.into_text()
}

// Reads a printed tally as a person would. If every tally reads back, no two of them print alike.
fn read_back(tree: Tree, line: Str) -> Tally? {
  var entries = List<(Text, Int)>(), rest = line.trim_prefix("nothing")
  while rest.cut(' ') is (number, some(after)) and number.to_int() is some(count) {
    if after.strip_prefix("\"") is some(inside) {
      end = try inside.find('"')
      entries.push((try unescaped(inside[..end]), count))
      rest = inside[end + 1..].trim_prefix(", ")
    } else {
      end = after.find_or_end(',')
      entries.push((after[..end], count))
      rest = after[end..].trim_prefix(", ")
    }
  }

  ending = rest.trim_prefix(", ")
  allowance: Allowance = match ending {
    "" => :up_to(0)
    "and perhaps more" => :no_limit
    else => :up_to(try ending.trim_prefix("and up to ").trim_suffix(" more").to_int())
  }

  (Tally.new(tree, entries).with_allowance(allowance)) catch _ { return none }
}

fn expect_readable(seen: Tally) {
  line = "{seen}"
  expect not line.chars.any(c => c.is_unsafe_to_print())
  expect read_back(seen.tree, line) == seen
}

test "a tally prints its entries, or that it has none" {
  seen = tally([("gull", 1), ("teal", 0), ("duck", 2), ("gull", 4)])
  expect "{seen}" == "2 duck, 5 gull" and "{tally([])}" == "nothing"
}

test "a tally prints its allowance, unless that's 0" {
  expect "{ana()}" == "50 duck, 40 gull, and up to 5 more"
  expect "{perhaps_more([("teal", 1)])}" == "1 teal, and perhaps more"
  expect "{up_to(0, [("teal", 1)])}" == "1 teal"
  expect "{up_to(3, [])}" == "nothing, and up to 3 more"
  expect "{perhaps_more([])}" == "nothing, and perhaps more"
}

test "a name with a comma is quoted, so it can't pass for other entries" {
  expect "{one("duck, 2 gull")}" == `1 "duck, 2 gull"`
  expect one("duck, 2 gull").entries() == [("duck, 2 gull", 1)]
  expect "{flat_tally([("duck", 1), ("gull", 2)])}" == "1 duck, 2 gull"
}

test "a name can't pass for an allowance, and plain names stay bare" {
  seen = flat_tally([("Gull, Herring", 3), ("Ross's Gull", 2), ("eider à duvet", 1)])
  expect "{seen.with_allowance(:up_to(5))}"
    == `3 "Gull, Herring", 2 Ross's Gull, 1 eider à duvet, and up to 5 more`
  expect "{one("gull, and up to 5 more")}" == `1 "gull, and up to 5 more"`
}

test "control characters, quotes and backslashes are escaped, and an empty name is quoted" {
  expect "{one("teal\n9 swan")}" == `1 "teal\x0a9 swan"`
  expect "{one("\u{1b}[2J")}" == `1 "\x1b[2J"`
  expect "{one(`a"b`)}" == `1 "a\x22b"`
  expect "{one(`a\x22b`)}" == `1 "a\x5cx22b"`
  expect "{one("")}" == `1 ""`
}

test "a long name is never cut off" {
  start = "a".repeat(2000)
  end = each(",x", ",y")
  expect "{one(start + end)}" == "1 \"{start}{end}\""
  expect "{one(start)}" == "1 {start}"
  expect "{one("\n".repeat(2000))}" == "1 \"{`\x0a`.repeat(2000)}\""
}

test "odd names are quoted in what's left when items leave, and in a refusal" {
  tree = Tree.new("Birds, all", [("Gull, Herring", "Birds, all"), ("duck", "Birds, all")])
  seen = Tally.new(tree, [("Gull, Herring", 3), ("duck", 2)]).with_allowance(:up_to(1))
  expect "{seen.without("Birds, all", 1)}"
    == `1 "Birds, all", 2 "Gull, Herring", 1 duck, and up to 1 more`
  expect seen.without("Gull, Herring", 5) fails TooFewItems(refusal)
    and "{refusal}" == `can't take 5 out of "Gull, Herring", which has 4 at most`
}

test "any tally prints on one line, which says just which tally it is" (
  picks: List<(List<u8>, u8)>,
  other: Text,
  missed: u8?,
) {
  entries: List<(Text, Int)> = picks.map(((name, count)) => {
    (name.map(pick => pieces[pick % pieces.size]).join(""), Int(count))
  })

  allowance: Allowance = if missed is some(most) { :up_to(most) } else { :no_limit }
  expect_readable(flat_tally(entries).with_allowance(allowance))

  // This name may be any text at all, so it's the root's, where it can't clash with another.
  expect_readable(Tally.new(Tree.new(other, []), [(other, 1)]).with_allowance(allowance))
}

test "every character is quoted and escaped just as in a failure, but a comma is quoted too" {
  for code in 0..=0x10ffff {
    c = Char.of(u32(code)) else continue
    name = "a{c}b"
    in_failure = "{UnknownCategory { name }}".trim_prefix("the tree has no category ")
    is_bare = c != ',' and in_failure == "\"{name}\""
    expect "{one(name)}" == "1 {if is_bare { name } else { in_failure }}"
  }
}
