// Runs every operation on trees of a million categories, which are as wide, as deep and as bushy as
// they can be. Recursion would overflow the stack here, and quadratic work wouldn't finish.
import tallies { Conflict, Tally, TooFewItems, Tree }

const size = 1_000_000

fn check(holds: Bool, what: Str) {
  if not holds { panic("wrong answer from {what}") }
}

fn conflict_between(a: Tally, b: Tally) -> Conflict? {
  _ = a.reconcile(b) catch Conflict(conflict) { return conflict }
  none
}

fn run(shape: Str, parent_of: fn(Int) -> Int) {
  start = Clock.monotonic()

  // Each child's link comes before its parent's.
  var links = List<(Text, Text)>(), entries = List<(Text, Int)>()
  for n in reverse 1..size {
    links.push(("{n}", "{parent_of(n)}"))
    entries.push(("{n}", 1))
  }

  tree = Tree.new("0", links)
  detailed = Tally.new(tree, entries)
  built = Clock.monotonic()

  check(detailed.add(detailed).total() == 2 * (size - 1), "add")

  broad = detailed.coarsen_to_depth(0)
  check(broad.at_most("{size - 1}") == size - 1, "at_most")
  check(detailed.refines(broad) and not broad.refines(detailed), "refines")

  coarse = detailed.coarsen(tree.categories()[..size / 2])
  check(coarse.reconcile(detailed) == detailed, "reconcile")
  check(detailed.entries().size == size - 1, "entries")
  check(
    conflict_between(detailed, broad.add(broad))
      == Conflict { category: "0", needed: 2 * (size - 1), room: size - 1 },
    "a conflict",
  )

  run_with_allowances(detailed, broad)
  take_out(detailed, broad)
  Console.print("{shape}: built in {built - start}, and used in {Clock.monotonic() - built}")
}

// The allowances are as large as they can be, so work for each missed item wouldn't finish.
fn run_with_allowances(detailed: Tally, broad: Tally) {
  spare = Int.max_value() - 2 * broad.total()
  twice = broad.with_allowance(:up_to(spare)).add(broad)
  check(twice.at_most("{size - 1}") == Int.max_value(), "at_most, with an allowance")
  check(twice.coarsen_to_depth(0) == twice, "coarsening, with an allowance")

  open = detailed.with_allowance(:no_limit)
  merged = open.reconcile(twice)
  check(merged == detailed.add(broad).with_allowance(:up_to(spare)), "reconcile, with an allowance")
  check(merged.refines(open) and not open.refines(merged), "refines, with an allowance")
  check(open.reconcile(open) == open, "reconcile, with no limit")
}

// Taking items out of the root visits every category, and so does the deep tree's leaf.
fn take_out(detailed: Tally, broad: Tally) {
  (leaf, total) = ("{size - 1}", detailed.total())
  fewer = detailed.without("0", 1)
  check(fewer.total() == total - 1 and fewer.at_least(leaf) == 0, "taking one out of the root")
  check(broad.without(leaf, total).total() == 0, "taking all out of a leaf")

  full = detailed.with_allowance(:up_to(Int.max_value() - total))
  check(full.without("0", Int.max_value()).at_most("0") == 0, "taking out the largest number")

  open = detailed.with_allowance(:no_limit).without(leaf, Int.max_value())
  check(open.total() == total - detailed.at_most(leaf), "taking out, with no limit")

  _ = full.without(leaf, full.at_most(leaf) - 1).without(leaf, 2) catch TooFewItems(refusal) {
    check(refusal.asked == 2 and refusal.most == 1, "taking out too many")
    return
  }

  panic("too many items were taken out")
}

// No category is more than two levels down, so work by the tree's size for each wouldn't finish.
fn find_each_most() {
  links: List<(Text, Text)> =
    List.filled_by(size, n => ("{n}", if n < 2 { "root" } else { "{n % 2}" }))
  seen = Tally.new(Tree.new("root", links), [("root", 1), ("1", 2)])
  for n in 0..size {
    check(seen.at_most("{n}") == 1 + 2 * (n % 2), "at_most, for each category")
  }
}

// The links form one ring, which never leads to the root.
fn refuse_cycle() {
  links: List<(Text, Text)> = List.filled_by(size, n => ("{n}", "{(n + 1) % size}"))
  _ = Tree.new("root", links) catch error {
    check(error is :cycle(_), "a cycle")
    return
  }

  panic("a cycle was accepted")
}

// A million names that need quotes, and then one name with a million escapes.
fn print_odd_names() {
  names: List<Text> = List.filled_by(size, n => "{n.zero_pad(6)},\n")
  tree = Tree.new("root", names.map(name => (name, "root")))
  line = "{Tally.new(tree, names.map(name => (name, 1)))}"
  check(line == List.filled_by(size, n => "1 \"{n.zero_pad(6)},\\x0a\"").join(", "), "printing")

  long = "\n".repeat(size)
  alone = Tally.new(Tree.new(long, []), [(long, 1)])
  check("{alone}" == "1 \"{`\x0a`.repeat(size)}\"", "printing a long name")
}

fn main() {
  run("wide", _ => 0)
  run("deep", n => n - 1)
  run("bushy", n => n / 2)
  find_each_most()
  refuse_cycle()
  print_odd_names()
}
