// Compares the package with a slow model, which handles one item at a time. The model names each
// category by its path, such as "/b/a/", and describes some items by a list with one path for each.
import tallies { Conflict, Tally, Tree }

type Pick = Int where 0 <= it < 60
type Picks = List<Pick> where it.size <= 5

data World { paths: List<Text>, tree: Tree }

// These aren't in byte order, and would sort differently if case were ignored.
const labels: List<Text> = ["b", "C", "a", "é", "B"]

// Each pick adds a category under one of the earlier ones.
fn World.new(shape: [Pick]) -> World {
  var paths: List<Text> = ["/"], links = List<(Text, Text)>()
  for pick in shape {
    parent = paths[pick % paths.size]
    path = "{parent}{labels[paths.size - 1]}/"
    links.push((path, parent))
    paths.push(path)
  }

  World { paths, tree: Tree.new("/", links) }
}

fn World.items(self, picks: [Pick]) -> List<Text> { picks.map(pick => @paths[pick % @paths.size]) }

fn World.tally(self, items: [Text]) -> Tally { Tally.new(@tree, items.map(item => (item, 1))) }

fn is_in(path: Str, category: Str) -> Bool { path.starts_with(category) }

fn count_in(items: [Text], category: Str) -> Int { items.count(item => is_in(item, category)) }

fn room_in(items: [Text], category: Str) -> Int {
  items.count(item => is_in(item, category) or is_in(category, item))
}

fn World.expect_items(self, tally: Tally, items: [Text]) {
  expect tally.total() == items.size
  expect items_of(tally) == items.sorted()  // Sorting paths puts them in the outline's order.
  for path in @paths {
    expect tally.count(path) == items.count(item => item == path)
    expect tally.at_least(path) == count_in(items, path)
    expect tally.at_most(path) == room_in(items, path)
  }
}

test "a sum has the items of both tallies" (shape: Picks, first: Picks, second: Picks) {
  world = World(shape)
  (a, b) = (world.items(first), world.items(second))
  world.expect_items(world.tally(a).add(world.tally(b)), a + b)
}

fn nearest(item: Str, kept: [Text]) -> Text {
  kept.filter(category => is_in(item, category)).max_by(category => category.size) else "/"
}

test "coarsening relabels each item" (shape: Picks, picks: Picks, kept_picks: Picks) {
  world = World(shape)
  (items, kept) = (world.items(picks), world.items(kept_picks))
  world.expect_items(world.tally(items).coarsen(kept), items.map(item => nearest(item, kept)))
}

test "coarsening to a depth cuts each item's path short" (shape: Picks, picks: Picks) {
  world = World(shape)
  items = world.items(picks)
  for depth in 0..=shape.size {
    kept = world.paths.filter(path => path.count("/") - 1 <= depth)
    coarse = world.tally(items).coarsen_to_depth(depth)
    world.expect_items(coarse, items.map(item => nearest(item, kept)))
  }
}

// Tries every way to pair each detailed item with a broad one that contains it.
fn can_pair_off(detailed: [Text], broad: [Text]) -> Bool {
  [item, ..] = detailed else return broad.is_empty()
  any at, category in broad {
    is_in(item, category) and can_pair_off(detailed[1..], broad[..at] + broad[at + 1..])
  }
}

// Every way to describe this many items, where their order doesn't matter.
fn descriptions(paths: [Text], size: Int) -> List<List<Text>> {
  if size == 0 { return [[]] }
  var found = List<List<Text>>()
  for at, path in paths {
    for rest in descriptions(paths[at..], size - 1) { found.push(rest + [path]) }
  }

  found
}

test "a tally refines another exactly when their items pair off" (shape: Picks, picks: Picks) {
  world = World(shape)
  broad = world.items(picks)
  for size in max(broad.size - 1, 0)..=broad.size + 1 {
    for detailed in descriptions(world.paths, size) {
      expect world.tally(detailed).refines(world.tally(broad)) == can_pair_off(detailed, broad)
    }
  }
}

fn items_of(tally: Tally) -> List<Text> {
  tally.entries().flat_map(((category, count)) => List<Text>.filled(count, category))
}

// The fewest items that a category can have, if it has all that each description puts in it.
fn fewest_needed(a: [Text], b: [Text], category: Str) -> Int {
  inside = a.filter(item => is_in(item, category))
  others = b.filter(item => is_in(item, category))
  inside.size + others.size - most_shared(inside, others)
}

// Tries every way to take an item from each list for the same item.
fn most_shared(a: [Text], b: [Text]) -> Int {
  [item, ..] = a else return 0
  var most = most_shared(a[1..], b)
  for at, other in b {
    if is_in(item, other) or is_in(other, item) {
      most = max(most, 1 + most_shared(a[1..], b[..at] + b[at + 1..]))
    }
  }

  most
}

fn World.check_reconcile(self, a: [Text], b: [Text]) {
  possible =
    descriptions(@paths, a.size).filter(items => can_pair_off(items, a) and can_pair_off(items, b))

  merged = @tally(a).reconcile(@tally(b)) catch Conflict(conflict) {
    expect possible.is_empty()
    expect conflict.needed == fewest_needed(a, b, conflict.category)
    expect conflict.room == min(room_in(a, conflict.category), room_in(b, conflict.category))
    unfit =
      @paths.filter(path => fewest_needed(a, b, path) > min(room_in(a, path), room_in(b, path)))
    expect unfit.max() == conflict.category
    expect @tally(b).reconcile(@tally(a)) fails Conflict(swapped) and swapped == conflict
    return
  }

  items = items_of(merged)
  @expect_items(merged, items)
  expect can_pair_off(items, a) and can_pair_off(items, b)
  expect possible.all(truth => can_pair_off(truth, items))
  expect @tally(b).reconcile(@tally(a)) == merged
}

test "reconciling is right for every tree of four categories, and up to three items" {
  world = World([0, each(0..2), each(0..3)])
  var all = List<List<Text>>()
  for size in 0..=3 { all.append(descriptions(world.paths, size)) }
  for a in all {
    for b in all { world.check_reconcile(a, b) }
  }
}

test "reconciling is right for larger tallies" (shape: Picks, first: Picks, second: Picks) {
  world = World(shape)
  var a = world.items(first), b = world.items(second)
  world.check_reconcile(a, b)

  // Equal totals are far likelier to merge.
  a.grow_to(b.size, "/")
  b.grow_to(a.size, "/")
  world.check_reconcile(a, b)
}

fn World.merge_all(self, all: [List<Text>]) -> Tally? {
  var merged = @tally(all[0])
  for items in all[1..] {
    merged = (merged.reconcile(@tally(items)) catch Conflict(_) { return none })
  }

  merged
}

test "three descriptions merge alike in any order" (shape: Picks, picks: [Picks; 3]) {
  world = World(shape)
  var all = picks.map(each => world.items(each))
  for edit items in all { items.grow_to(8, "/") }
  merged = world.merge_all(all)
  expect world.merge_all([all[1], all[2], all[0]]) == merged
  expect world.merge_all([all[2], all[0], all[1]]) == merged
}
