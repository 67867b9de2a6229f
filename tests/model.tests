// Compares the package with a slow model, which handles one item at a time. The model names each
// category by its path, such as "/1/3/", and describes some items by a list with one path for each.
import tallies { Tally, Tree }

type Pick = Int where 0 <= it < 60
type Picks = List<Pick> where it.size <= 5

data World { paths: List<Text>, tree: Tree }

// Each pick adds a category under one of the earlier ones.
fn World.new(shape: [Pick]) -> World {
  var paths: List<Text> = ["/"], links = List<(Text, Text)>()
  for pick in shape {
    parent = paths[pick % paths.size]
    path = "{parent}{paths.size}/"
    links.push((path, parent))
    paths.push(path)
  }

  World { paths, tree: Tree.new("/", links) }
}

fn World.items(self, picks: [Pick]) -> List<Text> { picks.map(pick => @paths[pick % @paths.size]) }

fn World.tally(self, items: [Text]) -> Tally { Tally.new(@tree, items.map(item => (item, 1))) }

fn is_in(path: Str, category: Str) -> Bool { path.starts_with(category) }

fn count_in(items: [Text], category: Str) -> Int { items.count(item => is_in(item, category)) }

fn room_in(items: [Text], category: Str) -> Int {
  items.count(item => is_in(item, category) or is_in(category, item))
}

fn World.expect_items(self, tally: Tally, items: [Text]) {
  expect tally.total() == items.size
  for path in @paths {
    expect tally.count(path) == items.count(item => item == path)
    expect tally.at_least(path) == count_in(items, path)
    expect tally.at_most(path) == room_in(items, path)
  }
}

test "a sum has the items of both tallies" (shape: Picks, first: Picks, second: Picks) {
  world = World(shape)
  (a, b) = (world.items(first), world.items(second))
  world.expect_items(world.tally(a).add(world.tally(b)), a + b)
}

fn nearest(item: Str, kept: [Text]) -> Text {
  kept.filter(category => is_in(item, category)).max_by(category => category.size) else "/"
}

test "coarsening relabels each item" (shape: Picks, picks: Picks, kept_picks: Picks) {
  world = World(shape)
  (items, kept) = (world.items(picks), world.items(kept_picks))
  world.expect_items(world.tally(items).coarsen(kept), items.map(item => nearest(item, kept)))
}

test "coarsening to a depth cuts each item's path short" (shape: Picks, picks: Picks) {
  world = World(shape)
  items = world.items(picks)
  for depth in 0..=shape.size {
    kept = world.paths.filter(path => path.count("/") - 1 <= depth)
    coarse = world.tally(items).coarsen_to_depth(depth)
    world.expect_items(coarse, items.map(item => nearest(item, kept)))
  }
}

// Tries every way to pair each detailed item with a broad one that contains it.
fn can_pair_off(detailed: [Text], broad: [Text]) -> Bool {
  [item, ..] = detailed else return broad.is_empty()
  any at, category in broad {
    is_in(item, category) and can_pair_off(detailed[1..], broad[..at] + broad[at + 1..])
  }
}

// Every way to describe this many items, where their order doesn't matter.
fn descriptions(paths: [Text], size: Int) -> List<List<Text>> {
  if size == 0 { return [[]] }
  var found = List<List<Text>>()
  for at, path in paths {
    for rest in descriptions(paths[at..], size - 1) { found.push(rest + [path]) }
  }

  found
}

test "a tally refines another exactly when their items pair off" (shape: Picks, picks: Picks) {
  world = World(shape)
  broad = world.items(picks)
  for size in max(broad.size - 1, 0)..=broad.size + 1 {
    for detailed in descriptions(world.paths, size) {
      expect world.tally(detailed).refines(world.tally(broad)) == can_pair_off(detailed, broad)
    }
  }
}
