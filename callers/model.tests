// Compares the package with a slow model, which handles one item at a time. The model names each
// category by its path, such as "/b/a/", and describes some items by a list with one path for each.
import tallies { Allowance, Conflict, NoLimit, Tally, TooFewItems, Tree }

type Pick = Int where 0 <= it < 60
type Picks = List<Pick> where it.size <= 5

data World { paths: List<Text>, tree: Tree }

// These aren't in byte order, and would sort differently if case were ignored.
const labels: List<Text> = ["b", "C", "a", "é", "B"]

// Each pick adds a category under one of the earlier ones.
fn World.new(shape: [Pick]) -> World {
  var paths: List<Text> = ["/"], links = List<(Text, Text)>()
  for pick in shape {
    parent = paths[pick % paths.size]
    path = "{parent}{labels[paths.size - 1]}/"
    links.push((path, parent))
    paths.push(path)
  }

  World { paths, tree: Tree.new("/", links) }
}

fn World.items(self, picks: [Pick]) -> List<Text> { picks.map(pick => @paths[pick % @paths.size]) }

fn World.tally(self, items: [Text]) -> Tally { Tally.new(@tree, items.map(item => (item, 1))) }

fn is_in(path: Str, category: Str) -> Bool { path.starts_with(category) }

fn count_in(items: [Text], category: Str) -> Int { items.count(item => is_in(item, category)) }

fn room_in(items: [Text], category: Str) -> Int {
  items.count(item => is_in(item, category) or is_in(category, item))
}

fn World.expect_items(self, tally: Tally, items: [Text]) {
  expect tally.total() == items.size
  expect items_of(tally) == items.sorted()  // Sorting paths puts them in the outline's order.
  for path in @paths {
    expect tally.count(path) == items.count(item => item == path)
    expect tally.at_least(path) == count_in(items, path)
    expect tally.at_most(path) == room_in(items, path)
  }
}

test "a sum has the items of both tallies" (shape: Picks, first: Picks, second: Picks) {
  world = World(shape)
  (a, b) = (world.items(first), world.items(second))
  world.expect_items(world.tally(a).add(world.tally(b)), a + b)
}

fn nearest(item: Str, kept: [Text]) -> Text {
  kept.filter(category => is_in(item, category)).max_by(category => category.size) else "/"
}

test "coarsening relabels each item" (shape: Picks, picks: Picks, kept_picks: Picks) {
  world = World(shape)
  (items, kept) = (world.items(picks), world.items(kept_picks))
  world.expect_items(world.tally(items).coarsen(kept), items.map(item => nearest(item, kept)))
}

test "coarsening to a depth cuts each item's path short" (shape: Picks, picks: Picks) {
  world = World(shape)
  items = world.items(picks)
  for depth in 0..=shape.size {
    kept = world.paths.filter(path => path.count("/") - 1 <= depth)
    coarse = world.tally(items).coarsen_to_depth(depth)
    world.expect_items(coarse, items.map(item => nearest(item, kept)))
  }
}

// Tries every way to pair each detailed item with a broad one that contains it.
fn can_pair_off(detailed: [Text], broad: [Text]) -> Bool {
  [item, ..] = detailed else return broad.is_empty()
  any at, category in broad {
    is_in(item, category) and can_pair_off(detailed[1..], broad[..at] + broad[at + 1..])
  }
}

// Every way to describe this many items, where their order doesn't matter.
fn descriptions(paths: [Text], size: Int) -> List<List<Text>> {
  if size == 0 { return [[]] }
  var found = List<List<Text>>()
  for at, path in paths {
    for rest in descriptions(paths[at..], size - 1) { found.push(rest + [path]) }
  }

  found
}

test "a tally refines another exactly when their items pair off" (shape: Picks, picks: Picks) {
  world = World(shape)
  broad = world.items(picks)
  for size in max(broad.size - 1, 0)..=broad.size + 1 {
    for detailed in descriptions(world.paths, size) {
      expect world.tally(detailed).refines(world.tally(broad)) == can_pair_off(detailed, broad)
    }
  }
}

fn items_of(tally: Tally) -> List<Text> {
  tally.entries().flat_map(((category, count)) => List<Text>.filled(count, category))
}

// The fewest items that a category can have, if it has all that each description puts in it.
fn fewest_needed(a: [Text], b: [Text], category: Str) -> Int {
  inside = a.filter(item => is_in(item, category))
  others = b.filter(item => is_in(item, category))
  inside.size + others.size - most_shared(inside, others)
}

// Tries every way to take an item from each list for the same item.
fn most_shared(a: [Text], b: [Text]) -> Int {
  [item, ..] = a else return 0
  var most = most_shared(a[1..], b)
  for at, other in b {
    if is_in(item, other) or is_in(other, item) {
      most = max(most, 1 + most_shared(a[1..], b[..at] + b[at + 1..]))
    }
  }

  most
}

fn World.check_reconcile(self, a: [Text], b: [Text]) {
  possible =
    descriptions(@paths, a.size).filter(items => can_pair_off(items, a) and can_pair_off(items, b))

  merged = @tally(a).reconcile(@tally(b)) catch Conflict(conflict) {
    expect possible.is_empty()
    expect conflict.needed == fewest_needed(a, b, conflict.category)
    expect conflict.room == min(room_in(a, conflict.category), room_in(b, conflict.category))
    unfit =
      @paths.filter(path => fewest_needed(a, b, path) > min(room_in(a, path), room_in(b, path)))
    expect unfit.max() == conflict.category
    expect @tally(b).reconcile(@tally(a)) fails Conflict(swapped) and swapped == conflict
    return
  }

  items = items_of(merged)
  @expect_items(merged, items)
  expect can_pair_off(items, a) and can_pair_off(items, b)
  expect possible.all(truth => can_pair_off(truth, items))
  expect @tally(b).reconcile(@tally(a)) == merged
}

test "reconciling is right for every tree of four categories, and up to three items" {
  world = World([0, each(0..2), each(0..3)])
  var all = List<List<Text>>()
  for size in 0..=3 { all.append(descriptions(world.paths, size)) }
  for a in all {
    for b in all { world.check_reconcile(a, b) }
  }
}

test "reconciling is right for larger tallies" (shape: Picks, first: Picks, second: Picks) {
  world = World(shape)
  var a = world.items(first), b = world.items(second)
  world.check_reconcile(a, b)

  // Equal totals are far likelier to merge.
  a.grow_to(b.size, "/")
  b.grow_to(a.size, "/")
  world.check_reconcile(a, b)
}

fn World.merge_all(self, all: [List<Text>]) -> Tally? {
  var merged = @tally(all[0])
  for items in all[1..] {
    merged = (merged.reconcile(@tally(items)) catch Conflict(_) { return none })
  }

  merged
}

test "three descriptions merge alike in any order" (shape: Picks, picks: [Picks; 3]) {
  world = World(shape)
  var all = picks.map(each => world.items(each))
  for edit items in all { items.grow_to(8, "/") }
  merged = world.merge_all(all)
  expect world.merge_all([all[1], all[2], all[0]]) == merged
  expect world.merge_all([all[2], all[0], all[1]]) == merged
}

// What one counter reports: the items that they recorded, and how many more they may have missed.
data Report { items: List<Text>, allowance: Allowance }

const allowances: List<Allowance> = [:up_to(0), :up_to(1), :up_to(2), :no_limit]

type FewPicks = List<Pick> where it.size <= 3
data ReportPicks { items: FewPicks, allowance: Pick }

fn World.report(self, picks: ReportPicks) -> Report {
  Report { items: @items(picks.items), allowance: allowances[picks.allowance % allowances.size] }
}

fn World.tally_of(self, report: Report) -> Tally {
  @tally(report.items).with_allowance(report.allowance)
}

// Tries every way to pair each recorded item with a different real one, and counts what's left.
fn satisfies(real: [Text], recorded: [Text], allowance: Allowance) -> Bool {
  [category, ..] = recorded else return allowance is not :up_to(missed) or real.size <= missed
  any at, item in real {
    is_in(item, category) and satisfies(real[..at] + real[at + 1..], recorded[1..], allowance)
  }
}

// Every way that up to this many items could really be, with the shortest lists first.
fn World.truths(self, most: Int) -> List<List<Text>> {
  var all = List<List<Text>>()
  for size in 0..=most { all.append(descriptions(@paths, size)) }
  all
}

fn Report.allows(self, real: [Text]) -> Bool { satisfies(real, @items, @allowance) }

fn report_of(tally: Tally) -> Report {
  Report { items: items_of(tally), allowance: tally.allowance }
}

// Every report of up to two items.
fn World.small_reports(self) -> List<Report> {
  @truths(2).flat_map(items => allowances.map(allowance => Report { items, allowance }))
}

test "the fewest and the most are those of items that satisfy the tally" (
  shape: FewPicks,
  picks: ReportPicks,
) {
  world = World(shape)
  report = world.report(picks)
  tally = world.tally_of(report)
  possible = world.truths(report.items.size + 3).filter(real => report.allows(real))
  for path in world.paths {
    sizes = possible.map(real => count_in(real, path))
    expect tally.at_least(path) == sizes.min()
    if report.allowance is :no_limit {
      expect tally.at_most(path) fails NoLimit {}
    } else {
      expect tally.at_most(path) == sizes.max()
    }
  }
}

test "the real items still satisfy a tally that's pooled or coarsened" (
  shape: FewPicks,
  picks: [ReportPicks; 2],
  kept: FewPicks,
  missed: FewPicks,
) {
  world = World(shape)
  (a, b) = (world.report(picks[0]), world.report(picks[1]))
  pooled = report_of(world.tally_of(a).add(world.tally_of(b)))
  coarse = report_of(world.tally_of(a).coarsen(world.items(kept)))
  shallow = report_of(world.tally_of(a).coarsen_to_depth(kept.size))
  expect pooled.items == (a.items + b.items).sorted()
  expect coarse.items == a.items.map(item => nearest(item, world.items(kept))).sorted()

  others = b.items + world.items(missed)
  for real in world.truths(a.items.size + 2).filter(each => a.allows(each)) {
    expect coarse.allows(real) and shallow.allows(real)
    if b.allows(others) { expect pooled.allows(real + others) }
  }
}

test "a tally refines another exactly when all items that satisfy it satisfy the other" {
  world = World([0, each(0..2), each(0..3)])

  // That's one item more than any of these reports' ceilings.
  truths = world.truths(5)
  for a in world.small_reports() {
    possible = truths.filter(real => a.allows(real))
    for b in world.small_reports() {
      expect world.tally_of(a).refines(world.tally_of(b)) == possible.all(real => b.allows(real))
    }
  }
}

// Returns none if the report has no limit, and so always has room.
fn Report.room(self, category: Str) -> Int? {
  if @allowance is :up_to(missed) { room_in(@items, category) + missed } else { none }
}

fn conflict_at(a: Report, b: Report, category: Str) -> Conflict? {
  room = try [a, b].filter_map(report => report.room(category)).min()
  needed = fewest_needed(a.items, b.items, category)
  if needed > room { Conflict { category, needed, room } } else { none }
}

// `truths` has to go past both ceilings, and as far as both reports' items together.
fn World.check_merge(self, a: Report, b: Report, truths: [List<Text>]) {
  possible = truths.filter(real => a.allows(real) and b.allows(real))
  merged = @tally_of(a).reconcile(@tally_of(b)) catch Conflict(conflict) {
    expect possible.is_empty()
    expect @paths.sorted().filter_map(path => conflict_at(a, b, path)).last() == conflict
    return
  }

  report = report_of(merged)
  expect truths.filter(real => report.allows(real)) == possible
  expect merged.total() == possible[0].size
  expect report.room("/") == [a, b].filter_map(each => each.room("/")).min()
}

test "items satisfy a merge exactly when they satisfy both, on every tree of four categories" {
  world = World([0, each(0..2), each(0..3)])
  (reports, truths) = (world.small_reports(), world.truths(5))
  for a in reports {
    for b in reports { world.check_merge(a, b, truths) }
  }
}

test "that also holds for larger reports" (shape: FewPicks, picks: [ReportPicks; 2]) {
  world = World(shape)
  world.check_merge(world.report(picks[0]), world.report(picks[1]), world.truths(6))
}

fn merge_three(a: Tally, b: Tally, c: Tally) -> Tally? {
  (a.reconcile(b).reconcile(c)) catch Conflict(_) { return none }
}

test "three reports merge alike in any order" (shape: Picks, picks: [ReportPicks; 3]) {
  world = World(shape)
  all = picks.map(each => world.tally_of(world.report(each)))
  merged = merge_three(all[0], all[1], all[2])
  expect merge_three(all[1], all[2], all[0]) == merged
  expect merge_three(all[0], all[2], all[1]) == merged
}

// Every way that the items could be once this many of those in the category have left.
fn after_leaving(real: [Text], category: Str, leaving: Int) -> List<List<Text>> {
  [item, ..] = real else return if leaving == 0 { [[]] } else { [] }
  var found = after_leaving(real[1..], category, leaving).map(rest => rest + [item])
  if leaving > 0 and is_in(item, category) {
    found.append(after_leaving(real[1..], category, leaving - 1))
  }

  found
}

// The recorded items that aren't in the category, once the broader ones have made up what it lacks.
fn kept_outside(items: [Text], category: Str, leaving: Int) -> List<Text> {
  lacking = max(leaving - count_in(items, category), 0)
  outside = items.filter(item => not is_in(item, category))
  broader = outside.filter(item => is_in(category, item)).sorted_by(item => item.size)
  others = outside.filter(item => not is_in(category, item))
  (others + broader[..max(broader.size - lacking, 0)]).sorted()
}

// `possible` has the items that satisfy the report, up to its ceiling, or else up to `leaving` more
// than it recorded.
fn World.check_leaving(self, report: Report, possible: [List<Text>], category: Str, leaving: Int) {
  stayed = possible.flat_map(real => after_leaving(real, category, leaving))
  rest = @tally_of(report).without(category, leaving) catch TooFewItems(refusal) {
    expect stayed.is_empty()
    expect refusal.category == category and refusal.asked == leaving
    expect refusal.most == possible.map(real => count_in(real, category)).max()
    return
  }

  after = report_of(rest)
  expect stayed.all(real => after.allows(real))
  for path in @paths {
    expect rest.at_least(path) == stayed.map(real => count_in(real, path)).min()
  }

  expect after.room("/") == report.room("/").map(ceiling => ceiling - leaving)
  expect after.items.filter(item => not is_in(item, category))
    == kept_outside(report.items, category, leaving)
}

test "taking items out keeps just what's certain of those that stayed, on every tree of four" {
  world = World([0, each(0..2), each(0..3)])
  truths = world.truths(5)
  for report in world.small_reports() {
    possible = truths.filter(real => report.allows(real))
    for category in world.paths {
      for leaving in 0..=3 { world.check_leaving(report, possible, category, leaving) }
    }
  }
}

test "taking items out is right for larger reports" (
  shape: Picks,
  picks: Picks,
  allowance: Pick,
  category: Pick,
) {
  world = World(shape)
  report = Report { items: world.items(picks), allowance: allowances[allowance % allowances.size] }
  possible = world.truths(picks.size + 2).filter(real => report.allows(real))
  for leaving in 0..=(if report.allowance is :no_limit { 2 } else { picks.size + 3 }) {
    world.check_leaving(report, possible, world.paths[category % world.paths.size], leaving)
  }
}
