// Compares the package with a slow model, which handles one item at a time. The model names each
// category by its path, such as "/b/a/", and describes some items by a list with one path for each.
// It comes first, then the checks of the package against it, and then the tests.
import tallies { Allowance, Conflict, NoLimit, Tally, TooFewItems, Tree }

// What one counter reports: the items that they recorded, and how many more they may have missed.
data Report { items: List<Text>, allowance: Allowance }

fn exact(items: [Text]) -> Report { Report { items, allowance: :up_to(0) } }

fn is_in(path: Str, category: Str) -> Bool { path.starts_with(category) }

fn count_in(items: [Text], category: Str) -> Int { items.count(item => is_in(item, category)) }

// Tries every way to pair each recorded item with a different real one, and counts what's left.
fn satisfies(real: [Text], recorded: [Text], allowance: Allowance) -> Bool {
  [category, ..] = recorded else return allowance is not :up_to(missed) or real.size <= missed
  any at, item in real {
    is_in(item, category) and satisfies(real[..at] + real[at + 1..], recorded[1..], allowance)
  }
}

fn Report.allows(self, real: [Text]) -> Bool { satisfies(real, @items, @allowance) }

// The most items that the category could have, or none if the report has no limit.
fn Report.room(self, category: Str) -> Int? {
  :up_to(missed) = @allowance else return none
  @items.count(item => is_in(item, category) or is_in(category, item)) + missed
}

// Moves each item to the nearest of these categories that contains it, or else to the root.
fn Report.coarsened(self, kept: [Text]) -> Report {
  Report { ..self, items: @items.map(item => nearest(item, kept)) }
}

fn nearest(item: Str, kept: [Text]) -> Text {
  kept.filter(category => is_in(item, category)).max_by(category => category.size) else "/"
}

// The fewest items that a category can have, if it has all that each description puts in it.
fn fewest_needed(a: [Text], b: [Text], category: Str) -> Int {
  inside = a.filter(item => is_in(item, category))
  others = b.filter(item => is_in(item, category))
  inside.size + others.size - most_shared(inside, others)
}

// Tries every way to take an item from each list for the same item.
fn most_shared(a: [Text], b: [Text]) -> Int {
  [item, ..] = a else return 0
  var most = most_shared(a[1..], b)
  for at, other in b {
    if is_in(item, other) or is_in(other, item) {
      most = max(most, 1 + most_shared(a[1..], b[..at] + b[at + 1..]))
    }
  }

  most
}

fn conflict_at(a: Report, b: Report, category: Str) -> Conflict? {
  room = try [a, b].filter_map(report => report.room(category)).min()
  needed = fewest_needed(a.items, b.items, category)
  if needed > room { Conflict { category, needed, room } } else { none }
}

// Every way that the items could be once this many of those in the category have left.
fn after_leaving(real: [Text], category: Str, leaving: Int) -> List<List<Text>> {
  [item, ..] = real else return if leaving == 0 { [[]] } else { [] }
  var found = after_leaving(real[1..], category, leaving).map(rest => rest + [item])
  if leaving > 0 and is_in(item, category) {
    found.append(after_leaving(real[1..], category, leaving - 1))
  }

  found
}

// The recorded items that aren't in the category, once the broader ones have made up what it lacks.
fn kept_outside(items: [Text], category: Str, leaving: Int) -> List<Text> {
  lacking = max(leaving - count_in(items, category), 0)
  outside = items.filter(item => not is_in(item, category))
  broader = outside.filter(item => is_in(category, item)).sorted_by(item => item.size)
  others = outside.filter(item => not is_in(category, item))
  (others + broader[..max(broader.size - lacking, 0)]).sorted()
}

// A test's generated inputs are picks, each of which chooses a category or an allowance.
type Pick = Int where 0 <= it < 60
type Picks = List<Pick> where it.size <= 5
type FewPicks = List<Pick> where it.size <= 3
data ReportPicks { items: FewPicks, allowance: Pick }

const allowances: List<Allowance> = [:up_to(0), :up_to(1), :up_to(2), :no_limit]

// One tree, as the model has it and as the package does.
data World { paths: List<Text>, tree: Tree }

// These aren't in byte order, and would sort differently if case were ignored.
const labels: List<Text> = ["b", "C", "a", "é", "B"]

// Each pick adds a category under one of the earlier ones.
fn World.new(shape: [Pick]) -> World {
  var paths: List<Text> = ["/"], links = List<(Text, Text)>()
  for pick in shape {
    parent = paths[pick % paths.size]
    path = "{parent}{labels[paths.size - 1]}/"
    links.push((path, parent))
    paths.push(path)
  }

  World { paths, tree: Tree.new("/", links) }
}

// A test that calls this runs once for each shape that a tree of four categories can have.
fn each_world_of_four() -> World { World([0, each(0..2), each(0..3)]) }

fn World.items(self, picks: [Pick]) -> List<Text> { picks.map(pick => @paths[pick % @paths.size]) }

fn World.report(self, picks: ReportPicks) -> Report {
  Report { items: @items(picks.items), allowance: allowances[picks.allowance % allowances.size] }
}

// Every way to describe this many items, where their order doesn't matter.
fn descriptions(paths: [Text], size: Int) -> List<List<Text>> {
  if size == 0 { return [[]] }
  var found = List<List<Text>>()
  for at, path in paths {
    for rest in descriptions(paths[at..], size - 1) { found.push(rest + [path]) }
  }

  found
}

// Every way that up to this many items could really be, with the shortest lists first.
fn World.truths(self, most: Int) -> List<List<Text>> {
  var all = List<List<Text>>()
  for size in 0..=most { all.append(descriptions(@paths, size)) }
  all
}

// Every report of up to two items.
fn World.small_reports(self) -> List<Report> {
  @truths(2).flat_map(items => allowances.map(allowance => Report { items, allowance }))
}

fn World.tally(self, report: Report) -> Tally {
  Tally.new(@tree, report.items.map(item => (item, 1))).with_allowance(report.allowance)
}

fn report_of(tally: Tally) -> Report {
  items = tally.entries().flat_map(((category, count)) => List<Text>.filled(count, category))
  Report { items, allowance: tally.allowance }
}

// Expects every way of reading the tally to agree with the report.
fn World.check_readings(self, tally: Tally, report: Report) {
  expect tally.total() == report.items.size

  // Sorting paths puts them in the outline's order.
  expect report_of(tally) == Report { ..report, items: report.items.sorted() }
  for path in @paths {
    expect tally.count(path) == report.items.count(item => item == path)
    expect tally.at_least(path) == count_in(report.items, path)
    if report.room(path) is some(most) { expect tally.at_most(path) == most }
  }
}

// `truths` has to go past any ceiling. If there's none, it has to go as far as both reports' items
// together.
fn World.check_merge(self, a: Report, b: Report, truths: [List<Text>]) {
  possible = truths.filter(real => a.allows(real) and b.allows(real))
  merged = @tally(a).reconcile(@tally(b)) catch Conflict(conflict) {
    expect possible.is_empty()
    expect @paths.sorted().filter_map(path => conflict_at(a, b, path)).last() == conflict
    expect @tally(b).reconcile(@tally(a)) fails Conflict(swapped) and swapped == conflict
    return
  }

  report = report_of(merged)
  @check_readings(merged, report)
  expect a.allows(report.items) and b.allows(report.items)
  expect truths.filter(real => report.allows(real)) == possible
  expect merged.total() == possible[0].size
  expect report.room("/") == [a, b].filter_map(each => each.room("/")).min()
  expect @tally(b).reconcile(@tally(a)) == merged
}

// Returns none if they conflict.
fn World.merge_three(self, a: Report, b: Report, c: Report) -> Tally? {
  (@tally(a).reconcile(@tally(b)).reconcile(@tally(c))) catch Conflict(_) { return none }
}

fn World.check_any_order(self, reports: [Report]) {
  merged = @merge_three(reports[0], reports[1], reports[2])
  for (first, second, third) in [(0, 2, 1), (1, 0, 2), (1, 2, 0), (2, 0, 1), (2, 1, 0)] {
    expect @merge_three(reports[first], reports[second], reports[third]) == merged
  }
}

// `possible` has the items that satisfy the report, up to its ceiling, or else up to `leaving` more
// than it recorded.
fn World.check_leaving(self, report: Report, possible: [List<Text>], category: Str, leaving: Int) {
  stayed = possible.flat_map(real => after_leaving(real, category, leaving))
  rest = @tally(report).without(category, leaving) catch TooFewItems(refusal) {
    expect stayed.is_empty()
    expect refusal.category == category and refusal.asked == leaving
    expect refusal.most == possible.map(real => count_in(real, category)).max()
    return
  }

  after = report_of(rest)
  expect stayed.all(real => after.allows(real))
  for path in @paths {
    expect rest.at_least(path) == stayed.map(real => count_in(real, path)).min()
  }

  expect after.room("/") == report.room("/").map(ceiling => ceiling - leaving)
  expect after.items.filter(item => not is_in(item, category))
    == kept_outside(report.items, category, leaving)
}

test "the fewest and the most are those of items that satisfy the tally" (
  shape: FewPicks,
  picks: ReportPicks,
) {
  world = World(shape)
  report = world.report(picks)
  tally = world.tally(report)
  possible = world.truths(report.items.size + 3).filter(real => report.allows(real))
  for path in world.paths {
    sizes = possible.map(real => count_in(real, path))
    expect tally.at_least(path) == sizes.min()
    if report.allowance is :no_limit {
      expect tally.at_most(path) fails NoLimit {}
    } else {
      expect tally.at_most(path) == sizes.max()
    }
  }
}

test "a sum has the items of both tallies" (shape: Picks, first: Picks, second: Picks) {
  world = World(shape)
  (a, b) = (world.items(first), world.items(second))
  world.check_readings(world.tally(exact(a)).add(world.tally(exact(b))), exact(a + b))
}

test "coarsening relabels each item" (shape: Picks, picks: Picks, kept_picks: Picks) {
  world = World(shape)
  (report, kept) = (exact(world.items(picks)), world.items(kept_picks))
  world.check_readings(world.tally(report).coarsen(kept), report.coarsened(kept))
}

test "coarsening to a depth cuts each item's path short" (shape: Picks, picks: Picks) {
  world = World(shape)
  report = exact(world.items(picks))
  for depth in 0..=shape.size {
    kept = world.paths.filter(path => path.count("/") - 1 <= depth)
    world.check_readings(world.tally(report).coarsen_to_depth(depth), report.coarsened(kept))
  }
}

test "the real items still satisfy a tally that's pooled or coarsened" (
  shape: FewPicks,
  picks: [ReportPicks; 2],
  kept: FewPicks,
  missed: FewPicks,
) {
  world = World(shape)
  (a, b) = (world.report(picks[0]), world.report(picks[1]))
  pooled = report_of(world.tally(a).add(world.tally(b)))
  coarse = report_of(world.tally(a).coarsen(world.items(kept)))
  shallow = report_of(world.tally(a).coarsen_to_depth(kept.size))
  expect pooled.items == (a.items + b.items).sorted()
  expect coarse.items == a.coarsened(world.items(kept)).items.sorted()

  others = b.items + world.items(missed)
  for real in world.truths(a.items.size + 2).filter(each => a.allows(each)) {
    expect coarse.allows(real) and shallow.allows(real)
    if b.allows(others) { expect pooled.allows(real + others) }
  }
}

test "a tally refines another exactly when all items that satisfy it satisfy the other" {
  world = each_world_of_four()

  // That's one item more than any of these reports' ceilings.
  truths = world.truths(5)
  for a in world.small_reports() {
    possible = truths.filter(real => a.allows(real))
    for b in world.small_reports() {
      expect world.tally(a).refines(world.tally(b)) == possible.all(real => b.allows(real))
    }
  }
}

test "an exact tally refines another exactly when their items pair off" (
  shape: Picks,
  picks: Picks,
) {
  world = World(shape)
  broad = exact(world.items(picks))
  for size in max(picks.size - 1, 0)..=picks.size + 1 {
    for items in descriptions(world.paths, size) {
      expect world.tally(exact(items)).refines(world.tally(broad)) == broad.allows(items)
    }
  }
}

test "reconciling is right for up to two items and each allowance, on every tree of four" {
  world = each_world_of_four()
  (reports, truths) = (world.small_reports(), world.truths(5))
  for a in reports {
    for b in reports { world.check_merge(a, b, truths) }
  }
}

test "reconciling is right for up to three items and no allowance, on every tree of four" {
  world = each_world_of_four()
  (reports, truths) = (world.truths(3).map(items => exact(items)), world.truths(4))
  for a in reports {
    for b in reports { world.check_merge(a, b, truths) }
  }
}

test "reconciling is right for larger reports with allowances" (
  shape: FewPicks,
  picks: [ReportPicks; 2],
) {
  world = World(shape)
  world.check_merge(world.report(picks[0]), world.report(picks[1]), world.truths(6))
}

test "reconciling is right for larger exact reports" (shape: Picks, first: Picks, second: Picks) {
  world = World(shape)
  var a = world.items(first), b = world.items(second)
  truths = world.truths(max(a.size, b.size) + 1)
  world.check_merge(exact(a), exact(b), truths)

  // Equal totals are far likelier to merge.
  a.grow_to(b.size, "/")
  b.grow_to(a.size, "/")
  world.check_merge(exact(a), exact(b), truths)
}

test "three reports with allowances merge alike in any order" (
  shape: Picks,
  picks: [ReportPicks; 3],
) {
  world = World(shape)
  world.check_any_order(picks.map(each => world.report(each)))
}

test "three exact reports of eight items merge alike in any order" (
  shape: Picks,
  picks: [Picks; 3],
) {
  world = World(shape)
  var all = picks.map(each => world.items(each))
  for edit items in all { items.grow_to(8, "/") }
  world.check_any_order(all.map(items => exact(items)))
}

test "taking items out keeps just what's certain of those that stayed, on every tree of four" {
  world = each_world_of_four()
  truths = world.truths(5)
  for report in world.small_reports() {
    possible = truths.filter(real => report.allows(real))
    for category in world.paths {
      for leaving in 0..=3 { world.check_leaving(report, possible, category, leaving) }
    }
  }
}

test "taking items out is right for larger reports" (
  shape: Picks,
  picks: Picks,
  allowance: Pick,
  category: Pick,
) {
  world = World(shape)
  report = Report { items: world.items(picks), allowance: allowances[allowance % allowances.size] }
  possible = world.truths(picks.size + 2).filter(real => report.allows(real))
  for leaving in 0..=(if report.allowance is :no_limit { 2 } else { picks.size + 3 }) {
    world.check_leaving(report, possible, world.paths[category % world.paths.size], leaving)
  }
}
