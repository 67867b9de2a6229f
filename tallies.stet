// Counts over a tree of categories, where some items are known only by a broad category.
// This file makes and reads a tally, and its parts have the rest.

pub module

part allowance, failures, laws, printing, proofs/reconcile_steps
part operations/adding
part operations/coarsening
part operations/reconciling
part operations/refining
part operations/taking_out

// No count, however large, may crash the program that imports this, and no links may hang it.
must not panic
must terminate

import ./meaning {
  Description, allows_at_most, could_keep, count_above, count_after, covers, depth_of, has_at_least,
  is_detail_of, is_inside, is_tree, may_miss, need_at_least, recorded_as, room_in, satisfies,
  stay_behind, total_after, total_in,
}
import ./proofs/leaving {
  broader_items_could_leave, enough_stay, has_given, recorded_items_could_leave, taking_from,
}
import ./proofs/needs {
  children_need, covering_meets_need, merge_covers_both, merge_has_what_is_needed, need_can_be_met,
  need_in, need_is_a_minimum, need_is_in_range, own_need,
}
import ./proofs/pairing { totals_decide }
import ./proofs/room {
  above_grows, room_can_be_filled, room_decides_the_most, room_is_a_limit, room_is_in_range,
  same_above, total_is_the_fewest, totals_and_ceilings_decide,
}
import ./proofs/totals {
  children_fit, children_total, count_is_in_total, moving_up, root_total_is_sum, total_is_in_range,
  total_splits, totals_add_up, totals_fix_counts,
}
import ./quoting { printed_name, quoted }
import ./tree as trees

pub type Tree = trees.Tree
pub type TreeError = trees.TreeError
pub type UnknownCategory = trees.UnknownCategory

pub type Count = Int where it >= 0

// Stet refuses an importer with `must not panic` if a `proved require` here calls ordinary code,
// even `Int.max_value()` or `tree.size()`. So those use this, and a size goes in a plain `require`.
const largest_int = Int.max_value()

// Both lists are indexed by a category's number. `counts` has the items that are known by exactly
// that category, and `totals` also has those in its subcategories, at any depth.
pub type Tally {
  pub readonly tree: Tree,
  pub readonly allowance: Allowance,
  counts: List<Count>,
  totals: List<Count>,
}
  claim @counts.size == @tree.size() and @totals.size == @tree.size()
  claim every category, total in @totals { total == total_in(@tree.parents(), @counts, category) }
  claim @totals[0] == @counts.sum()
  claim if @allowance is :up_to(missed) { 0 <= missed <= Int.max_value() - @totals[0] }

Tally is Equal

// Makes a tally from (category, count) entries. Each item belongs in just one entry, for the most
// specific category that it's known by. Entries for the same category add up. The allowance is 0.
pub fn Tally.new(tree: Tree, entries: [(Text, Int)]) -> Tally
    fails UnknownCategory | NegativeCount | TooManyItems {
  claim succeeds
    == (entries.all(entry => tree.has(entry.0) and entry.1 >= 0)
      and entries.sum(entry => entry.1) <= Int.max_value())
  claim if succeeds {
    identical(result.tree, tree)
      and result.total() == entries.sum(entry => entry.1)
      and result.allowance == :up_to(0)
  }

  claim if succeeds {
    every name in tree.categories() { result.count(name) == recorded_as(entries, name) }
  }

  // A refusal is for a fault that the entries really have.
  claim if fails UnknownCategory(unknown) {
    not tree.has(unknown.name) and entries.any(entry => entry.0 == unknown.name)
  }

  claim if fails NegativeCount(negative) {
    negative.count < 0 and entries.has((negative.category, negative.count))
  }

  claim if fails TooManyItems(_) { entries.sum(entry => max(entry.1, 0)) > Int.max_value() }

  var counts = List<Count>.filled(tree.size(), 0), total = 0
  for (category, count) in entries {
    invariant counts.size == tree.size() and counts.sum() == total

    number = tree.number(category)
    if count < 0 { fail NegativeCount { category, count } }
    total = total.checked_add(count) else fail TooManyItems {}
    counts[number] += count
  }

  Tally.of_counts(tree, counts, :up_to(0))
}

fn Tally.of_counts(tree: Tree, take counts: List<Count>, allowance: Allowance) -> Tally {
  require counts.size == tree.size()
  proved require counts.sum() <= largest_int
  proved require if allowance is :up_to(missed) { 0 <= missed <= largest_int - counts.sum() }
  claim identical(result.tree, tree) and result.counts == old counts
  claim result.allowance == allowance

  parents = tree.parents()
  var totals = copy counts
  for category in reverse 1..parents.size {
    invariant totals.size == counts.size
    invariant every each, total in totals {
      total == counts[each] + children_total(parents, counts, each, category)
    }

    proof total_splits(parents, counts, category, category + 1)
    proof children_fit(parents, counts, category)
    totals[parents[category]] += totals[category]
  }

  prove every each in 0..totals.size { totals[each] == total_in(parents, counts, each) } by {
    total_splits(parents, counts, each, 1)
  }

  proof root_total_is_sum(parents, counts)
  Tally { tree, allowance, counts, totals }
}

// The number of items that were recorded, which leaves out the allowance.
pub fn Tally.total(self) -> Count {
  claim result == @counts.sum()

  @totals[0]
}

// The number of items that are known by this category and nothing more specific.
pub fn Tally.count(self, category: Str) -> Count fails UnknownCategory {
  claim succeeds == @tree.has(category)
  claim if fails UnknownCategory(unknown) { unknown.name == category }
  claim every at, name in @tree.categories() {
    if name == category { succeeds and result == @counts[at] }
  }

  @counts[@tree.number(category)]
}

// The number of items that are certainly in this category, including those in its subcategories.
pub fn Tally.at_least(self, category: Str) -> Count fails UnknownCategory {
  claim succeeds == @tree.has(category)
  claim if fails UnknownCategory(unknown) { unknown.name == category }
  claim if succeeds {
    has_at_least(@tree.parents(), @counts, @allowance, @tree.number(category), result)
      and not has_at_least(@tree.parents(), @counts, @allowance, @tree.number(category), result + 1)
  }

  at = @tree.number(category)
  proof total_is_the_fewest(@tree.parents(), @counts, @allowance, at)
  @totals[at]
}

// The number of items that could be in this category. That also has those that are known only by a
// broader one, and those that may have been missed.
pub fn Tally.at_most(self, category: Str) -> Count fails UnknownCategory | NoLimit {
  claim (fails UnknownCategory) == not @tree.has(category)
  claim succeeds == (@tree.has(category) and @has_limit())
  claim if fails UnknownCategory(unknown) { unknown.name == category }
  claim if succeeds {
    @has_at_most(@tree.number(category), result)
      and not @has_at_most(@tree.number(category), result - 1)
  }

  at = @tree.number(category)
  proof room_decides_the_most(@tree.parents(), @counts, @allowance, at)
  @allowance.on_top_of(@room(at)) else fail NoLimit {}
}

// The recorded items that could be in the category with this number.
fn Tally.room(self, category: Size) -> Count {
  proved require category < @totals.size
  claim result == room_in(@tree.parents(), @counts, category) and result <= @total()

  var at = category, room = @totals[category]
  proof room_is_in_range(@tree.parents(), @counts, category)

  // This takes one step for each level. It's a `for` so that an importer can see that it ends.
  for steps_left in reverse 0..@tree.size() {
    invariant at < @tree.size() and at <= steps_left
    invariant room + count_above(@tree.parents(), @counts, at)
      == room_in(@tree.parents(), @counts, category)

    if at == 0 { break }
    at = @tree.parents()[at]
    proof room_is_in_range(@tree.parents(), @counts, at)
    room += @counts[at]
  }

  room
}

// Lists the counts that aren't 0, in the tree's order and in the form that `Tally.new` takes.
pub fn Tally.entries(self) -> List<(Text, Int)> {
  claim every entry in result {
    entry.1 > 0 and @tree.has(entry.0) and @count(entry.0) == entry.1
  }

  claim every at in 1..result.size { @tree.number(result[at - 1].0) < @tree.number(result[at].0) }

  // No item is left out, or listed under another name.
  claim result.sum(entry => entry.1) == @total()
  claim every name in @tree.categories() { recorded_as(result, name) == @count(name) }

  var entries = List<(Text, Int)>()
  for number, count in @counts {
    invariant every entry in entries {
      entry.1 > 0 and @count(entry.0) == entry.1 and @tree.number(entry.0) < number
    }

    invariant every at in 1..entries.size {
      @tree.number(entries[at - 1].0) < @tree.number(entries[at].0)
    }

    invariant entries.sum(entry => entry.1) == @counts[..number].sum()
    invariant every at, name in @tree.categories() {
      recorded_as(entries, name) == if at < number { @counts[at] } else { 0 }
    }

    if count > 0 { entries.push((@tree.categories()[number], count)) }
  }

  entries
}

// Whether these real items satisfy the tally.
spec fn Tally.allows(self, real: [Int]) -> Bool {
  satisfies(@tree.parents(), real, @counts, @allowance)
}

// Whether no items that satisfy the tally have more than `limit` in the category with this number.
spec fn Tally.has_at_most(self, category: Int, limit: Int) -> Bool {
  allows_at_most(@tree.parents(), @counts, @allowance, category, limit)
}

// Whether all items that satisfy this tally also satisfy `broad`.
spec fn Tally.is_version_of(self, broad: Tally) -> Bool {
  @tree == broad.tree
    and is_detail_of(@tree.parents(), @counts, @allowance, broad.counts, broad.allowance)
}
