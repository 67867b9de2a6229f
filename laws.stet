// Rules that compare several calls. Nothing calls these, and they're proved for all tallies.
part of tallies

// Every call returns or fails, whatever it's given. A function's own claims can't say this, since
// they take its `require` clauses and parameter types for granted.
pub proof fn calls_take_any_input(
  tree: Tree,
  a: Tally,
  b: Tally,
  name: Str,
  names: [Text],
  links: [(Text, Text)],
  entries: [(Text, Int)],
  allowance: Allowance,
  count: Int,
  depth: Int,
) {
  require Int.min_value() <= count <= Int.max_value(), Int.min_value() <= depth <= Int.max_value()
  claim Tree.new(name, links) returns _ or Tree.new(name, links) fails _
  claim tree.categories() returns _ and tree.has(name) returns _
  claim tree.parent(name) returns _ or tree.parent(name) fails _
  claim Tally.new(tree, entries) returns _ or Tally.new(tree, entries) fails _
  claim a.with_allowance(allowance) returns _ or a.with_allowance(allowance) fails _
  claim a.total() returns _ and a.entries() returns _
  claim a.count(name) returns _ or a.count(name) fails _
  claim a.at_least(name) returns _ or a.at_least(name) fails _
  claim a.at_most(name) returns _ or a.at_most(name) fails _
  claim a.add(b) returns _ or a.add(b) fails _
  claim a.without(name, count) returns _ or a.without(name, count) fails _
  claim a.coarsen(names) returns _ or a.coarsen(names) fails _
  claim a.coarsen_to_depth(depth) returns _ or a.coarsen_to_depth(depth) fails _
  claim a.refines(b) returns _ or a.refines(b) fails _
  claim a.reconcile(b) returns _ or a.reconcile(b) fails _
}

// A tally can be stored as its entries and its allowance, and made again from them.
pub proof fn entries_remake_the_tally(tally: Tally) {
  claim Tally.new(tally.tree, tally.entries()).with_allowance(tally.allowance) == tally
}

// The real items of two tallies, taken together, satisfy their sum.
pub proof fn real_items_satisfy_the_sum(
  a: Tally,
  b: Tally,
  first: [Int],
  second: [Int],
  both: [Int],
) {
  require a.allows(first), b.allows(second), a.tree == b.tree, both.size == first.size
  require every at, count in both { count == first[at] + second[at] }
  claim if a.add(b) returns pooled { pooled.allows(both) }

  if a.add(b) returns pooled {
    parents = a.tree.parents()
    totals_decide(parents, first, a.counts, a.allowance)
    totals_decide(parents, second, b.counts, b.allowance)
    totals_decide(parents, both, pooled.counts, pooled.allowance)
    prove every at in 0..parents.size {
      total_in(parents, both, at) >= total_in(parents, pooled.counts, at)
    } by {
      totals_add_up(parents, first, second, both, at)
      totals_add_up(parents, a.counts, b.counts, pooled.counts, at)
    }
  }
}

// Whichever of a category's real items leave, they can be taken out, and the rest satisfy the
// result.
pub proof fn items_that_stay_satisfy_the_rest(
  tally: Tally,
  name: Str,
  count: Int,
  real: [Int],
  stayed: [Int],
) {
  require tally.tree.has(name), tally.allows(real), count <= Int.max_value()
  require stay_behind(tally.tree.parents(), real, tally.tree.number(name), count, stayed)
  claim tally.without(name, count) returns rest and rest.allows(stayed)

  (parents, from) = (tally.tree.parents(), tally.tree.number(name))
  enough_stay(parents, tally.counts, real, from, count, stayed, from)

  if tally.without(name, count) returns rest {
    prove every at in 0..parents.size {
      total_in(parents, stayed, at) >= total_in(parents, rest.counts, at)
    } by {
      enough_stay(parents, tally.counts, real, from, count, stayed, at)
    }

    totals_decide(parents, stayed, rest.counts, rest.allowance)
  }
}

// In any category, what's recorded could be all that stayed. With the rule above, each category's
// least is the fewest that could have stayed.
pub proof fn the_rest_keeps_what_is_certain(tally: Tally, name: Str, count: Int, at: Int) {
  require 0 <= at < tally.tree.size(), Int.min_value() <= count <= Int.max_value()
  claim if tally.without(name, count) returns rest {
    could_keep(
      tally.tree.parents(),
      tally.counts,
      tally.allowance,
      tally.tree.number(name),
      count,
      at,
      rest.totals[at],
    )
  }

  if tally.without(name, count) returns rest {
    (parents, from) = (tally.tree.parents(), tally.tree.number(name))
    if count <= tally.totals[from] {
      recorded_items_could_leave(parents, tally.counts, tally.allowance, from, count, at)
    } else {
      broader_items_could_leave(
        parents, tally.counts, tally.allowance, from, count, rest.counts, at,
      )
    }
  }
}

pub proof fn taking_out_0_changes_nothing(tally: Tally, name: Str) {
  require tally.tree.has(name)
  claim tally.without(name, 0) returns rest and rest == tally

  (parents, from) = (tally.tree.parents(), tally.tree.number(name))
  if tally.without(name, 0) returns rest {
    above_grows(parents, tally.counts, from)
    totals_fix_counts(parents, rest.counts, tally.counts)
  }
}

// With allowances of 0, no item is ever taken to have been missed.
pub proof fn exact_tallies_miss_nothing(a: Tally, b: Tally) {
  require a.allowance == :up_to(0), b.allowance == :up_to(0), a.tree == b.tree
  claim a.refines(b) == (a.total() == b.total() and b.allows(a.counts))
  claim a.reconcile(b) returns _ or a.reconcile(b) fails Conflict(_)
  claim if a.reconcile(b) returns merged {
    merged.allowance == :up_to(0) and merged.total() == a.total() and merged.total() == b.total()
  }

  totals_and_ceilings_decide(a.tree.parents(), a.counts, a.allowance, b.counts, b.allowance)
  totals_decide(a.tree.parents(), a.counts, b.counts, b.allowance)
  if a.reconcile(b) returns merged {
    prove merged.may_total(merged.total()) and not merged.may_total(a.total() + 1)
  }
}

// Two descriptions merge alike whichever comes first, or else conflict either way.
pub proof fn reconciling_commutes(a: Tally, b: Tally) {
  claim if a.reconcile(b) returns merged { b.reconcile(a) == merged }

  if a.reconcile(b) returns merged {
    shared_items_merge(b, a, Description { counts: merged.counts })
    if b.reconcile(a) returns swapped { real_items_decide_equality(merged, swapped) }
  }
}

// Two descriptions that conflict do so in the same category, with the same numbers, either way.
pub proof fn conflicts_commute(a: Tally, b: Tally) {
  claim if a.reconcile(b) fails Conflict(conflict) {
    b.reconcile(a) fails Conflict(swapped) and swapped == conflict
  }
}

// If three descriptions merge in one order, they merge alike when the first is put last. With the
// rule above, that covers every order.
pub proof fn reconciling_rotates(a: Tally, b: Tally, c: Tally) {
  claim if a.reconcile(b) returns ab and ab.reconcile(c) returns merged {
    b.reconcile(c).reconcile(a) == merged
  }

  if a.reconcile(b) returns ab and ab.reconcile(c) returns merged {
    truth = Description { counts: merged.counts }
    prove a.allows(truth.counts) and b.allows(truth.counts) and c.allows(truth.counts)
    shared_items_merge(b, c, truth)
    if b.reconcile(c) returns bc {
      shared_items_merge(bc, a, truth)
      if bc.reconcile(a) returns rotated {
        // Either way, the result allows just the items that all three do.
        prove every real: Description {
          merged.allows(real.counts) == rotated.allows(real.counts)
        } by {
          prove merged.allows(real.counts)
            == (a.allows(real.counts) and b.allows(real.counts) and c.allows(real.counts))
        }

        real_items_decide_equality(merged, rotated)
      }
    }
  }
}

proof fn shared_items_merge(a: Tally, b: Tally, truth: Description) {
  require a.tree == b.tree, a.allows(truth.counts), b.allows(truth.counts)
  require truth.counts.sum() <= Int.max_value()
  claim a.reconcile(b) returns _
}

proof fn real_items_decide_equality(a: Tally, b: Tally) {
  require a.tree == b.tree
  require every truth: Description { a.allows(truth.counts) == b.allows(truth.counts) }
  claim a == b

  totals_and_ceilings_decide(a.tree.parents(), a.counts, a.allowance, b.counts, b.allowance)
  totals_and_ceilings_decide(a.tree.parents(), b.counts, b.allowance, a.counts, a.allowance)
  totals_fix_counts(a.tree.parents(), a.counts, b.counts)
}
