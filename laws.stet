// Rules that compare several calls. Nothing calls these, and they're proved for all tallies.
part of tallies

// Every call returns or fails, whatever it's given, unless that's a negative depth. A function's
// own claims can't say this, since they take its `require` clauses and parameter types for granted.
pub proof fn calls_take_any_input(
  tree: Tree,
  a: Tally,
  b: Tally,
  name: Str,
  names: [Text],
  links: [(Text, Text)],
  entries: [(Text, Int)],
  allowance: Allowance,
  depth: Int,
) {
  require 0 <= depth <= Int.max_value()
  claim Tree.new(name, links) returns _ or Tree.new(name, links) fails _
  claim tree.categories() returns _ and tree.has(name) returns _
  claim tree.parent(name) returns _ or tree.parent(name) fails _
  claim Tally.new(tree, entries) returns _ or Tally.new(tree, entries) fails _
  claim a.with_allowance(allowance) returns _ or a.with_allowance(allowance) fails _
  claim a.total() returns _ and a.entries() returns _
  claim a.count(name) returns _ or a.count(name) fails _
  claim a.at_least(name) returns _ or a.at_least(name) fails _
  claim a.at_most(name) returns _ or a.at_most(name) fails _
  claim a.add(b) returns _ or a.add(b) fails _
  claim a.coarsen(names) returns _ or a.coarsen(names) fails _
  claim a.coarsen_to_depth(depth) returns _
  claim a.refines(b) returns _ or a.refines(b) fails _
  claim a.reconcile(b) returns _ or a.reconcile(b) fails _
}

// A tally can be stored as its entries and its allowance, and made again from them.
pub proof fn entries_remake_the_tally(tally: Tally) {
  claim Tally.new(tally.tree, tally.entries()).with_allowance(tally.allowance) == tally
}

// Two descriptions merge alike whichever comes first, or else conflict either way.
pub proof fn reconciling_commutes(a: Tally, b: Tally) {
  claim if a.reconcile(b) returns merged { b.reconcile(a) == merged }

  if a.reconcile(b) returns merged and b.reconcile(a) returns swapped {
    mutual_detail_is_equality(merged, swapped)
  }
}

// Two descriptions that conflict do so in the same category, with the same numbers, either way.
pub proof fn conflicts_commute(a: Tally, b: Tally) {
  claim if a.reconcile(b) fails Conflict(conflict) {
    b.reconcile(a) fails Conflict(swapped) and swapped == conflict
  }
}

// If three descriptions merge in one order, they merge alike when the first is put last. With the
// rule above, that covers every order.
pub proof fn reconciling_rotates(a: Tally, b: Tally, c: Tally) {
  claim if a.reconcile(b) returns ab and ab.reconcile(c) returns merged {
    b.reconcile(c).reconcile(a) == merged
  }

  if a.reconcile(b) returns ab and ab.reconcile(c) returns merged {
    detail_is_transitive(merged, ab, a)
    detail_is_transitive(merged, ab, b)
    if b.reconcile(c) returns bc and bc.reconcile(a) returns rotated {
      detail_is_transitive(rotated, bc, b)
      detail_is_transitive(rotated, bc, c)
      mutual_detail_is_equality(merged, rotated)
    }
  }
}

proof fn detail_is_transitive(a: Tally, b: Tally, c: Tally) {
  require a.could_be_items_of(b), b.could_be_items_of(c)
  claim a.could_be_items_of(c)

  totals_decide(a.tree.parents(), a.counts, b.counts)
  totals_decide(a.tree.parents(), b.counts, c.counts)
  totals_decide(a.tree.parents(), a.counts, c.counts)
}

proof fn mutual_detail_is_equality(a: Tally, b: Tally) {
  require a.could_be_items_of(b), b.could_be_items_of(a)
  claim a == b

  totals_decide(a.tree.parents(), a.counts, b.counts)
  totals_fix_counts(a.tree.parents(), a.counts, b.counts)
}
