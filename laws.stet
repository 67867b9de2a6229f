// Rules that compare several calls. Nothing calls these, and they're proved for all tallies.
part of tallies

// A tally can be stored as its entries, and made again from them.
pub proof fn entries_remake_the_tally(tally: Tally) {
  claim Tally.new(tally.tree, tally.entries()) == tally
}

// Two descriptions merge alike whichever comes first, or else conflict either way.
pub proof fn reconciling_commutes(a: Tally, b: Tally) {
  claim if a.reconcile(b) returns merged { b.reconcile(a) == merged }

  if a.reconcile(b) returns merged and b.reconcile(a) returns swapped {
    mutual_detail_is_equality(merged, swapped)
  }
}

// If three descriptions merge in one order, they merge alike when the first is put last. With the
// rule above, that covers every order.
pub proof fn reconciling_rotates(a: Tally, b: Tally, c: Tally) {
  claim if a.reconcile(b) returns ab and ab.reconcile(c) returns merged {
    b.reconcile(c).reconcile(a) == merged
  }

  if a.reconcile(b) returns ab and ab.reconcile(c) returns merged {
    detail_is_transitive(merged, ab, a)
    detail_is_transitive(merged, ab, b)
    if b.reconcile(c) returns bc and bc.reconcile(a) returns rotated {
      detail_is_transitive(rotated, bc, b)
      detail_is_transitive(rotated, bc, c)
      mutual_detail_is_equality(merged, rotated)
    }
  }
}

proof fn detail_is_transitive(a: Tally, b: Tally, c: Tally) {
  require a.could_be_items_of(b), b.could_be_items_of(c)
  claim a.could_be_items_of(c)

  totals_decide(a.tree.parents(), a.counts, b.counts)
  totals_decide(a.tree.parents(), b.counts, c.counts)
  totals_decide(a.tree.parents(), a.counts, c.counts)
}

proof fn mutual_detail_is_equality(a: Tally, b: Tally) {
  require a.could_be_items_of(b), b.could_be_items_of(a)
  claim a == b

  totals_decide(a.tree.parents(), a.counts, b.counts)
  totals_fix_counts(a.tree.parents(), a.counts, b.counts)
}
