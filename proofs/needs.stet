// Lemmas on the fewest items that two descriptions let a category have, which is its need.
import ../meaning { Description, are_counts, covers, is_tree, need_at_least, total_in }
import ./totals { children_total, total_splits }

// What a category's children need together, leaving out those numbered below `from`.
pub spec fn children_need(parents: [Int], a: [Int], b: [Int], category: Int, from: Int) -> Int {
  decreases parents.size - from

  if from < 1 or from >= parents.size { return 0 }
  others = children_need(parents, a, b, category, from + 1)
  if parents[from] != category { return others }
  stated = max(total_in(parents, a, from), total_in(parents, b, from))
  others + max(stated, children_need(parents, a, b, from, from + 1))
}

pub spec fn need_in(parents: [Int], a: [Int], b: [Int], category: Int) -> Int {
  stated = max(total_in(parents, a, category), total_in(parents, b, category))
  max(stated, children_need(parents, a, b, category, category + 1))
}

// The merged count: what a category needs beyond what its children do.
pub spec fn own_need(parents: [Int], a: [Int], b: [Int], category: Int) -> Int {
  need_in(parents, a, b, category) - children_need(parents, a, b, category, category + 1)
}

// At worst, the two descriptions have no item in common.
pub proof fn need_is_in_range(parents: [Int], a: [Int], b: [Int], category: Int, from: Int) {
  require is_tree(parents), are_counts(parents, a), are_counts(parents, b), from >= 1
  decreases parents.size - from
  claim 0
    <= children_need(parents, a, b, category, from)
    <= children_total(parents, a, category, from) + children_total(parents, b, category, from)

  if from < parents.size {
    need_is_in_range(parents, a, b, category, from + 1)
    need_is_in_range(parents, a, b, from, from + 1)

    // In each description, a child's total has its own children's in it.
    total_splits(parents, a, from, from + 1)
    total_splits(parents, b, from, from + 1)
  }
}

// Counts that are each category's own need are covered by just the items that cover both
// descriptions.
pub proof fn merge_covers_both(parents: [Int], a: [Int], b: [Int], merged: [Int], real: [Int]) {
  require is_tree(parents), merged.size == parents.size
  require every at, count in merged { count == own_need(parents, a, b, at) }
  claim if are_counts(parents, real) {
    covers(parents, real, merged) == (covers(parents, real, a) and covers(parents, real, b))
  }

  merge_has_what_is_needed(parents, a, b, merged)
  if are_counts(parents, real) and covers(parents, real, a) and covers(parents, real, b) {
    prove every at in 0..parents.size {
      total_in(parents, real, at) >= need_in(parents, a, b, at)
    } by {
      covering_meets_need(parents, a, b, real, at)
    }
  }
}

pub proof fn need_is_a_minimum(parents: [Int], a: [Int], b: [Int], category: Int) {
  require is_tree(parents), 0 <= category < parents.size
  claim need_at_least(parents, a, b, category, need_in(parents, a, b, category))

  prove every both: Description {
    if are_counts(parents, both.counts)
        and covers(parents, both.counts, a)
        and covers(parents, both.counts, b) {
      total_in(parents, both.counts, category) >= need_in(parents, a, b, category)
    }
  } by {
    covering_meets_need(parents, a, b, both.counts, category)
  }
}

pub proof fn need_can_be_met(parents: [Int], a: [Int], b: [Int], category: Int) {
  require is_tree(parents), 0 <= category < parents.size
  claim not need_at_least(parents, a, b, category, need_in(parents, a, b, category) + 1)

  // These counts cover both descriptions, with just what each category needs.
  both = Description { counts: range_list(0, parents.size).map(at => own_need(parents, a, b, at)) }
  merge_has_what_is_needed(parents, a, b, both.counts)
}

pub proof fn covering_meets_need(parents: [Int], a: [Int], b: [Int], both: [Int], category: Int) {
  require is_tree(parents), are_counts(parents, both), 0 <= category < parents.size
  require covers(parents, both, a), covers(parents, both, b)
  claim total_in(parents, both, category) >= need_in(parents, a, b, category)

  covering_meets_children_need(parents, a, b, both, category, category + 1)
  total_splits(parents, both, category, category + 1)
}

proof fn covering_meets_children_need(
  parents: [Int],
  a: [Int],
  b: [Int],
  both: [Int],
  category: Int,
  from: Int,
) {
  require is_tree(parents), are_counts(parents, both), from >= 1
  require covers(parents, both, a), covers(parents, both, b)
  decreases parents.size - from
  claim children_total(parents, both, category, from)
    >= children_need(parents, a, b, category, from)

  if from < parents.size {
    covering_meets_children_need(parents, a, b, both, category, from + 1)
    covering_meets_children_need(parents, a, b, both, from, from + 1)
    total_splits(parents, both, from, from + 1)
  }
}

pub proof fn merge_has_what_is_needed(parents: [Int], a: [Int], b: [Int], merged: [Int]) {
  require is_tree(parents), merged.size == parents.size
  require every at, count in merged { count == own_need(parents, a, b, at) }
  claim every at in 0..parents.size {
    total_in(parents, merged, at) == need_in(parents, a, b, at)
  } by {
    merge_meets_needs(parents, a, b, merged, at, at + 1)
    total_splits(parents, merged, at, at + 1)
  }
}

proof fn merge_meets_needs(
  parents: [Int],
  a: [Int],
  b: [Int],
  merged: [Int],
  category: Int,
  from: Int,
) {
  require is_tree(parents), merged.size == parents.size, from >= 1
  require every at, count in merged { count == own_need(parents, a, b, at) }
  decreases parents.size - from
  claim children_total(parents, merged, category, from)
    == children_need(parents, a, b, category, from)

  if from < parents.size {
    merge_meets_needs(parents, a, b, merged, category, from + 1)
    merge_meets_needs(parents, a, b, merged, from, from + 1)
    total_splits(parents, merged, from, from + 1)
  }
}
