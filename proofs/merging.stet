// Lemmas on the fewest items that two descriptions let a category have.
import ../meaning {
  Description, allows_at_most, are_counts, could_detail, covers, is_tree, need_at_least, total_in,
}
import ./pairing { totals_decide }
import ./room { detail_stays_in_room, room_can_be_filled, room_in }
import ./totals { children_total, root_total_is_sum, total_splits }

// What a category's children need together, leaving out those numbered below `from`.
pub spec fn children_need(parents: [Int], a: [Int], b: [Int], category: Int, from: Int) -> Int {
  decreases parents.size - from

  if from < 1 or from >= parents.size { return 0 }
  others = children_need(parents, a, b, category, from + 1)
  if parents[from] != category { return others }
  stated = max(total_in(parents, a, from), total_in(parents, b, from))
  others + max(stated, children_need(parents, a, b, from, from + 1))
}

pub spec fn need_in(parents: [Int], a: [Int], b: [Int], category: Int) -> Int {
  stated = max(total_in(parents, a, category), total_in(parents, b, category))
  max(stated, children_need(parents, a, b, category, category + 1))
}

// The merged count: what a category needs beyond what its children do.
pub spec fn own_need(parents: [Int], a: [Int], b: [Int], category: Int) -> Int {
  need_in(parents, a, b, category) - children_need(parents, a, b, category, category + 1)
}

pub spec fn has_room(parents: [Int], a: [Int], b: [Int], category: Int) -> Bool {
  need_in(parents, a, b, category)
    <= min(room_in(parents, a, category), room_in(parents, b, category))
}

// Counts that are each category's own need are a version of both descriptions.
pub proof fn merge_details_both(parents: [Int], a: [Int], b: [Int], merged: [Int]) {
  require is_tree(parents),
    are_counts(parents, a),
    are_counts(parents, b),
    merged.size == parents.size
  require every at, count in merged { count == own_need(parents, a, b, at) }
  require need_in(parents, a, b, 0) <= min(a.sum(), b.sum())
  claim merged.sum() == a.sum()
  claim could_detail(parents, merged, a) and could_detail(parents, merged, b)
  claim every at in 0..parents.size { total_in(parents, merged, at) == need_in(parents, a, b, at) }

  merge_has_what_is_needed(parents, a, b, merged)
  root_total_is_sum(parents, a)
  root_total_is_sum(parents, b)
  root_total_is_sum(parents, merged)
  totals_decide(parents, merged, a)
  totals_decide(parents, merged, b)
}

// Any items that satisfy both descriptions also satisfy one that has just what each category needs.
pub proof fn merge_is_broadest(parents: [Int], a: [Int], b: [Int], merged: [Int], truth: [Int]) {
  require is_tree(parents), are_counts(parents, a), are_counts(parents, b)
  require are_counts(parents, merged), are_counts(parents, truth), merged.sum() == a.sum()
  require every at in 0..parents.size {
    total_in(parents, merged, at) == need_in(parents, a, b, at)
  }

  require could_detail(parents, truth, a), could_detail(parents, truth, b)
  claim could_detail(parents, truth, merged)

  // Each pairing comes down to a comparison of totals.
  totals_decide(parents, truth, a)
  totals_decide(parents, truth, b)

  // So does the one that's claimed.
  totals_decide(parents, truth, merged)
  prove every at in 0..parents.size {
    total_in(parents, truth, at) >= need_in(parents, a, b, at)
  } by {
    covering_meets_need(parents, a, b, truth, at)
  }
}

pub proof fn need_is_a_minimum(parents: [Int], a: [Int], b: [Int], category: Int) {
  require is_tree(parents), 0 <= category < parents.size
  claim need_at_least(parents, a, b, category, need_in(parents, a, b, category))

  prove every both: Description {
    if are_counts(parents, both.counts)
        and covers(parents, both.counts, a)
        and covers(parents, both.counts, b) {
      total_in(parents, both.counts, category) >= need_in(parents, a, b, category)
    }
  } by {
    covering_meets_need(parents, a, b, both.counts, category)
  }
}

// `need_in` is the highest minimum that holds, and `room_in` is the lowest maximum.
pub proof fn limits_are_tight(
  parents: [Int],
  a: [Int],
  b: [Int],
  category: Int,
  needed: Int,
  room: Int,
) {
  require is_tree(parents), are_counts(parents, a), are_counts(parents, b)
  require 0 <= category < parents.size
  claim if need_at_least(parents, a, b, category, needed) {
    needed <= need_in(parents, a, b, category)
  }

  claim if allows_at_most(parents, a, category, room) { room >= room_in(parents, a, category) }
  claim if allows_at_most(parents, b, category, room) { room >= room_in(parents, b, category) }

  need_can_be_met(parents, a, b, category)

  // Either description may be the one that's short of room.
  room_can_be_filled(parents, a, category)
  room_can_be_filled(parents, b, category)
}

proof fn need_can_be_met(parents: [Int], a: [Int], b: [Int], category: Int) {
  require is_tree(parents), 0 <= category < parents.size
  claim not need_at_least(parents, a, b, category, need_in(parents, a, b, category) + 1)

  // These counts cover both descriptions, with just what each category needs.
  both = Description { counts: range_list(0, parents.size).map(at => own_need(parents, a, b, at)) }
  merge_has_what_is_needed(parents, a, b, both.counts)
}

// If some items satisfy both descriptions, then each has room for what any category needs.
pub proof fn shared_items_fit(parents: [Int], a: [Int], b: [Int], truth: [Int], category: Int) {
  require is_tree(parents),
    are_counts(parents, a),
    are_counts(parents, b),
    are_counts(parents, truth)
  require could_detail(parents, truth, a),
    could_detail(parents, truth, b),
    0 <= category < parents.size
  claim has_room(parents, a, b, category)

  // The real items are at least what the category needs.
  totals_decide(parents, truth, a)
  totals_decide(parents, truth, b)
  covering_meets_need(parents, a, b, truth, category)

  // They're also within each description's room.
  detail_stays_in_room(parents, truth, a, category)
  detail_stays_in_room(parents, truth, b, category)
}

proof fn covering_meets_need(parents: [Int], a: [Int], b: [Int], both: [Int], category: Int) {
  require is_tree(parents), are_counts(parents, both), 0 <= category < parents.size
  require covers(parents, both, a), covers(parents, both, b)
  claim total_in(parents, both, category) >= need_in(parents, a, b, category)

  covering_meets_children_need(parents, a, b, both, category, category + 1)
  total_splits(parents, both, category, category + 1)
}

proof fn covering_meets_children_need(
  parents: [Int],
  a: [Int],
  b: [Int],
  both: [Int],
  category: Int,
  from: Int,
) {
  require is_tree(parents), are_counts(parents, both), from >= 1
  require covers(parents, both, a), covers(parents, both, b)
  decreases parents.size - from
  claim children_total(parents, both, category, from)
    >= children_need(parents, a, b, category, from)

  if from < parents.size {
    covering_meets_children_need(parents, a, b, both, category, from + 1)
    covering_meets_children_need(parents, a, b, both, from, from + 1)
    total_splits(parents, both, from, from + 1)
  }
}

proof fn merge_has_what_is_needed(parents: [Int], a: [Int], b: [Int], merged: [Int]) {
  require is_tree(parents), merged.size == parents.size
  require every at, count in merged { count == own_need(parents, a, b, at) }
  claim every at in 0..parents.size {
    total_in(parents, merged, at) == need_in(parents, a, b, at)
  } by {
    merge_meets_needs(parents, a, b, merged, at, at + 1)
    total_splits(parents, merged, at, at + 1)
  }
}

proof fn merge_meets_needs(
  parents: [Int],
  a: [Int],
  b: [Int],
  merged: [Int],
  category: Int,
  from: Int,
) {
  require is_tree(parents), merged.size == parents.size, from >= 1
  require every at, count in merged { count == own_need(parents, a, b, at) }
  decreases parents.size - from
  claim children_total(parents, merged, category, from)
    == children_need(parents, a, b, category, from)

  if from < parents.size {
    merge_meets_needs(parents, a, b, merged, category, from + 1)
    merge_meets_needs(parents, a, b, merged, from, from + 1)
    total_splits(parents, merged, from, from + 1)
  }
}
