// The steps of the proof of `Tally.reconcile`. They apply needs.stet and room.stet to tallies.
part of tallies

// Whether each tally, with its allowance, has room for what both of them need in a category.
spec fn has_room(a: Tally, b: Tally, at: Int) -> Bool {
  parents = a.tree.parents()
  needed = need_in(parents, a.counts, b.counts, at)
  may_miss(a.allowance, needed - room_in(parents, a.counts, at))
    and may_miss(b.allowance, needed - room_in(parents, b.counts, at))
}

// With no limit, nothing but the two totals bounds what's needed.
proof fn need_fits(a: Tally, b: Tally, at: Int) {
  require a.tree == b.tree, 0 <= at < a.tree.size()

  spec parents = a.tree.parents()

  claim children_need(parents, a.counts, b.counts, at, at + 1) >= 0
  claim if at > 0 {
    children_need(parents, a.counts, b.counts, parents[at], at) <= a.total() + b.total()
  }

  claim need_in(parents, a.counts, b.counts, at) <= a.total() + b.total()

  need_is_in_range(parents, a.counts, b.counts, at, at + 1)
  total_splits(parents, a.counts, at, at + 1)
  total_splits(parents, b.counts, at, at + 1)
  if at > 0 {
    children_fit(parents, a.counts, at)
    children_fit(parents, b.counts, at)
  }
}

// If some items satisfy both tallies, they're at least what a category needs, so it has room.
proof fn shared_items_fit(a: Tally, b: Tally, at: Int) {
  require a.tree == b.tree, 0 <= at < a.tree.size()

  spec parents = a.tree.parents()
  spec needed = need_in(parents, a.counts, b.counts, at)

  claim every truth: Description {
    if a.allows(truth.counts) and b.allows(truth.counts) {
      has_room(a, b, at) and truth.counts.sum() >= needed
    }
  } by {
    // The real items are at least what the category needs.
    totals_decide(parents, truth.counts, a.counts, a.allowance)
    totals_decide(parents, truth.counts, b.counts, b.allowance)
    covering_meets_need(parents, a.counts, b.counts, truth.counts, at)
    total_is_in_range(parents, truth.counts, at)

    // They're also within each description's room.
    room_is_a_limit(parents, a.counts, a.allowance, at, needed - 1)
    room_is_a_limit(parents, b.counts, b.allowance, at, needed - 1)
  }
}

// What `need_in` and the lower of the two rooms say is true of real items, and can't be improved.
proof fn conflict_is_right(a: Tally, b: Tally, at: Int, needed: Int, room: Int) {
  require a.tree == b.tree, 0 <= at < a.tree.size()

  spec parents = a.tree.parents()
  spec a_missed = room - room_in(parents, a.counts, at)
  spec b_missed = room - room_in(parents, b.counts, at)

  require needed == need_in(parents, a.counts, b.counts, at)
  require may_miss(a.allowance, a_missed), may_miss(b.allowance, b_missed)
  require not may_miss(a.allowance, a_missed + 1) or not may_miss(b.allowance, b_missed + 1)

  claim need_at_least(parents, a.counts, b.counts, at, needed)
  claim not need_at_least(parents, a.counts, b.counts, at, needed + 1)
  claim allows_at_most(parents, a.counts, a.allowance, at, room)
    or allows_at_most(parents, b.counts, b.allowance, at, room)
  claim not allows_at_most(parents, a.counts, a.allowance, at, room - 1)
  claim not allows_at_most(parents, b.counts, b.allowance, at, room - 1)

  need_is_a_minimum(parents, a.counts, b.counts, at)
  need_can_be_met(parents, a.counts, b.counts, at)

  // Either tally may be the one that's short of room.
  room_decides_the_most(parents, a.counts, a.allowance, at)
  room_decides_the_most(parents, b.counts, b.allowance, at)
}

proof fn room_rules_out_conflicts(a: Tally, b: Tally, at: Int) {
  require a.tree == b.tree, at >= 0
  require every later in at + 1..a.tree.size() { has_room(a, b, later) }
  claim all_fit_after(a, b, at)

  parents = a.tree.parents()
  prove every later in at + 1..a.tree.size() {
    every conflict: Conflict { not conflict.is_real(a, b, later) }
  } by {
    need_can_be_met(parents, a.counts, b.counts, later)

    // Neither tally is the one that's short of room.
    room_can_be_filled(parents, a.counts, a.allowance, later, conflict.room)
    room_can_be_filled(parents, b.counts, b.allowance, later, conflict.room)
  }
}

proof fn merge_total_is_needed(a: Tally, b: Tally, merged: [Int]) {
  require a.tree == b.tree, merged.size == a.tree.size()
  require every at, count in merged { count == own_need(a.tree.parents(), a.counts, b.counts, at) }
  claim merged.sum() == need_in(a.tree.parents(), a.counts, b.counts, 0)

  merge_has_what_is_needed(a.tree.parents(), a.counts, b.counts, merged)
  root_total_is_sum(a.tree.parents(), merged)
}

// A tally with each category's own need and the lower ceiling allows just what both of them do.
proof fn merge_allows_what_both_do(a: Tally, b: Tally, merged: Tally) {
  require a.tree == b.tree, merged.tree == a.tree

  spec parents = a.tree.parents()

  require every at, count in merged.counts { count == own_need(parents, a.counts, b.counts, at) }
  require merged.has_limit() == (a.has_limit() or b.has_limit())
  require if merged.allowance is :up_to(missed) {
    ceiling = merged.total() + missed
    a.may_total(ceiling)
      and b.may_total(ceiling)
      and not (a.may_total(ceiling + 1) and b.may_total(ceiling + 1))
  }

  claim every truth: Description {
    merged.allows(truth.counts) == (a.allows(truth.counts) and b.allows(truth.counts))
  } by {
    totals_decide(parents, truth.counts, a.counts, a.allowance)
    totals_decide(parents, truth.counts, b.counts, b.allowance)
    totals_decide(parents, truth.counts, merged.counts, merged.allowance)
    merge_covers_both(parents, a.counts, b.counts, merged.counts, truth.counts)
  }

  claim a.allows(merged.counts) and b.allows(merged.counts) by {
    // The merged counts cover themselves, and so cover each description.
    totals_decide(parents, merged.counts, a.counts, a.allowance)
    totals_decide(parents, merged.counts, b.counts, b.allowance)  // As for `a`.
    merge_covers_both(parents, a.counts, b.counts, merged.counts, merged.counts)
  }
}
