// Lemmas on the fewest and the most items that a description lets a category have, and on when one
// description allows only items that another does.
import ../meaning {
  Description, allows_at_most, are_counts, count_above, covers, has_at_least, is_detail_of,
  is_inside, is_tree, may_miss, room_in, satisfies, total_in,
}
import ../tallies { Allowance }
import ./nesting { root_holds }
import ./pairing { totals_decide }
import ./totals {
  children_fit, children_total, more_items_cover, moving_up, root_total_is_sum, total_splits,
  with_more,
}

pub proof fn room_is_a_limit(
  parents: [Int],
  counts: [Int],
  allowance: Allowance,
  category: Int,
  limit: Int,
) {
  require is_tree(parents), are_counts(parents, counts), 0 <= category < parents.size
  claim if not may_miss(allowance, limit + 1 - room_in(parents, counts, category)) {
    allows_at_most(parents, counts, allowance, category, limit)
  }

  prove every truth: Description {
    if satisfies(parents, truth.counts, counts, allowance) {
      may_miss(
        allowance,
        total_in(parents, truth.counts, category) - room_in(parents, counts, category),
      )
    }
  } by {
    totals_decide(parents, truth.counts, counts, allowance)
    other_branches_cover(parents, truth.counts, counts, category, 0)

    // The root has every category, and all of the items.
    root_holds(parents, category)
    root_total_is_sum(parents, truth.counts)
  }
}

pub proof fn total_is_the_fewest(
  parents: [Int],
  counts: [Int],
  allowance: Allowance,
  category: Int,
) {
  require is_tree(parents), are_counts(parents, counts), 0 <= category < parents.size
  require may_miss(allowance, 0)
  claim has_at_least(parents, counts, allowance, category, total_in(parents, counts, category))
  claim not has_at_least(
    parents,
    counts,
    allowance,
    category,
    total_in(parents, counts, category) + 1,
  )

  prove every truth: Description {
    if satisfies(parents, truth.counts, counts, allowance) {
      total_in(parents, truth.counts, category) >= total_in(parents, counts, category)
    }
  } by {
    totals_decide(parents, truth.counts, counts, allowance)
  }

  // The items may be just as they were recorded.
  could_be(parents, counts, allowance, Description { counts }, category)
}

pub proof fn room_can_be_filled(
  parents: [Int],
  counts: [Int],
  allowance: Allowance,
  category: Int,
  limit: Int,
) {
  require is_tree(parents), are_counts(parents, counts), 0 <= category < parents.size
  require may_miss(allowance, 0)
  claim if may_miss(allowance, limit + 1 - room_in(parents, counts, category)) {
    not allows_at_most(parents, counts, allowance, category, limit)
  }

  missed = max(limit + 1 - room_in(parents, counts, category), 0)
  if may_miss(allowance, missed) {
    pushing_down_fills_room(parents, counts, category)
    pushed = pushed_down(parents, counts, category)
    more_items_cover(parents, pushed, category, missed)
    could_be(
      parents,
      counts,
      allowance,
      Description { counts: with_more(pushed, category, missed) },
      category,
    )
  }
}

// The most that a category can have is exactly its room plus the allowance.
pub proof fn room_decides_the_most(
  parents: [Int],
  counts: [Int],
  allowance: Allowance,
  category: Int,
) {
  require is_tree(parents), are_counts(parents, counts), 0 <= category < parents.size
  require may_miss(allowance, 0)
  claim every limit: Int {
    allows_at_most(parents, counts, allowance, category, limit)
      == not may_miss(allowance, limit + 1 - room_in(parents, counts, category))
  } by {
    room_is_a_limit(parents, counts, allowance, category, limit)
    room_can_be_filled(parents, counts, allowance, category, limit)
  }
}

// One way that the items could be rules out any limit that it breaks.
proof fn could_be(
  parents: [Int],
  counts: [Int],
  allowance: Allowance,
  truth: Description,
  category: Int,
) {
  require is_tree(parents), are_counts(parents, counts), are_counts(parents, truth.counts)
  require may_miss(allowance, truth.counts.sum() - counts.sum()),
    covers(parents, truth.counts, counts)
  claim satisfies(parents, truth.counts, counts, allowance)
  claim not has_at_least(
    parents,
    counts,
    allowance,
    category,
    total_in(parents, truth.counts, category) + 1,
  )
  claim not allows_at_most(
    parents,
    counts,
    allowance,
    category,
    total_in(parents, truth.counts, category) - 1,
  )

  totals_decide(parents, truth.counts, counts, allowance)
}

// One description is a more detailed version of another exactly when it records at least as many in
// every category, and its ceiling is no higher.
pub proof fn totals_and_ceilings_decide(
  parents: [Int],
  a: [Int],
  a_allowance: Allowance,
  b: [Int],
  b_allowance: Allowance,
) {
  require is_tree(parents), are_counts(parents, a), are_counts(parents, b), may_miss(a_allowance, 0)

  spec has_lower_ceiling = match a_allowance {
    :up_to(missed) => may_miss(b_allowance, a.sum() + missed - b.sum())
    :no_limit => b_allowance is :no_limit
  }

  claim is_detail_of(parents, a, a_allowance, b, b_allowance)
    == (covers(parents, a, b) and has_lower_ceiling)

  if covers(parents, a, b) and has_lower_ceiling {
    prove every truth: Description {
      if satisfies(parents, truth.counts, a, a_allowance) {
        satisfies(parents, truth.counts, b, b_allowance)
      }
    } by {
      // Satisfying either one comes down to a comparison of totals.
      totals_decide(parents, truth.counts, a, a_allowance)
      totals_decide(parents, truth.counts, b, b_allowance)
    }
  } else {
    // Then the items may be just as `a` recorded them, or else have more than `b` allows.
    missed = if not covers(parents, a, b) {
      0
    } else if a_allowance is :up_to(most) {
      most
    } else if b_allowance is :up_to(most) {
      max(b.sum() + most + 1 - a.sum(), 0)
    } else {
      0
    }

    more_items_cover(parents, a, 0, missed)

    truth = Description { counts: with_more(a, 0, missed) }
    could_be(parents, a, a_allowance, truth, 0)           // These items satisfy `a`.
    totals_decide(parents, truth.counts, b, b_allowance)  // They don't satisfy `b`.
  }
}

// The counts if every item that's known only by a broader category turns out to be in this one.
spec fn pushed_down(parents: [Int], counts: [Int], category: Int) -> List<Int> {
  require is_tree(parents), counts.size == parents.size, 0 <= category < parents.size
  decreases category
  claim result.size == counts.size

  if category == 0 { return counts }
  parent = parents[category]
  above = pushed_down(parents, counts, parent)
  above.with_item_at(parent, 0).with_item_at(category, above[category] + above[parent])
}

proof fn pushing_down_fills_room(parents: [Int], counts: [Int], category: Int) {
  require is_tree(parents), are_counts(parents, counts), 0 <= category < parents.size
  decreases category

  spec pushed = pushed_down(parents, counts, category)

  claim are_counts(parents, pushed) and pushed.sum() == counts.sum()
  claim covers(parents, pushed, counts)
  claim pushed[category] == counts[category] + count_above(parents, counts, category)
  claim every at in category + 1..parents.size { pushed[at] == counts[at] }
  claim total_in(parents, pushed, category) >= room_in(parents, counts, category)

  if category > 0 {
    parent = parents[category]
    pushing_down_fills_room(parents, counts, parent)
    above = pushed_down(parents, counts, parent)
    moving_up(parents, above, pushed, category, -above[parent])
  }
}

// The real items have at least what was recorded in the branches that are inside `outer` but apart
// from `inner`.
pub proof fn other_branches_cover(
  parents: [Int],
  real: [Int],
  recorded: [Int],
  inner: Int,
  outer: Int,
) {
  require is_tree(parents), are_counts(parents, real), are_counts(parents, recorded)
  require covers(parents, real, recorded), 0 <= inner < parents.size
  decreases inner
  claim if is_inside(parents, inner, outer) {
    total_in(parents, real, outer) - total_in(parents, real, inner)
      >= room_in(parents, recorded, outer) - room_in(parents, recorded, inner)
  }

  if inner > 0 {
    other_branches_cover(parents, real, recorded, parents[inner], outer)
    total_splits(parents, real, parents[inner], 1)
    total_splits(parents, recorded, parents[inner], 1)
    siblings_cover(parents, real, recorded, inner, 1)
  }
}

proof fn siblings_cover(parents: [Int], more: [Int], fewer: [Int], child: Int, from: Int) {
  require covers(parents, more, fewer), 0 < child < parents.size, from >= 1
  decreases parents.size - from
  claim children_total(parents, more, parents[child], from)
      - children_total(parents, fewer, parents[child], from)
    >= if from <= child {
      total_in(parents, more, child) - total_in(parents, fewer, child)
    } else {
      0
    }

  if from < parents.size { siblings_cover(parents, more, fewer, child, from + 1) }
}

pub proof fn room_is_in_range(parents: [Int], counts: [Int], category: Int) {
  require is_tree(parents), are_counts(parents, counts), 0 <= category < parents.size
  decreases category
  claim count_above(parents, counts, category) >= 0
  claim room_in(parents, counts, category) <= counts.sum()

  if category > 0 {
    room_is_in_range(parents, counts, parents[category])
    children_fit(parents, counts, category)
  }
}

// The items above a category include those of each one that contains it, and those above that.
pub proof fn above_grows(parents: [Int], counts: [Int], inner: Int) {
  require is_tree(parents), are_counts(parents, counts)
  decreases inner
  claim every outer in 0..parents.size {
    if inner != outer and is_inside(parents, inner, outer) {
      count_above(parents, counts, inner) >= count_above(parents, counts, outer) + counts[outer]
    }
  }

  if 0 < inner < parents.size { above_grows(parents, counts, parents[inner]) }
}

// The items above a category only depend on the counts that come before it.
pub proof fn same_above(parents: [Int], a: [Int], b: [Int], last: Int) {
  require is_tree(parents), a.size == parents.size, b.size == parents.size
  require 0 <= last < parents.size, every at in 0..last { a[at] == b[at] }
  decreases last
  claim every at in 0..last + 1 { count_above(parents, a, at) == count_above(parents, b, at) }

  if last > 0 { same_above(parents, a, b, last - 1) }
}
