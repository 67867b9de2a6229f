// Hall's marriage theorem, for a tree: each recorded item can be paired with a real one exactly
// when there are at least as many real ones in every category.
import ../meaning {
  Item, Pairing, are_counts, can_pair, covers, is_inside, is_tree, may_miss, pairs_off, satisfies,
  total_in,
}
import ../tallies { Allowance }
import ./totals { one_count_changes, root_holds, root_total_is_sum, total_is_in_range }

pub proof fn totals_decide(parents: [Int], real: [Int], recorded: [Int], allowance: Allowance) {
  require is_tree(parents), are_counts(parents, recorded)
  claim satisfies(parents, real, recorded, allowance)
    == (are_counts(parents, real)
      and covers(parents, real, recorded)
      and may_miss(allowance, real.sum() - recorded.sum()))

  if are_counts(parents, real) {
    if covers(parents, real, recorded) { covering_pairs_off(parents, real, recorded) }

    prove every pairing: Pairing {
      if pairs_off(parents, real, recorded, pairing.items) { covers(parents, real, recorded) }
    } by {
      pairing_covers(parents, real, recorded, pairing.items)
    }
  }
}

proof fn pairing_covers(parents: [Int], detailed: [Int], broad: [Int], items: [Item]) {
  require detailed.size == parents.size, broad.size == parents.size
  require pairs_off(parents, detailed, broad, items)
  decreases items.size
  claim covers(parents, detailed, broad)

  if items.size > 0 {
    item = items[items.size - 1]
    other_detailed = one_fewer(detailed, item.detailed)
    other_broad = one_fewer(broad, item.broad)
    pairing_covers(parents, other_detailed, other_broad, items[..items.size - 1])
    prove every at in 0..parents.size {
      total_in(parents, detailed, at) >= total_in(parents, broad, at)
    } by {
      one_count_changes(parents, detailed, other_detailed, item.detailed, at)
      one_count_changes(parents, broad, other_broad, item.broad, at)
      containers_nest(parents, item.detailed, item.broad, at)
    }
  }
}

// Takes a broad item that has none below it, pairs it with any detailed item inside its category,
// and does the same with those that are left.
proof fn covering_pairs_off(parents: [Int], detailed: [Int], broad: [Int]) {
  require is_tree(parents), are_counts(parents, detailed), are_counts(parents, broad)
  require covers(parents, detailed, broad)
  decreases broad.sum()
  claim can_pair(parents, detailed, broad)

  if broad.sum() == 0 {
    // With no items, the empty pairing will do.
    shows(parents, detailed, broad, Pairing { items: [] })
  } else {
    root_total_is_sum(parents, broad)
    last_used_decides(parents, broad, 0)
    outer = last_used(parents, broad, 0)
    prove last_used(parents, broad, outer) >= outer
    inner = last_used(parents, detailed, outer)
    other_detailed = one_fewer(detailed, inner)
    other_broad = one_fewer(broad, outer)
    prove every at in 0..parents.size {
      total_in(parents, other_detailed, at) >= total_in(parents, other_broad, at)
    } by {
      one_count_changes(parents, detailed, other_detailed, inner, at)
      one_count_changes(parents, broad, other_broad, outer, at)
      containers_nest(parents, inner, outer, at)
      root_holds(parents, max(last_used(parents, broad, at), 0))
    }

    covering_pairs_off(parents, other_detailed, other_broad)
    prove every rest: Pairing {
      if pairs_off(parents, other_detailed, other_broad, rest.items) {
        can_pair(parents, detailed, broad)
      }
    } by {
      shows(parents, detailed, broad, Pairing {
        items: rest.items + [Item { detailed: inner, broad: outer }],
      })
    }
  }
}

proof fn shows(parents: [Int], detailed: [Int], broad: [Int], pairing: Pairing) {
  require pairs_off(parents, detailed, broad, pairing.items)
  claim can_pair(parents, detailed, broad)
}

spec fn one_fewer(counts: [Int], at: Int) -> List<Int> {
  require 0 <= at < counts.size

  counts.with_item_at(at, counts[at] - 1)
}

// The last category inside this one that has a count of its own, or -1 if there isn't one.
spec fn last_used(parents: [Int], counts: [Int], category: Int) -> Int {
  claim -1 <= result < counts.size
  claim if result >= 0 { counts[result] > 0 and is_inside(parents, result, category) }
  claim every at in result + 1..counts.size {
    counts[at] <= 0 or not is_inside(parents, at, category)
  }

  if counts.size == 0 { return -1 }
  last = counts.size - 1
  if counts[last] > 0 and is_inside(parents, last, category) { return last }
  last_used(parents, counts[..last], category)
}

proof fn last_used_decides(parents: [Int], counts: [Int], category: Int) {
  require every count in counts { count >= 0 }
  claim (last_used(parents, counts, category) >= 0) == (total_in(parents, counts, category) > 0)

  if counts.size > 0 {
    last_used_decides(parents, counts[..counts.size - 1], category)
  }
}

// The categories that contain `inner` form a chain.
pub proof fn containers_nest(parents: [Int], inner: Int, outer: Int, other: Int) {
  require is_inside(parents, inner, outer)
  decreases inner
  claim if other <= outer {
    is_inside(parents, inner, other) == is_inside(parents, outer, other)
  }

  if inner != outer { containers_nest(parents, parents[inner], outer, other) }
}
