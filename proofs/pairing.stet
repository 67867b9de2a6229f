// Hall's marriage theorem, for a tree: each recorded item can be paired with a real one exactly
// when there are at least as many real ones in every category.
import ../meaning {
  Item, Pairing, are_counts, can_pair, covers, is_inside, is_tree, may_miss, pairs_off, satisfies,
  total_in,
}
import ../tallies { Allowance }
import ./nesting { containers_nest, root_holds }
import ./totals { one_count_changes, root_total_is_sum, with_more }

pub proof fn totals_decide(parents: [Int], real: [Int], recorded: [Int], allowance: Allowance) {
  require is_tree(parents), are_counts(parents, recorded)
  claim satisfies(parents, real, recorded, allowance)
    == (are_counts(parents, real)
      and covers(parents, real, recorded)
      and may_miss(allowance, real.sum() - recorded.sum()))

  if are_counts(parents, real) {
    if covers(parents, real, recorded) { covering_pairs_off(parents, real, recorded) }

    prove every pairing: Pairing {
      if pairs_off(parents, real, recorded, pairing.items) { covers(parents, real, recorded) }
    } by {
      pairing_covers(parents, real, recorded, pairing.items)
    }
  }
}

proof fn pairing_covers(parents: [Int], real: [Int], recorded: [Int], items: [Item]) {
  require real.size == parents.size, recorded.size == parents.size
  require pairs_off(parents, real, recorded, items)
  decreases items.size
  claim covers(parents, real, recorded)

  if items.size > 0 {
    item = items[items.size - 1]
    other_real = with_more(real, item.real, -1)
    other_recorded = with_more(recorded, item.recorded, -1)
    pairing_covers(parents, other_real, other_recorded, items[..items.size - 1])
    prove every at in 0..parents.size {
      total_in(parents, real, at) >= total_in(parents, recorded, at)
    } by {
      one_count_changes(parents, real, other_real, item.real, at)
      one_count_changes(parents, recorded, other_recorded, item.recorded, at)
      containers_nest(parents, item.real, item.recorded, at)
    }
  }
}

// Takes a recorded item that has none below it, pairs it with any real item inside its category,
// and does the same with those that are left.
proof fn covering_pairs_off(parents: [Int], real: [Int], recorded: [Int]) {
  require is_tree(parents), are_counts(parents, real), are_counts(parents, recorded)
  require covers(parents, real, recorded)
  decreases recorded.sum()
  claim can_pair(parents, real, recorded)

  if recorded.sum() == 0 {
    // With no items, the empty pairing will do.
    pairing_is_a_witness(parents, real, recorded, Pairing { items: [] })
  } else {
    root_total_is_sum(parents, recorded)
    last_used_decides(parents, recorded, 0)
    outer = last_used(parents, recorded, 0)
    prove last_used(parents, recorded, outer) >= outer
    inner = last_used(parents, real, outer)
    other_real = with_more(real, inner, -1)
    other_recorded = with_more(recorded, outer, -1)
    prove every at in 0..parents.size {
      total_in(parents, other_real, at) >= total_in(parents, other_recorded, at)
    } by {
      one_count_changes(parents, real, other_real, inner, at)
      one_count_changes(parents, recorded, other_recorded, outer, at)
      containers_nest(parents, inner, outer, at)
      root_holds(parents, max(last_used(parents, recorded, at), 0))
    }

    covering_pairs_off(parents, other_real, other_recorded)
    prove every rest: Pairing {
      if pairs_off(parents, other_real, other_recorded, rest.items) {
        can_pair(parents, real, recorded)
      }
    } by {
      pairing_is_a_witness(parents, real, recorded, Pairing {
        items: rest.items + [Item { real: inner, recorded: outer }],
      })
    }
  }
}

// Gives the prover the pairing that `can_pair` asks for.
proof fn pairing_is_a_witness(parents: [Int], real: [Int], recorded: [Int], pairing: Pairing) {
  require pairs_off(parents, real, recorded, pairing.items)
  claim can_pair(parents, real, recorded)
}

// The last category inside this one that has a count of its own, or -1 if there isn't one.
spec fn last_used(parents: [Int], counts: [Int], category: Int) -> Int {
  claim -1 <= result < counts.size
  claim if result >= 0 { counts[result] > 0 and is_inside(parents, result, category) }
  claim every at in result + 1..counts.size {
    counts[at] <= 0 or not is_inside(parents, at, category)
  }

  if counts.size == 0 { return -1 }
  last = counts.size - 1
  if counts[last] > 0 and is_inside(parents, last, category) { return last }
  last_used(parents, counts[..last], category)
}

proof fn last_used_decides(parents: [Int], counts: [Int], category: Int) {
  require every count in counts { count >= 0 }
  claim (last_used(parents, counts, category) >= 0) == (total_in(parents, counts, category) > 0)

  if counts.size > 0 {
    last_used_decides(parents, counts[..counts.size - 1], category)
  }
}
