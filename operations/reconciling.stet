// Merging two descriptions of the same items, or finding where they conflict.
part of tallies

// Merges two descriptions of the same items, such as two people's counts of one flock. The result
// has all the detail of both, and no more. It records the fewest items that would do, and its
// ceiling is the lower of theirs.
pub fn Tally.reconcile(self, other: Tally) -> Tally fails DifferentTrees | Conflict | TooManyItems {
  claim (fails DifferentTrees) == (@tree != other.tree)

  // Items satisfy the result exactly when they satisfy both descriptions.
  claim if succeeds {
    result.tree == @tree and every truth: Description {
      result.allows(truth.counts) == (@allows(truth.counts) and other.allows(truth.counts))
    }
  }

  // What's recorded satisfies both, and any other items that do are at least as many.
  claim if succeeds { @allows(result.counts) and other.allows(result.counts) }
  claim if succeeds { result.total() >= max(@total(), other.total()) }
  claim if succeeds {
    every truth: Description {
      if @allows(truth.counts) and other.allows(truth.counts) {
        truth.counts.sum() >= result.total()
      }
    }
  }

  // The ceiling is the lower of the two.
  claim if succeeds {
    result.has_limit() == (@has_limit() or other.has_limit()) and every total: Int {
      result.may_total(total) == (@may_total(total) and other.may_total(total))
    }
  }

  // If any items satisfy both, they're merged, unless there's no limit and they're too many to
  // count.
  claim every truth: Description {
    if @tree == other.tree and @allows(truth.counts) and other.allows(truth.counts) {
      succeeds or (fails TooManyItems and truth.counts.sum() > Int.max_value())
    }
  }

  claim if fails TooManyItems(_) { not @has_limit() and not other.has_limit() }
  claim if fails Conflict(_) { @has_limit() or other.has_limit() }
  claim if fails Conflict(conflict) {
    any at in 0..@tree.size() {
      conflict.is_real(self, other, at)
        and conflict.is_exact(self, other, at)
        and all_fit_after(self, other, at)
    }
  }

  if not @tree.matches(other.tree) { fail DifferentTrees {} }

  parents = @tree.parents()
  (own_room, other_room) = (@rooms(), other.rooms())
  var counts = List<Count>.filled(parents.size, 0)
  var needed_below = List<i128>.filled(parents.size, 0)
  for category in reverse 0..parents.size {
    invariant every at, below in needed_below {
      below == children_need(parents, @counts, other.counts, at, max(category, at + 1))
    }

    // A finished category holds just the items that its subcategories don't account for.
    invariant every at in category..parents.size {
      counts[at] == own_need(parents, @counts, other.counts, at)
    }

    invariant every at in category..parents.size { has_room(self, other, at) }

    // Both tallies may be describing the same items here, so this is a maximum and not a sum. But
    // an item can't be in two subcategories, so what those need does add up.
    needed = max(needed_below[category], i128(max(@totals[category], other.totals[category])))
    limit = lower_limit(
      @allowance.on_top_of(own_room[category]),
      other.allowance.on_top_of(other_room[category]),
    )

    if limit is some(room) and needed > room {
      proof conflict_is_right(self, other, category, needed, room)
      proof shared_items_fit(self, other, category)
      proof room_rules_out_conflicts(self, other, category)
      fail Conflict { category: @tree.categories()[category], needed, room }
    }

    proof need_fits(self, other, category)
    counts[category] = Int(needed - needed_below[category])
    if category > 0 { needed_below[parents[category]] += needed }
  }

  proof shared_items_fit(self, other, 0)
  proof merge_total_is_needed(self, other, counts)

  // A total that's too large has already been a conflict, unless neither tally has a limit.
  total = Int.of(needed_below[0] + counts[0]) else fail TooManyItems {}
  allowance: Allowance = match lower_limit(@ceiling(), other.ceiling()) {
    some(ceiling) => :up_to(ceiling - total)
    none => :no_limit
  }

  merged = Tally.of_counts(@tree, counts, allowance)
  proof merge_allows_what_both_do(self, other, merged)
  merged
}

// The `room` of every category, in one pass.
fn Tally.rooms(self) -> List<Count> {
  claim result.size == @tree.size()
  claim every at, room in result { room == room_in(@tree.parents(), @counts, at) }
  claim every room in result { room <= @total() }

  var rooms: List<Count> = [@total()]
  for category in 1..@tree.size() {
    invariant every at, room in rooms { room == room_in(@tree.parents(), @counts, at) }

    proof room_is_in_range(@tree.parents(), @counts, category)
    parent = @tree.parents()[category]
    in_siblings = @totals[parent] - @counts[parent] - @totals[category]
    rooms.push(rooms[parent] - in_siblings)
  }

  rooms
}

// Whether the conflict's numbers are true of the category with this number, and rule out a merge.
spec fn Conflict.is_real(self, a: Tally, b: Tally, at: Int) -> Bool {
  parents = a.tree.parents()
  a.tree.categories().get(at) == @category
    and @needed > @room
    and need_at_least(parents, a.counts, b.counts, at, @needed)
    and (allows_at_most(parents, a.counts, a.allowance, at, @room)
      or allows_at_most(parents, b.counts, b.allowance, at, @room))
}

// Whether `needed` is the fewest items that would do, and each tally can fill all of `room`.
spec fn Conflict.is_exact(self, a: Tally, b: Tally, at: Int) -> Bool {
  parents = a.tree.parents()
  not need_at_least(parents, a.counts, b.counts, at, @needed + 1)
    and not allows_at_most(parents, a.counts, a.allowance, at, @room - 1)
    and not allows_at_most(parents, b.counts, b.allowance, at, @room - 1)
}

// Whether every category that comes after this one in the outline can fit.
spec fn all_fit_after(a: Tally, b: Tally, at: Int) -> Bool {
  every later in at + 1..a.tree.size() {
    every conflict: Conflict { not conflict.is_real(a, b, later) }
  }
}
