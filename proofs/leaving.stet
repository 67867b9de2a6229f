// Lemmas on what's left when some of a category's items leave.
import ../meaning {
  Departure, are_counts, could_keep, count_above, covers, is_inside, is_tree, may_miss, stay_behind,
  total_after, total_in,
}
import ../tallies { Allowance }
import ./nesting { containers_nest }
import ./pairing { totals_decide }
import ./room { above_grows, other_branches_cover }
import ./totals { empty_inside, one_count_changes, same_inside, sums_differ_inside }

// Whether a category has given up its share of the `wanted` items. They're taken nearest first from
// a chain of categories that leads to the root, whose own counts add up to `on_hand`.
pub spec fn has_given(
  parents: [Int],
  before: [Int],
  after: [Int],
  category: Int,
  wanted: Int,
  on_hand: Int,
) -> Bool {
  own = before.get(category) else 0
  this_far = on_hand - count_above(parents, before, category)
  after.get(category) == max(min(this_far - wanted, own), 0)
    and total_in(parents, after, category)
      == total_in(parents, before, category) - min(wanted, this_far)
}

// Changing a count on the chain from a category to the root changes the totals from there on up.
pub proof fn taking_from(parents: [Int], before: [Int], after: [Int], from: Int, at: Int) {
  require is_tree(parents),
    before.size == parents.size,
    after.size == parents.size,
    0 <= at < parents.size
  require is_inside(parents, from, at), after == before.with_item_at(at, after[at])
  claim every each in 0..parents.size {
    total_in(parents, after, each)
      == total_in(parents, before, each)
        + if each <= at and is_inside(parents, from, each) { after[at] - before[at] } else { 0 }
  }

  claim at == 0 or is_inside(parents, from, parents[at])
  claim every each in parents[at] + 1..at { not is_inside(parents, from, each) }
}

// The items that leave are lost to each category that contains `from`, and to no other branch.
proof fn leaving_lowers_totals(
  parents: [Int],
  real: [Int],
  from: Int,
  leaving: Int,
  stayed: [Int],
  category: Int,
) {
  require stay_behind(parents, real, from, leaving, stayed)
  decreases real.size

  spec lost = total_in(parents, real, category) - total_in(parents, stayed, category)

  claim 0 <= lost <= leaving
  claim if is_inside(parents, from, category) { lost == leaving }
  claim is_inside(parents, from, category) or is_inside(parents, category, from) or lost == 0

  if real.size > 0 {
    last = real.size - 1
    leaving_lowers_totals(
      parents,
      real[..last],
      from,
      leaving - (real[last] - stayed[last]),
      stayed[..last],
      category,
    )
    if is_inside(parents, last, from) { containers_nest(parents, last, from, category) }
  }
}

pub proof fn enough_stay(
  parents: [Int],
  counts: [Int],
  real: [Int],
  from: Int,
  leaving: Int,
  stayed: [Int],
  category: Int,
) {
  require is_tree(parents),
    are_counts(parents, counts),
    are_counts(parents, real),
    covers(parents, real, counts)
  require 0 <= from < parents.size, 0 <= category < parents.size
  require stay_behind(parents, real, from, leaving, stayed)
  claim 0 <= leaving <= total_in(parents, real, from)
  claim total_in(parents, stayed, category) >= total_after(parents, counts, from, leaving, category)

  leaving_lowers_totals(parents, real, from, leaving, stayed, category)
  other_branches_cover(parents, real, counts, from, category)
}

// One way to take this many items out of a category, if it has them.
spec fn thinned(parents: [Int], counts: [Int], category: Int, leaving: Int) -> List<Int> {
  decreases counts.size
  claim result.size == counts.size

  if counts.size == 0 { return [] }
  last = counts.size - 1
  taken = if is_inside(parents, last, category) { min(counts[last], leaving) } else { 0 }
  thinned(parents, counts[..last], category, leaving - taken) + [counts[last] - taken]
}

proof fn thinning_takes_them(parents: [Int], counts: [Int], category: Int, leaving: Int) {
  require every count in counts { count >= 0 }
  require 0 <= leaving <= total_in(parents, counts, category)
  decreases counts.size
  claim stay_behind(parents, counts, category, leaving, thinned(parents, counts, category, leaving))

  if counts.size > 0 {
    last = counts.size - 1
    taken = if is_inside(parents, last, category) { min(counts[last], leaving) } else { 0 }
    thinning_takes_them(parents, counts[..last], category, leaving - taken)
  }
}

// If enough were recorded in `from`, the items may be just as they were recorded, and those that
// leave may come from `category` first.
pub proof fn recorded_items_could_leave(
  parents: [Int],
  counts: [Int],
  allowance: Allowance,
  from: Int,
  leaving: Int,
  category: Int,
) {
  require is_tree(parents), are_counts(parents, counts), may_miss(allowance, 0)
  require 0 <= from < parents.size, 0 <= category < parents.size
  require 0 <= leaving <= total_in(parents, counts, from)
  claim could_keep(
    parents,
    counts,
    allowance,
    from,
    leaving,
    category,
    total_after(parents, counts, from, leaving, category),
  )

  first = if is_inside(parents, category, from) { category } else { from }
  early = min(leaving, total_in(parents, counts, first))
  between = thinned(parents, counts, first, early)
  thinning_takes_them(parents, counts, first, early)
  leaving_lowers_totals(parents, counts, first, early, between, from)
  leaving_lowers_totals(parents, counts, first, early, between, category)

  // The others leave from anywhere in `from`.
  stayed = thinned(parents, between, from, leaving - early)
  thinning_takes_them(parents, between, from, leaving - early)  // It still has enough.
  leaving_lowers_totals(parents, between, from, leaving - early, stayed, category)
  prove every at in 0..parents.size {
    if is_inside(parents, at, first) { is_inside(parents, at, from) }
  } by {
    containers_nest(parents, at, first, from)
  }

  above_grows(parents, counts, from)
  departure_is_a_witness(parents, counts, allowance, from, leaving, category, Departure {
    real: counts,
    stayed,
  })
}

// If too few were recorded in `from`, the items that stay may be just those that `rest` records.
pub proof fn broader_items_could_leave(
  parents: [Int],
  counts: [Int],
  allowance: Allowance,
  from: Int,
  leaving: Int,
  rest: [Int],
  category: Int,
) {
  require is_tree(parents), are_counts(parents, counts), are_counts(parents, rest)
  require 0 <= from < parents.size, 0 <= category < parents.size
  require leaving > total_in(parents, counts, from)
  require may_miss(allowance, rest.sum() + leaving - counts.sum())
  require every at in 0..parents.size {
    total_in(parents, rest, at) == total_after(parents, counts, from, leaving, at)
  }

  claim could_keep(
    parents,
    counts,
    allowance,
    from,
    leaving,
    category,
    total_in(parents, rest, category),
  )

  // Those that leave are all that were recorded in `from`, and as many more as it takes.
  recorded = range_list(0, parents.size)
    .map(at => if is_inside(parents, at, from) { counts[at] } else { rest[at] })
  real = recorded.with_item_at(from, counts[from] + leaving - total_in(parents, counts, from))
  same_inside(parents, recorded, counts, from, from)
  one_count_changes(parents, recorded, real, from, from)
  empty_inside(parents, rest, from)
  sums_differ_inside(parents, real, rest, from)

  // So `rest` is what stays of `real`, and `real` has all that was recorded.
  prove stay_behind(parents, real, from, leaving, rest)
  prove every at in 0..parents.size {
    total_in(parents, real, at) >= total_in(parents, counts, at)
  } by {
    same_inside(parents, recorded, counts, from, at)
    leaving_lowers_totals(parents, real, from, leaving, rest, at)
  }

  departure_is_a_witness(parents, counts, allowance, from, leaving, category, Departure {
    real,
    stayed: rest,
  })
}

// Gives the prover the departure that `could_keep` asks for.
proof fn departure_is_a_witness(
  parents: [Int],
  counts: [Int],
  allowance: Allowance,
  from: Int,
  leaving: Int,
  category: Int,
  departure: Departure,
) {
  require is_tree(parents), are_counts(parents, counts), are_counts(parents, departure.real)
  require covers(parents, departure.real, counts),
    may_miss(allowance, departure.real.sum() - counts.sum())
  require stay_behind(parents, departure.real, from, leaving, departure.stayed)
  claim could_keep(
    parents,
    counts,
    allowance,
    from,
    leaving,
    category,
    total_in(parents, departure.stayed, category),
  )

  totals_decide(parents, departure.real, counts, allowance)
}
