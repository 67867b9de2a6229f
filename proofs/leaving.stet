// Lemmas on what's left when some of a category's items leave.
import ../meaning { are_counts, covers, is_inside, is_tree, stay_behind, total_in }
import ./pairing { containers_nest }
import ./room { count_above, other_branches_cover, room_in }
import ./totals { one_count_changes, total_is_in_range, total_splits }

// The recorded items that a category still has once `leaving` items have left `from`.
pub spec fn total_after(
  parents: [Int],
  counts: [Int],
  from: Int,
  leaving: Int,
  category: Int,
) -> Int {
  total = total_in(parents, counts, category)
  if is_inside(parents, category, from) {
    max(total - leaving, 0)
  } else if is_inside(parents, from, category) {
    total - min(leaving, room_in(parents, counts, from) - count_above(parents, counts, category))
  } else {
    total
  }
}

// The own count of a category that isn't inside `from`, once `leaving` items have left that.
pub spec fn count_after(
  parents: [Int],
  counts: [Int],
  from: Int,
  leaving: Int,
  category: Int,
) -> Int {
  own = counts.get(category) else 0
  if not is_inside(parents, from, category) { return own }
  nearer = room_in(parents, counts, from) - count_above(parents, counts, category) - own
  max(own - max(leaving - nearer, 0), 0)
}

// Whether a category has given up its share of the `wanted` items. They're taken nearest first from
// a chain of categories that leads to the root, whose own counts add up to `on_hand`.
pub spec fn has_given(
  parents: [Int],
  before: [Int],
  after: [Int],
  category: Int,
  wanted: Int,
  on_hand: Int,
) -> Bool {
  own = before.get(category) else 0
  this_far = on_hand - count_above(parents, before, category)
  after.get(category) == max(min(this_far - wanted, own), 0)
    and total_in(parents, after, category)
      == total_in(parents, before, category) - min(wanted, this_far)
}

// Changing a count on the chain from a category to the root changes the totals from there on up.
pub proof fn taking_from(parents: [Int], before: [Int], after: [Int], from: Int, at: Int) {
  require is_tree(parents),
    before.size == parents.size,
    after.size == parents.size,
    0 <= at < parents.size
  require is_inside(parents, from, at), after == before.with_item_at(at, after[at])
  claim every each in 0..parents.size {
    total_in(parents, after, each)
      == total_in(parents, before, each)
        + if each <= at and is_inside(parents, from, each) { after[at] - before[at] } else { 0 }
  }

  claim at == 0 or is_inside(parents, from, parents[at])
  claim every each in parents[at] + 1..at { not is_inside(parents, from, each) }

  prove every each in 0..parents.size {
    total_in(parents, after, each)
      == total_in(parents, before, each)
        + if each <= at and is_inside(parents, from, each) { after[at] - before[at] } else { 0 }
  } by {
    one_count_changes(parents, before, after, at, each)
    containers_nest(parents, from, at, each)
  }

  containers_nest(parents, from, at, parents[at])
  prove every each in parents[at] + 1..at { not is_inside(parents, from, each) } by {
    containers_nest(parents, from, at, each)
  }
}

// Moving items from a category up to its parent changes no other category's total.
pub proof fn moving_up(parents: [Int], before: [Int], after: [Int], child: Int, moved: Int) {
  require is_tree(parents), before.size == parents.size, 0 < child < parents.size
  require after == before
    .with_item_at(child, before[child] - moved)
    .with_item_at(parents[child], before[parents[child]] + moved)
  claim every at in 0..parents.size {
    total_in(parents, after, at)
      == total_in(parents, before, at) - if at == child { moved } else { 0 }
  }

  between = before.with_item_at(child, before[child] - moved)
  prove every at in 0..parents.size {
    total_in(parents, after, at)
      == total_in(parents, before, at) - if at == child { moved } else { 0 }
  } by {
    one_count_changes(parents, before, between, child, at)
    one_count_changes(parents, between, after, parents[child], at)
  }
}

pub proof fn count_is_in_total(parents: [Int], counts: [Int], category: Int) {
  require every count in counts { count >= 0 }
  require 0 <= category < counts.size
  claim counts[category] <= total_in(parents, counts, category)

  last = counts.size - 1
  total_is_in_range(parents, counts[..last], category)
  if category < last { count_is_in_total(parents, counts[..last], category) }
}

pub proof fn earlier_counts_fix_above(parents: [Int], a: [Int], b: [Int], category: Int) {
  require is_tree(parents), a.size == parents.size, b.size == parents.size, category < parents.size
  require every at in 0..category { a[at] == b[at] }
  decreases category
  claim count_above(parents, a, category) == count_above(parents, b, category)

  if category > 0 { earlier_counts_fix_above(parents, a, b, parents[category]) }
}

pub proof fn above_grows(parents: [Int], counts: [Int], inner: Int, outer: Int) {
  require is_tree(parents), are_counts(parents, counts), 0 <= outer < parents.size
  decreases inner
  claim if inner != outer and is_inside(parents, inner, outer) {
    count_above(parents, counts, inner) >= count_above(parents, counts, outer) + counts[outer]
  }

  if 0 < inner < parents.size { above_grows(parents, counts, parents[inner], outer) }
}

// The items that leave are lost to each category that contains `from`, and to no other branch.
proof fn leaving_lowers_totals(
  parents: [Int],
  real: [Int],
  from: Int,
  leaving: Int,
  stayed: [Int],
  category: Int,
) {
  require stay_behind(parents, real, from, leaving, stayed)
  decreases real.size

  spec lost = total_in(parents, real, category) - total_in(parents, stayed, category)

  claim 0 <= lost <= leaving
  claim if is_inside(parents, from, category) { lost == leaving }
  claim is_inside(parents, from, category) or is_inside(parents, category, from) or lost == 0

  if real.size > 0 {
    last = real.size - 1
    leaving_lowers_totals(
      parents,
      real[..last],
      from,
      leaving - (real[last] - stayed[last]),
      stayed[..last],
      category,
    )
    if is_inside(parents, last, from) { containers_nest(parents, last, from, category) }
    if is_inside(parents, last, category) { containers_nest(parents, last, category, from) }
  }
}

pub proof fn enough_stay(
  parents: [Int],
  counts: [Int],
  real: [Int],
  from: Int,
  leaving: Int,
  stayed: [Int],
  category: Int,
) {
  require is_tree(parents),
    are_counts(parents, counts),
    are_counts(parents, real),
    covers(parents, real, counts)
  require 0 <= from < parents.size, 0 <= category < parents.size
  require stay_behind(parents, real, from, leaving, stayed)
  claim 0 <= leaving <= total_in(parents, real, from)
  claim total_in(parents, stayed, category) >= total_after(parents, counts, from, leaving, category)

  leaving_lowers_totals(parents, real, from, leaving, stayed, from)
  leaving_lowers_totals(parents, real, from, leaving, stayed, category)
  total_is_in_range(parents, stayed, from)
  total_is_in_range(parents, stayed, category)
  other_branches_cover(parents, real, counts, from, category)
}
