// Lemmas on how a category's total relates to its counts, and to its children's totals.
import ../meaning { are_counts, covers, is_inside, is_tree, total_in }
import ./nesting { child_toward, containers_nest, is_in_one_child, is_in_some_child, root_holds }

// The sum of the totals of a category's children, leaving out those numbered below `from`.
pub spec fn children_total(parents: [Int], counts: [Int], category: Int, from: Int) -> Int {
  decreases parents.size - from

  if from < 1 or from >= parents.size { return 0 }
  children_total(parents, counts, category, from + 1)
    + if parents[from] == category { total_in(parents, counts, from) } else { 0 }
}

proof fn last_count_is_in_one_child(parents: [Int], counts: [Int], category: Int, from: Int) {
  require is_tree(parents), 0 < counts.size <= parents.size, from >= 1
  decreases parents.size - from
  claim children_total(parents, counts, category, from)
    == children_total(parents, counts[..counts.size - 1], category, from)
      + if child_toward(parents, counts.size - 1, category) >= from {
        counts[counts.size - 1]
      } else {
        0
      }

  if from < parents.size {
    last_count_is_in_one_child(parents, counts, category, from + 1)
    is_in_one_child(parents, counts.size - 1, category, from)
  }
}

proof fn no_counts_no_children_total(parents: [Int], counts: [Int], category: Int, from: Int) {
  require counts.size == 0
  decreases parents.size - from
  claim children_total(parents, counts, category, from) == 0

  if from < parents.size {
    no_counts_no_children_total(parents, counts, category, from + 1)
  }
}

// A category's total is its own count plus its children's totals. Its children all come after it,
// so any `from` up to the next number leaves none out. The caller picks the one that its own sum
// starts at: `category + 1` in a backward loop, or 1 to go through all the siblings.
pub proof fn total_splits(parents: [Int], counts: [Int], category: Int, from: Int) {
  require is_tree(parents), counts.size <= parents.size, 1 <= from <= category + 1
  claim total_in(parents, counts, category)
    == (counts.get(category) else 0) + children_total(parents, counts, category, from)

  if counts.size == 0 {
    no_counts_no_children_total(parents, counts, category, from)
  } else {
    total_splits(parents, counts[..counts.size - 1], category, from)
    last_count_is_in_one_child(parents, counts, category, from)
    is_in_some_child(parents, counts.size - 1, category)
  }
}

pub proof fn root_total_is_sum(parents: [Int], counts: [Int]) {
  require is_tree(parents), counts.size <= parents.size
  claim total_in(parents, counts, 0) == counts.sum()

  if counts.size > 0 {
    root_total_is_sum(parents, counts[..counts.size - 1])
    root_holds(parents, counts.size - 1)
  }
}

pub proof fn total_is_in_range(parents: [Int], counts: [Int], category: Int) {
  require every count in counts { count >= 0 }
  claim 0 <= total_in(parents, counts, category) <= counts.sum()

  if counts.size > 0 {
    total_is_in_range(parents, counts[..counts.size - 1], category)
  }
}

pub proof fn count_is_in_total(parents: [Int], counts: [Int], category: Int) {
  require every count in counts { count >= 0 }
  require 0 <= category < counts.size
  claim counts[category] <= total_in(parents, counts, category)

  last = counts.size - 1
  if category < last { count_is_in_total(parents, counts[..last], category) }
}

pub proof fn totals_add_up(parents: [Int], a: [Int], b: [Int], both: [Int], category: Int) {
  require a.size == both.size, b.size == both.size
  require every at, count in both { count == a[at] + b[at] }
  claim both.sum() == a.sum() + b.sum()
  claim total_in(parents, both, category)
    == total_in(parents, a, category) + total_in(parents, b, category)

  if both.size > 0 {
    last = both.size - 1
    totals_add_up(parents, a[..last], b[..last], both[..last], category)
  }
}

// Counts that agree inside a category have the same totals there.
pub proof fn same_inside(parents: [Int], a: [Int], b: [Int], outer: Int, category: Int) {
  require a.size == b.size,
    every at, count in a {
      if is_inside(parents, at, outer) { count == b[at] }
    }

  decreases a.size
  claim if is_inside(parents, category, outer) {
    total_in(parents, a, category) == total_in(parents, b, category)
  }

  if a.size > 0 {
    last = a.size - 1
    same_inside(parents, a[..last], b[..last], outer, category)
    if is_inside(parents, last, category) { containers_nest(parents, last, category, outer) }
  }
}

// A category whose total is 0 has no counts inside it.
pub proof fn empty_inside(parents: [Int], counts: [Int], outer: Int) {
  require every count in counts { count >= 0 }
  require total_in(parents, counts, outer) == 0
  decreases counts.size
  claim every at, count in counts {
    if is_inside(parents, at, outer) { count == 0 }
  }

  if counts.size > 0 { empty_inside(parents, counts[..counts.size - 1], outer) }
}

// If counts only differ inside a category, their sums differ as much as its totals do.
pub proof fn sums_differ_inside(parents: [Int], a: [Int], b: [Int], outer: Int) {
  require a.size == b.size, every at, count in a { is_inside(parents, at, outer) or count == b[at] }
  decreases a.size
  claim a.sum() - b.sum() == total_in(parents, a, outer) - total_in(parents, b, outer)

  if a.size > 0 {
    sums_differ_inside(parents, a[..a.size - 1], b[..b.size - 1], outer)
  }
}

// Changing one count changes the totals of just the categories that it's inside.
pub proof fn one_count_changes(
  parents: [Int],
  before: [Int],
  after: [Int],
  at: Int,
  category: Int,
) {
  require after.size == before.size, at >= 0
  require every other in 0..before.size { other == at or after[other] == before[other] }
  claim total_in(parents, after, category)
    == total_in(parents, before, category)
      + if at < before.size and is_inside(parents, at, category) {
        after[at] - before[at]
      } else {
        0
      }

  if before.size > 0 {
    one_count_changes(parents, before[..before.size - 1], after[..after.size - 1], at, category)
  }
}

// Moving items from a category up to its parent changes no other category's total. A negative
// number moves them down.
pub proof fn moving_up(parents: [Int], before: [Int], after: [Int], child: Int, moved: Int) {
  require is_tree(parents), before.size == parents.size, 0 < child < parents.size
  require after == before
    .with_item_at(child, before[child] - moved)
    .with_item_at(parents[child], before[parents[child]] + moved)
  claim every at in 0..parents.size {
    total_in(parents, after, at)
      == total_in(parents, before, at) - if at == child { moved } else { 0 }
  }

  between = before.with_item_at(child, before[child] - moved)
  prove every at in 0..parents.size {
    total_in(parents, after, at)
      == total_in(parents, before, at) - if at == child { moved } else { 0 }
  } by {
    one_count_changes(parents, before, between, child, at)
    one_count_changes(parents, between, after, parents[child], at)
  }
}

pub spec fn with_more(counts: [Int], category: Int, more: Int) -> List<Int> {
  require 0 <= category < counts.size

  counts.with_item_at(category, counts[category] + more)
}

pub proof fn more_items_cover(parents: [Int], counts: [Int], category: Int, more: Int) {
  require are_counts(parents, counts), 0 <= category < parents.size, more >= 0

  spec after = with_more(counts, category, more)

  claim are_counts(parents, after) and after.sum() == counts.sum() + more
  claim covers(parents, after, counts)
  claim total_in(parents, after, category) == total_in(parents, counts, category) + more
}

proof fn children_total_grows(parents: [Int], counts: [Int], child: Int, from: Int) {
  require every count in counts { count >= 0 }
  require 1 <= from <= child < parents.size
  decreases child - from
  claim children_total(parents, counts, parents[child], from)
    >= children_total(parents, counts, parents[child], child)

  if from < child { children_total_grows(parents, counts, child, from + 1) }
}

proof fn children_total_is_a_count(parents: [Int], counts: [Int], category: Int, from: Int) {
  require every count in counts { count >= 0 }
  decreases parents.size - from
  claim children_total(parents, counts, category, from) >= 0

  if from < parents.size {
    children_total_is_a_count(parents, counts, category, from + 1)
  }
}

// A category's own count and a partial sum of its children's totals are within its total.
pub proof fn children_fit(parents: [Int], counts: [Int], child: Int) {
  require is_tree(parents), are_counts(parents, counts), 0 < child < parents.size
  claim total_in(parents, counts, child) <= children_total(parents, counts, parents[child], child)
  claim counts[parents[child]] + children_total(parents, counts, parents[child], child)
    <= total_in(parents, counts, parents[child])
  claim total_in(parents, counts, parents[child]) <= counts.sum()

  children_total_is_a_count(parents, counts, parents[child], child + 1)
  children_total_grows(parents, counts, child, 1)
  total_splits(parents, counts, parents[child], 1)
}

pub proof fn totals_fix_counts(parents: [Int], a: [Int], b: [Int]) {
  require is_tree(parents), are_counts(parents, a), are_counts(parents, b)
  require covers(parents, a, b), covers(parents, b, a)
  claim a == b

  prove every at in 0..parents.size { a[at] == b[at] } by {
    total_splits(parents, a, at, 1)
    total_splits(parents, b, at, 1)
  }
}
