// The terms that the package's claims use. A category is a number, `parents` has each category's
// parent, and a list of counts has how many items are known by exactly each category. A term that
// reads a tally, a tree or a failure is beside the claims that use it, since it may need private
// fields.

import ./tallies { Allowance }

// Trees

// Whether category 0 is the root, and each other one comes after its parent.
pub spec fn is_tree(parents: [Int]) -> Bool {
  parents.size > 0 and every category in 1..parents.size { 0 <= parents[category] < category }
}

// Whether `inner` is `outer`, or a subcategory of it at any depth.
pub spec fn is_inside(parents: [Int], inner: Int, outer: Int) -> Bool {
  decreases inner
  claim if result { inner >= outer }

  if inner == outer { return true }
  0 < inner < parents.size
    and 0 <= parents[inner] < inner
    and is_inside(parents, parents[inner], outer)
}

// How many levels a category is below the root.
pub spec fn depth_of(parents: [Int], category: Int) -> Int {
  decreases category

  if not (0 < category < parents.size and 0 <= parents[category] < category) { return 0 }
  depth_of(parents, parents[category]) + 1
}

// Of two categories whose parents an outline has already listed, whether it lists `first` sooner.
// Each is a name and its parent's number. An outline finishes the latest parent before it goes back
// to an earlier one, and takes siblings in the order of their names' bytes.
pub spec fn goes_before(first: (Text, Int), second: (Text, Int)) -> Bool {
  first.1 > second.1 or (first.1 == second.1 and first.0 < second.0)
}

// Whether the categories are numbered as an outline lists them.
pub spec fn is_outline(names: [Text], parents: [Int]) -> Bool {
  if names.size != parents.size or not is_tree(parents) { return false }
  every category in 1..parents.size {
    every between in parents[category] + 1..category {
      goes_before((names[between], parents[between]), (names[category], parents[category]))
    }
  }
}

// Whether this is the name of a category, and that of its parent.
pub spec fn has_link(names: [Text], parents: [Int], link: (Text, Text)) -> Bool {
  any at in 1..parents.size { names.get(at) == link.0 and names.get(parents[at]) == link.1 }
}

pub spec data Chain { names: List<Text> }

pub spec fn Chain.returns_to(self, name: Str) -> Bool {
  @names.size > 1 and @names[0] == name and @names[@names.size - 1] == name
}

// Whether following one or more of these (category, parent) links can lead from a name back to it.
pub spec fn is_in_cycle(links: [(Text, Text)], name: Str) -> Bool {
  any chain: Chain {
    chain.returns_to(name)
      and every at in 1..chain.names.size { links.has((chain.names[at - 1], chain.names[at])) }
  }
}

// Counts

pub spec fn are_counts(parents: [Int], counts: [Int]) -> Bool {
  counts.size == parents.size and every count in counts { count >= 0 }
}

// How many items some (category, count) entries record under exactly this name.
pub spec fn recorded_as(entries: [(Text, Int)], name: Str) -> Int {
  entries.sum(entry => if entry.0 == name { entry.1 } else { 0 })
}

// How many items are in a category, including its subcategories.
pub spec fn total_in(parents: [Int], counts: [Int], category: Int) -> Int {
  if counts.size == 0 { return 0 }
  last = counts.size - 1
  total_in(parents, counts[..last], category)
    + if is_inside(parents, last, category) { counts[last] } else { 0 }
}

// Whether every category has at least as many items by `more` as by `fewer`.
pub spec fn covers(parents: [Int], more: [Int], fewer: [Int]) -> Bool {
  every at in 0..parents.size { total_in(parents, more, at) >= total_in(parents, fewer, at) }
}

// The items that are known only by a category that's broader than this one.
pub spec fn count_above(parents: [Int], counts: [Int], category: Int) -> Int {
  decreases category

  if not (0 < category < parents.size and 0 <= parents[category] < category) { return 0 }
  (counts.get(parents[category]) else 0) + count_above(parents, counts, parents[category])
}

// The recorded items that could be in this category.
pub spec fn room_in(parents: [Int], counts: [Int], category: Int) -> Int {
  total_in(parents, counts, category) + count_above(parents, counts, category)
}

// Real items, and what a tally says of them

// One item, with the category that it's really in and the one that it was recorded under.
pub spec data Item { real: Int, recorded: Int }
pub spec data Pairing { items: List<Item> }

// Whether these are all of the recorded items and some of the real ones, and each is really inside
// the category that it was recorded under.
pub spec fn pairs_off(parents: [Int], real: [Int], recorded: [Int], items: [Item]) -> Bool {
  (every item in items {
    0 <= item.recorded and item.real < parents.size and is_inside(parents, item.real, item.recorded)
  })
    and (every at, count in real { count >= items.count(item => item.real == at) })
    and (every at, count in recorded { count == items.count(item => item.recorded == at) })
}

// Whether each recorded item can be paired with a different real one, in its category or inside it.
pub spec fn can_pair(parents: [Int], real: [Int], recorded: [Int]) -> Bool {
  any pairing: Pairing { pairs_off(parents, real, recorded, pairing.items) }
}

// Whether a tally with this allowance may have missed this many items.
pub spec fn may_miss(allowance: Allowance, left_over: Int) -> Bool {
  match allowance {
    :up_to(most) => left_over <= most
    :no_limit => true
  }
}

// Whether each recorded item can be paired with a real one, with no more than the allowance left.
pub spec fn satisfies(parents: [Int], real: [Int], recorded: [Int], allowance: Allowance) -> Bool {
  are_counts(parents, real)
    and can_pair(parents, real, recorded)
    and may_miss(allowance, real.sum() - recorded.sum())
}

// A list of counts for `every` or `any` to range over.
pub spec data Description { counts: List<Int> }

// Whether at least `least` items are in the category, whatever they really are.
pub spec fn has_at_least(
  parents: [Int],
  counts: [Int],
  allowance: Allowance,
  category: Int,
  least: Int,
) -> Bool {
  every truth: Description {
    if satisfies(parents, truth.counts, counts, allowance) {
      total_in(parents, truth.counts, category) >= least
    }
  }
}

// Whether no more than `limit` items can be in the category, whatever they really are.
pub spec fn allows_at_most(
  parents: [Int],
  counts: [Int],
  allowance: Allowance,
  category: Int,
  limit: Int,
) -> Bool {
  every truth: Description {
    if satisfies(parents, truth.counts, counts, allowance) {
      total_in(parents, truth.counts, category) <= limit
    }
  }
}

// Whether all items that satisfy the first description satisfy the second.
pub spec fn is_detail_of(
  parents: [Int],
  detailed: [Int],
  detailed_allowance: Allowance,
  broad: [Int],
  broad_allowance: Allowance,
) -> Bool {
  every truth: Description {
    if satisfies(parents, truth.counts, detailed, detailed_allowance) {
      satisfies(parents, truth.counts, broad, broad_allowance)
    }
  }
}

// Whether any description that has all that `a` and `b` put in each category has at least `least`
// items in this one. It may have any total, so there always is such a description.
pub spec fn need_at_least(parents: [Int], a: [Int], b: [Int], category: Int, least: Int) -> Bool {
  every both: Description {
    if are_counts(parents, both.counts)
        and covers(parents, both.counts, a)
        and covers(parents, both.counts, b) {
      total_in(parents, both.counts, category) >= least
    }
  }
}

// Items that leave

// Whether `stayed` has the real items, less exactly `leaving` of those that are in the category.
pub spec fn stay_behind(
  parents: [Int],
  real: [Int],
  category: Int,
  leaving: Int,
  stayed: [Int],
) -> Bool {
  stayed.size == real.size and stayed.sum() == real.sum() - leaving and every at, count in stayed {
    if is_inside(parents, at, category) { 0 <= count <= real[at] } else { count == real[at] }
  }
}

pub spec data Departure { real: List<Int>, stayed: List<Int> }

// Whether items that satisfy the tally could have exactly `kept` in `category`, once `leaving` of
// those in `from` have left.
pub spec fn could_keep(
  parents: [Int],
  counts: [Int],
  allowance: Allowance,
  from: Int,
  leaving: Int,
  category: Int,
  kept: Int,
) -> Bool {
  any departure: Departure {
    satisfies(parents, departure.real, counts, allowance)
      and stay_behind(parents, departure.real, from, leaving, departure.stayed)
      and total_in(parents, departure.stayed, category) == kept
  }
}

// The recorded items that a category still has once `leaving` items have left `from`. One that's
// inside `from` loses that many, or all that it has. One that contains `from` loses that many, or
// all of its items that could be in `from`. Other branches lose none.
pub spec fn total_after(
  parents: [Int],
  counts: [Int],
  from: Int,
  leaving: Int,
  category: Int,
) -> Int {
  total = total_in(parents, counts, category)
  if is_inside(parents, category, from) {
    max(total - leaving, 0)
  } else if is_inside(parents, from, category) {
    total - min(leaving, room_in(parents, counts, from) - count_above(parents, counts, category))
  } else {
    total
  }
}

// The own count of a category that isn't inside `from`, once `leaving` items have left that. One
// that contains `from` gives up what the nearer ones lack.
pub spec fn count_after(
  parents: [Int],
  counts: [Int],
  from: Int,
  leaving: Int,
  category: Int,
) -> Int {
  own = counts.get(category) else 0
  if not is_inside(parents, from, category) { return own }
  nearer = room_in(parents, counts, from) - count_above(parents, counts, category) - own
  max(own - max(leaving - nearer, 0), 0)
}
