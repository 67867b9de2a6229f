// The terms that the package's claims use. A category is a number, `parents` has each category's
// parent, and a list of counts has how many items are known by exactly each category.

pub spec fn is_tree(parents: [Int]) -> Bool {
  parents.size > 0 and every category in 1..parents.size { 0 <= parents[category] < category }
}

pub spec fn are_counts(parents: [Int], counts: [Int]) -> Bool {
  counts.size == parents.size and every count in counts { count >= 0 }
}

// Whether `inner` is `outer`, or a subcategory of it at any depth.
pub spec fn is_inside(parents: [Int], inner: Int, outer: Int) -> Bool {
  decreases inner
  claim if result { inner >= outer }

  if inner == outer { return true }
  0 < inner < parents.size
    and 0 <= parents[inner] < inner
    and is_inside(parents, parents[inner], outer)
}

// Of two categories whose parents an outline has already listed, whether it lists `first` sooner.
// Each is a name and its parent's number. An outline finishes the latest parent before it goes back
// to an earlier one, and takes siblings in the order of their names' bytes.
pub spec fn goes_before(first: (Text, Int), second: (Text, Int)) -> Bool {
  first.1 > second.1 or (first.1 == second.1 and first.0 < second.0)
}

// Whether the categories are numbered as an outline lists them.
pub spec fn is_outline(names: [Text], parents: [Int]) -> Bool {
  if names.size != parents.size or not is_tree(parents) { return false }
  every category in 1..parents.size {
    every between in parents[category] + 1..category {
      goes_before((names[between], parents[between]), (names[category], parents[category]))
    }
  }
}

// Whether this is the name of a category, and that of its parent.
pub spec fn has_link(names: [Text], parents: [Int], link: (Text, Text)) -> Bool {
  any at in 1..parents.size { names.get(at) == link.0 and names.get(parents[at]) == link.1 }
}

pub spec data Chain { names: List<Text> }

pub spec fn Chain.returns_to(self, name: Str) -> Bool {
  @names.size > 1 and @names[0] == name and @names[@names.size - 1] == name
}

// Whether following one or more of these (category, parent) links can lead from a name back to it.
pub spec fn is_in_cycle(links: [(Text, Text)], name: Str) -> Bool {
  any chain: Chain {
    chain.returns_to(name)
      and every at in 1..chain.names.size { links.has((chain.names[at - 1], chain.names[at])) }
  }
}

pub spec fn depth_of(parents: [Int], category: Int) -> Int {
  decreases category

  if not (0 < category < parents.size and 0 <= parents[category] < category) { return 0 }
  depth_of(parents, parents[category]) + 1
}

// How many items are in a category, including its subcategories.
pub spec fn total_in(parents: [Int], counts: [Int], category: Int) -> Int {
  if counts.size == 0 { return 0 }
  last = counts.size - 1
  total_in(parents, counts[..last], category)
    + if is_inside(parents, last, category) { counts[last] } else { 0 }
}

// How many items some (category, count) entries record under exactly this name.
pub spec fn recorded_as(entries: [(Text, Int)], name: Str) -> Int {
  entries.sum(entry => if entry.0 == name { entry.1 } else { 0 })
}

// One item, with the category that each of two descriptions gives it.
pub spec data Item { detailed: Int, broad: Int }
pub spec data Pairing { items: List<Item> }

// Whether both lists of counts describe exactly these items, and no item's categories disagree.
pub spec fn pairs_off(parents: [Int], detailed: [Int], broad: [Int], items: [Item]) -> Bool {
  (every item in items {
    0 <= item.broad
      and item.detailed < parents.size
      and is_inside(parents, item.detailed, item.broad)
  })
    and (every at, count in detailed { count == items.count(item => item.detailed == at) })
    and (every at, count in broad { count == items.count(item => item.broad == at) })
}

// Whether `detailed` could be the very items that `broad` describes, each known at least as well.
pub spec fn could_detail(parents: [Int], detailed: [Int], broad: [Int]) -> Bool {
  any pairing: Pairing { pairs_off(parents, detailed, broad, pairing.items) }
}

// Whether every category has at least as many items by `more` as by `fewer`.
pub spec fn covers(parents: [Int], more: [Int], fewer: [Int]) -> Bool {
  every at in 0..parents.size { total_in(parents, more, at) >= total_in(parents, fewer, at) }
}

pub spec data Description { counts: List<Int> }

// Whether at least `least` of these items are in the category, whatever they really are.
pub spec fn has_at_least(parents: [Int], counts: [Int], category: Int, least: Int) -> Bool {
  every truth: Description {
    if are_counts(parents, truth.counts) and could_detail(parents, truth.counts, counts) {
      total_in(parents, truth.counts, category) >= least
    }
  }
}

// Whether no more than `limit` of these items can be in the category, whatever they really are.
pub spec fn allows_at_most(parents: [Int], counts: [Int], category: Int, limit: Int) -> Bool {
  every truth: Description {
    if are_counts(parents, truth.counts) and could_detail(parents, truth.counts, counts) {
      total_in(parents, truth.counts, category) <= limit
    }
  }
}

// Whether any description that has all that `a` and `b` put in each category has at least `least`
// items in this one. It may have any total, so there always is such a description.
pub spec fn need_at_least(parents: [Int], a: [Int], b: [Int], category: Int, least: Int) -> Bool {
  every both: Description {
    if are_counts(parents, both.counts)
        and covers(parents, both.counts, a)
        and covers(parents, both.counts, b) {
      total_in(parents, both.counts, category) >= least
    }
  }
}
