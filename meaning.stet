// The terms that the package's claims use. A category is a number, `parents` has each category's
// parent, and a list of counts has how many items are known by exactly each category.

pub spec fn is_tree(parents: [Int]) -> Bool {
  parents.size > 0 and every category in 1..parents.size { 0 <= parents[category] < category }
}

pub spec fn are_counts(parents: [Int], counts: [Int]) -> Bool {
  counts.size == parents.size and every count in counts { count >= 0 }
}

// Whether `inner` is `outer`, or a subcategory of it at any depth.
pub spec fn is_inside(parents: [Int], inner: Int, outer: Int) -> Bool {
  decreases inner
  claim if result { inner >= outer }

  if inner == outer { return true }
  0 < inner < parents.size
    and 0 <= parents[inner] < inner
    and is_inside(parents, parents[inner], outer)
}

// How many items are in a category, including its subcategories.
pub spec fn total_in(parents: [Int], counts: [Int], category: Int) -> Int {
  if counts.size == 0 { return 0 }
  last = counts.size - 1
  total_in(parents, counts[..last], category)
    + if is_inside(parents, last, category) { counts[last] } else { 0 }
}
