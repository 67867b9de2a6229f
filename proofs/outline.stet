// A root and its links have only one outline, which is why trees can be compared by their lists.
import ../meaning { has_link, is_outline }

pub spec fn are_distinct(names: [Text]) -> Bool {
  every at, name in names {
    every earlier in 0..at { names[earlier] != name }
  }
}

pub proof fn outlines_agree(a: [Text], a_parents: [Int], b: [Text], b_parents: [Int], end: Int) {
  require is_outline(a, a_parents), are_distinct(a), is_outline(b, b_parents), are_distinct(b)
  require a[0] == b[0], 1 <= end <= max(a.size, b.size)
  require every at in 1..a.size { has_link(b, b_parents, (a[at], a[a_parents[at]])) }
  require every at in 1..b.size { has_link(a, a_parents, (b[at], b[b_parents[at]])) }
  decreases end
  claim end <= min(a.size, b.size)
  claim every at in 1..end { a[at] == b[at] and a_parents[at] == b_parents[at] }

  // If they listed different categories next, then each of those would go before the other.
  if end > 1 { outlines_agree(a, a_parents, b, b_parents, end - 1) }
}
