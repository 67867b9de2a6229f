// Lemmas on which categories are inside which.
import ../meaning { is_inside, is_tree }

pub proof fn root_holds(parents: [Int], category: Int) {
  require is_tree(parents), 0 <= category < parents.size
  decreases category
  claim is_inside(parents, category, 0)

  if category > 0 { root_holds(parents, parents[category]) }
}

// The categories that contain `inner` form a chain.
pub proof fn containers_nest(parents: [Int], inner: Int, outer: Int, other: Int) {
  require is_inside(parents, inner, outer)
  decreases inner
  claim if other <= outer {
    is_inside(parents, inner, other) == is_inside(parents, outer, other)
  }

  if inner != outer { containers_nest(parents, parents[inner], outer, other) }
}

// The child of `outer` that `inner` is inside, or 0 if there isn't one.
pub spec fn child_toward(parents: [Int], inner: Int, outer: Int) -> Int {
  decreases inner
  claim result == 0 or (0 <= outer < result <= inner and result < parents.size)

  if not (0 < inner < parents.size and 0 <= parents[inner] < inner) { return 0 }
  if parents[inner] == outer { inner } else { child_toward(parents, parents[inner], outer) }
}

pub proof fn is_in_some_child(parents: [Int], inner: Int, outer: Int) {
  require is_tree(parents), 0 <= inner < parents.size
  decreases inner
  claim (child_toward(parents, inner, outer) > 0)
    == (inner != outer and is_inside(parents, inner, outer))

  if inner > 0 { is_in_some_child(parents, parents[inner], outer) }
}

pub proof fn is_in_one_child(parents: [Int], inner: Int, outer: Int, child: Int) {
  require is_tree(parents), 0 <= inner < parents.size, 0 < child < parents.size
  decreases inner
  claim (child_toward(parents, inner, outer) == child)
    == (parents[child] == outer and is_inside(parents, inner, child))

  if inner > 0 { is_in_one_child(parents, parents[inner], outer, child) }
}
