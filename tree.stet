// A tree of named categories, which the rest of the package refers to by number.

import ./meaning {
  Chain, depth_of, goes_before, has_link, is_in_cycle, is_inside, is_outline, is_tree,
}
import ./proofs/outline { outlines_agree }
import ./quoting { quoted }

// Category 0 is the root, and every other category comes after its parent. So a forward loop meets
// parents first, a backward loop meets children first, and nothing has to recurse.
pub type Tree { layout: Frozen<Layout> }

Tree is Equal

type Layout { names: List<Text>, numbers: Map<Text, Size>, parents: List<Size> }
  claim is_tree(@parents) and @names.size == @parents.size
  claim is_outline(@names, @parents) and @parents[0] == 0
  // The index has every name, and no others. So no two categories have the same name.
  claim every number, name in @names { @numbers.get(name) == number }
  claim every name, number in @numbers { @names.get(number) == name }

Layout is Equal

// Why some links don't make a tree. Each case holds the name of the category that's at fault.
pub type TreeError = root_has_parent(Text) | two_parents(Text) | unknown_parent(Text) | cycle(Text)

TreeError is Shown {
  fn text(self) -> LogLine {
    match self {
      :root_has_parent(name) => "{quoted(name)} is the root, so it can't have a parent"
      :two_parents(name) => "{quoted(name)} has two different parents"
      :unknown_parent(name) => "{quoted(name)} is given as a parent, but isn't in the tree"
      :cycle(name) => "{quoted(name)} is inside itself"
    }
  }
}

// Whether the links really have this fault. No tree's links have any of them.
spec fn TreeError.is_real(self, root: Str, links: [(Text, Text)]) -> Bool {
  match self {
    :root_has_parent(name) => name == root and any link in links { link.0 == name }
    :two_parents(name) => any a in links {
      any b in links { a.0 == name and b.0 == name and a.1 != b.1 }
    }
    :unknown_parent(name) => name != root
      and (any link in links { link.1 == name })
      and (every link in links { link.0 != name })
    :cycle(name) => is_in_cycle(links, name)
  }
}

pub data UnknownCategory { name: Text }

UnknownCategory is Shown {
  fn text(self) -> LogLine { "the tree has no category {quoted(@name)}" }
}

// Makes a tree from its root and a (category, parent) link for each other category. The order of
// the links makes no difference.
pub fn Tree.new(root: Str, links: [(Text, Text)]) -> Tree fails TreeError {
  // The tree has this root and all of these links, and no others.
  claim if succeeds {
    result.categories()[0] == root
      and every link: (Text, Text) { result.has_link(link) == links.has(link) }
  }

  claim if fails TreeError(error) { error.is_real(root, links) }

  parent_of = parents_by_name(root, links)
  prove every name, parent in parent_of { links.has((name, parent)) }
  layout = lay_out(root, parent_of)
  for name, _ in parent_of {
    if not layout.numbers.has(name) {
      fail why_unreached(name, parent_of, proof_only(layout.numbers))
    }
  }

  Tree { layout: Frozen.of(layout) }
}

fn parents_by_name(root: Str, links: [(Text, Text)]) -> Map<Text, Text> fails TreeError {
  claim if succeeds {
    not result.has(root)
      and every link: (Text, Text) { (result.get(link.0) == link.1) == links.has(link) }
  }

  claim if fails TreeError(error) { error.is_real(root, links) }

  var parent_of = Map<Text, Text>()
  for done, (name, parent) in links {
    invariant every link: (Text, Text) {
      (parent_of.get(link.0) == link.1) == links[..done].has(link)
    }

    if name == root { fail :root_has_parent(name) }
    if parent_of.put(name, parent) is some(earlier) and earlier != parent {
      prove links.has((name, earlier)) and links.has((name, parent))
      fail :two_parents(name)
    }
  }

  parent_of
}

fn children_by_name(parent_of: Map<Text, Text>) -> Map<Text, List<Text>> {
  claim every parent, children in result { are_children(children, parent, parent_of) }
  claim every name, parent in parent_of {
    result.get(parent) is some(children) and children.has(name)
  }

  var children_of = Map<Text, List<Text>>()
  for name, parent in parent_of {
    invariant every each, children in children_of { are_children(children, each, parent_of) }
    invariant every _, children in children_of {
      every child in children { not _rest.has(child) }
    }

    invariant every child, its_parent in parent_of {
      _rest.has(child) or (children_of.get(its_parent) is some(children) and children.has(child))
    }

    children_of.get_or_insert(parent, []).push(name)
  }

  children_of
}

spec fn are_children(children: [Text], parent: Str, parent_of: Map<Text, Text>) -> Bool {
  every at, child in children {
    parent_of.get(child) == parent and every earlier in 0..at { children[earlier] != child }
  }
}

// Numbers the categories that can be reached from the root, depth first. Siblings are sorted, so
// that the same links in another order make an equal tree.
fn lay_out(root: Str, parent_of: Map<Text, Text>) -> Layout {
  proved require not parent_of.has(root)
  claim result.names[0] == root
  claim every at in 1..result.names.size {
    parent_of.get(result.names[at]) == result.names[result.parents[at]]
  }

  claim every name, parent in parent_of {
    if result.numbers.has(parent) { result.numbers.has(name) }
  }

  var children_of = children_by_name(parent_of)
  var names = List<Text>(), numbers = Map<Text, Size>(), parents = List<Size>()
  var waiting: List<(Text, Size)> = [(root, 0)]
  while waiting.pop() is some((name, parent)) {
    decreases (children_of.size, waiting.size)
    invariant every each, children in children_of { are_children(children, each, parent_of) }

    // What's numbered so far is an outline of some of the links, with its index.
    invariant names.size == parents.size
    invariant if names.is_empty() {
      waiting.size == 1 and waiting[0].0 == root and waiting[0].1 == 0
    } else {
      is_tree(parents) and names[0] == root and parents[0] == 0
    }

    invariant names.is_empty() or is_outline(names, parents)
    invariant every at in 1..names.size { parent_of.get(names[at]) == names[parents[at]] }
    invariant every known, at in numbers { names.get(at) == known }
    invariant every at, known in names { numbers.get(known) == at }

    // The stack holds children of those categories, and will pop them in the outline's order.
    invariant names.is_empty() or every entry in waiting {
      entry.1 < names.size and parent_of.get(entry.0) == names[entry.1]
    }

    invariant every upper, entry in waiting {
      every lower in 0..upper { goes_before(entry, waiting[lower]) }
    }

    invariant every entry in waiting {
      every at in entry.1 + 1..names.size { goes_before((names[at], parents[at]), entry) }
    }

    // No link is forgotten.
    invariant every child, its_parent in parent_of {
      if numbers.get(its_parent) is some(at) {
        numbers.has(child) or waiting.has((child, at))
      } else {
        children_of.get(its_parent) is some(children) and children.has(child)
      }
    }

    number = names.size
    if children_of.swap_remove(name) is some(children) {
      spec below = waiting
      last_first = children.sorted().reversed()
      for done, child in last_first {
        invariant waiting == below + last_first[..done].map(each => (each, number))

        waiting.push((child, number))
      }
    }

    numbers[name] = number
    names.push(name)
    parents.push(parent)
  }

  Layout { names, numbers, parents }
}

// Follows the parents of a category that doesn't lead to the root, until they run out or repeat.
fn why_unreached(
  start: Str,
  parent_of: Map<Text, Text>,
  reached: ProofOnly<Map<Text, Size>>,
) -> TreeError {
  proved require parent_of.has(start) and not reached.has(start)
  proved require every name, parent in parent_of {
    if reached.has(parent) { reached.has(name) }
  }

  claim match result {
    :cycle(name) => any chain: Chain {
      chain.returns_to(name) and follows_parents(chain, parent_of)
    }
    :unknown_parent(name) => not reached.has(name)
      and not parent_of.has(name)
      and any _, parent in parent_of { parent == name }
    else => false
  }

  var unvisited = Set.of(parent_of.keys()), name: Text = start
  spec var path: List<Text> = [start]
  while unvisited.swap_remove(name) {
    decreases unvisited.size
    invariant path.size > 0
      and path[path.size - 1] == name
      and follows_parents(Chain { names: path }, parent_of)
    invariant every each, _ in parent_of { unvisited.has(each) or path[..path.size - 1].has(each) }
    invariant every each in unvisited { parent_of.has(each) }
    invariant not reached.has(name)
    invariant name == start or any _, parent in parent_of { parent == name }

    name = parent_of[name]
    spec path = path + [name]
  }

  spec cycle = Chain { names: path[(path.find(name) else 0)..] }
  prove if parent_of.has(name) { cycle.returns_to(name) and follows_parents(cycle, parent_of) }
  if parent_of.has(name) { :cycle(name) } else { :unknown_parent(name) }
}

spec fn follows_parents(chain: Chain, parent_of: Map<Text, Text>) -> Bool {
  every at in 1..chain.names.size { parent_of.get(chain.names[at - 1]) == chain.names[at] }
}

// Lists the categories as an outline would: each one before its subcategories, which are sorted.
pub fn Tree.categories(self) -> [Text] { @layout.names }

pub fn Tree.has(self, category: Str) -> Bool {
  claim result == @categories().has(category)

  @layout.numbers.has(category)
}

// Returns none for the root.
pub fn Tree.parent(self, category: Str) -> Str? fails UnknownCategory {
  claim succeeds == @has(category)
  claim if fails UnknownCategory(unknown) { unknown.name == category }
  claim if succeeds { (result is none) == (category == @categories()[0]) }
  claim if succeeds and result is some(parent) { @has_link((category, parent)) }

  number = @number(category)
  if number == 0 { none } else { @layout.names[@layout.parents[number]] }
}

internal spec fn Tree.has_link(self, link: (Text, Text)) -> Bool {
  has_link(@categories(), @parents(), link)
}

internal fn Tree.number(self, category: Str) -> Size fails UnknownCategory {
  claim succeeds == @has(category)
  claim if succeeds { @categories().get(result) == category }
  claim if fails UnknownCategory(unknown) { unknown.name == category }

  @layout.numbers.get(category) else fail UnknownCategory { name: category }
}

// Whether one of these names is that of the category with this number.
internal spec fn Tree.is_among(self, number: Int, names: [Text]) -> Bool {
  any name in names { @layout.numbers.get(name) is some(found) and found == number }
}

internal fn Tree.size(self) -> Size { @layout.parents.size }

// The number of each category's parent. The root has none, and its entry is always 0.
internal fn Tree.parents(self) -> [Size] { @layout.parents }

// How many levels each category is below the root.
internal fn Tree.depths(self) -> List<Int> {
  claim result.size == @size() and every at, depth in result { depth == depth_of(@parents(), at) }

  var depths: List<Int> = [0]
  for category in 1..@size() {
    invariant depths.size == category

    depths.push(depths[@parents()[category]] + 1)
  }

  depths
}

// Whether each category is this one, or a subcategory of it at any depth.
internal fn Tree.inside(self, outer: Size) -> List<Bool> {
  claim result.size == @size()
  claim every at, is_in in result { is_in == is_inside(@parents(), at, outer) }

  var inside: List<Bool> = [outer == 0]
  for category in 1..@size() {
    inside.push(category == outer or inside[@parents()[category]])
  }

  inside
}

// The same as `==`, but much faster, since it leaves out the index of names.
internal fn Tree.matches(self, other: Tree) -> Bool {
  claim result == (self == other)

  @parents() == other.parents() and @categories() == other.categories()
}

// Two trees are equal exactly when they have the same root and links, however they were made.
pub proof fn links_decide_equality(a: Tree, b: Tree) {
  claim (a == b)
    == (a.categories()[0] == b.categories()[0]
      and every link: (Text, Text) { a.has_link(link) == b.has_link(link) })

  if a.categories()[0] == b.categories()[0]
      and every link: (Text, Text) { a.has_link(link) == b.has_link(link) } {
    outlines_agree(
      a.categories(),
      a.parents(),
      b.categories(),
      b.parents(),
      max(a.size(), b.size()),
    )
  }
}
