test "categories are listed as an outline, whatever the order of the links" {
  tree = Tree.new("bird", [("teal", "duck"), ("gull", "bird"), ("duck", "bird"), ("eider", "duck")])
  expect tree.categories() == ["bird", "duck", "eider", "teal", "gull"]
  expect tree.parent("teal") == "duck" and tree.parent("bird") is none
  expect tree.has("gull") and not tree.has("Gull")
  expect tree.parent("owl") fails UnknownCategory { name: "owl" }
}

test "a root by itself is a tree, and a link may be repeated" {
  expect Tree.new("bird", []).categories() == ["bird"]
  expect Tree.new("bird", [("duck", "bird"), ("duck", "bird")]).categories() == ["bird", "duck"]
}

test "links that don't make a tree are refused, and the category at fault is named" {
  expect Tree.new("bird", [("bird", "animal")]) fails :root_has_parent("bird")
  expect Tree.new("bird", [
    ("duck", "bird"),
    ("teal", "duck"),
    ("teal", "bird"),
  ]) fails :two_parents("teal")
  expect Tree.new("bird", [("teal", "duck"), ("duck", "brid")]) fails :unknown_parent("brid")
  expect Tree.new("bird", [("duck", "duck")]) fails :cycle("duck")

  // Teal is below the cycle, and isn't part of it.
  expect Tree.new("bird", [("teal", "duck"), ("duck", "fowl"), ("fowl", "duck")]) fails :cycle(
    "duck"
  )
}

type Name = root | a | b | c | d

fn leads_to_root(name: Name, links: [(Name, Name)]) -> Bool {
  var at = name
  for _ in Name.all {
    if links.first_where(link => link.0 == at) is some(link) { at = link.1 }
  }

  at == :root
}

test "exactly the links of a tree are accepted, and each is kept" (links: List<(Name, Name)>) {
  is_tree = links.all(((name, parent)) => {
    name != :root
      and leads_to_root(name, links)
      and links.all(other => other.0 != name or other.1 == parent)
  })

  named: List<(Text, Text)> = links.map(((name, parent)) => ("{name.name}", "{parent.name}"))
  tree = Tree.new("root", named) catch _ {
    expect not is_tree
    return
  }

  expect is_tree
  expect tree.categories().size == 1 + Set.of(named).size
  for (name, parent) in named { expect tree.parent(name) == parent }
  expect tree == Tree.new("root", named.reversed())
}
