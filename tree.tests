test "categories are listed as an outline, whatever the order of the links" {
  tree = Tree.new("bird", [("teal", "duck"), ("gull", "bird"), ("duck", "bird"), ("eider", "duck")])
  expect tree.categories() == ["bird", "duck", "eider", "teal", "gull"]
  expect tree.parent("teal") == "duck" and tree.parent("bird") is none
  expect tree.has("gull") and not tree.has("Gull")
  expect tree.parent("owl") fails UnknownCategory { name: "owl" }
}

// Another order would come from ignoring case, accents or spaces, reading numbers, putting short
// names first, or comparing UTF-16. The two spellings of é are different names.
const names_in_byte_order: List<Text> = [
  "",
  " duck",
  "10",
  "9",
  "Duck",
  "Teal",
  "_",
  "duck",
  "duck ",
  "ducks",
  "e\u{301}",
  "teal",
  "\u{e9}",
  "\u{ff5e}",
  "\u{1f986}",
]

test "siblings are sorted by the bytes of their names" {
  var links: List<(Text, Text)> = names_in_byte_order.map(name => (name, "bird"))
  if each(false, true) { links.reverse() }
  expect Tree.new("bird", links).categories()[1..] == names_in_byte_order
}

// Lists a category and all that's inside it. It takes its order from the list above, with no sort.
fn outline(category: Str, links: [(Text, Text)]) -> List<Text> {
  var listed: List<Text> = [category]
  for name in names_in_byte_order {
    if links.any(link => link.0 == name and link.1 == category) { listed += outline(name, links) }
  }

  listed
}

test "any tree is listed as an outline" (picks: List<(u8, u8)>) {
  var unused = copy names_in_byte_order, used: List<Text> = ["bird"], links = List<(Text, Text)>()
  for (name_pick, parent_pick) in picks.first_items(unused.size) {
    name = unused.remove(name_pick % unused.size)
    links.push((name, used[parent_pick % used.size]))
    used.push(name)
  }

  tree = Tree.new("bird", links)
  expect tree.categories() == outline("bird", links)
  expect tree == Tree.new("bird", links.reversed())
}

test "a root by itself is a tree, and a link may be repeated" {
  expect Tree.new("bird", []).categories() == ["bird"]
  expect Tree.new("bird", [("duck", "bird"), ("duck", "bird")]).categories() == ["bird", "duck"]
}

test "links that don't make a tree are refused, and the category at fault is named" {
  expect Tree.new("bird", [("bird", "animal")]) fails :root_has_parent("bird")
  expect Tree.new("bird", [
    ("duck", "bird"),
    ("teal", "duck"),
    ("teal", "bird"),
  ]) fails :two_parents("teal")
  expect Tree.new("bird", [("teal", "duck"), ("duck", "brid")]) fails :unknown_parent("brid")
  expect Tree.new("bird", [("duck", "duck")]) fails :cycle("duck")

  // Teal is below the cycle, and isn't part of it.
  expect Tree.new("bird", [("teal", "duck"), ("duck", "fowl"), ("fowl", "duck")]) fails :cycle(
    "duck"
  )
}

type Name = root | a | b | c | d

fn leads_to_root(name: Name, links: [(Name, Name)]) -> Bool {
  var at = name
  for _ in Name.all {
    if links.first_where(link => link.0 == at) is some(link) { at = link.1 }
  }

  at == :root
}

test "exactly the links of a tree are accepted, and each is kept" (links: List<(Name, Name)>) {
  is_tree = links.all(((name, parent)) => {
    name != :root
      and leads_to_root(name, links)
      and links.all(other => other.0 != name or other.1 == parent)
  })

  named: List<(Text, Text)> = links.map(((name, parent)) => ("{name.name}", "{parent.name}"))
  tree = Tree.new("root", named) catch _ {
    expect not is_tree
    return
  }

  expect is_tree
  expect tree.categories().size == 1 + Set.of(named).size
  for (name, parent) in named { expect tree.parent(name) == parent }
  expect tree == Tree.new("root", named.reversed())
}
