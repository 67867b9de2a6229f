# tallies
A Stet package for counts over a tree of categories, where some items are known only by a broad category. A field count might have four ducks, two mallards and three birds that nobody could identify.

Add it to your project with `stet add PATH/TO/THIS/FOLDER field/tallies`, and then:

```stet
import field/tallies { Tally, Tree }

fn main() {
  birds = Tree.new("bird", [("duck", "bird"), ("mallard", "duck"), ("gull", "bird")])
  ana = Tally.new(birds, [("duck", 4), ("mallard", 2), ("bird", 3)])
  ben = Tally.new(birds, [("mallard", 3), ("gull", 2), ("bird", 4)])

  // If they counted different birds:
  Console.print("{ana.add(ben)}")  // 7 bird, 4 duck, 5 mallard, 2 gull

  // If they counted the same birds:
  flock = ana.reconcile(ben)
  Console.print("{flock}")  // 1 bird, 3 duck, 3 mallard, 2 gull
  Console.print("{flock.refines(ana)}")  // true
  Console.print("{flock.coarsen(["duck"])}")  // 3 bird, 6 duck
}
```

Each item is recorded once, under the most specific category that it's known by. So Ana's four ducks don't include her two mallards, and she saw nine birds. demo/main.stet is a longer example, which also handles a conflict.

| Call | What it does |
|-|-|
| `Tree.new(root, links)` | Makes a tree from (category, parent) links, in any order. It fails with a `TreeError` if they don't form a tree under that root. |
| `tree.categories()`, `has(name)`, `parent(name)` | Read the tree. |
| `Tally.new(tree, entries)` | Makes a tally from (category, count) entries. Entries for the same category add up, and a `NegativeCount` is refused. |
| `a.add(b)` | Pools tallies of different items. |
| `a.reconcile(b)` | Merges two descriptions of the same items, or fails with a `Conflict`. To merge more, call it again, in any order. |
| `a.refines(b)` | Says whether `a` could be a more detailed version of `b`. |
| `a.coarsen(categories)` | Moves each item to the nearest of these categories that contains it, or else to the root. |
| `a.coarsen_to_depth(n)` | Does the same with the categories down to `n` levels below the root. |
| `a.count(name)` | The items known by just that category: 4 for Ana's ducks. |
| `a.at_least(name)`, `at_most(name)` | The items that must be in it, and that could be: 6 and 9 for Ana's ducks. |
| `a.total()`, `entries()`, `tree` | The number of items, the counts that aren't 0, and the tree. |

A `Conflict` has the `category` that can't fit, the number of items that are `needed` there, and the smaller number that one description has `room` for. A name that isn't in the tree fails with `UnknownCategory`, mixing trees with `DifferentTrees`, and a total that doesn't fit in an Int with `TooManyItems`. Every failure prints as a sentence.

Tallies share their tree, and each takes 16 bytes for every category in it. Making, combining or comparing tallies takes time in proportion to the size of the tree, however large the counts are. Adding two over a million categories takes about 20 ms.

## What's proved
Here, some items *satisfy* a description if they can be paired off with its items, each with one in the same category or a broader one.

- **Adding** gives each category the sum of its two counts. On one tree, it only fails if the total is too large.
- **Coarsening** keeps the total, and the original items satisfy the result. Each category that's kept has as many items inside it as before, and the others are left with none.
- **`a.refines(b)`** is true exactly when `a`'s items satisfy `b`.
- **Reconciling** on one tree succeeds exactly when some items satisfy both descriptions. The result has the same total as each, and satisfies both. It assumes nothing more: any items that satisfy both also satisfy the result.
- **A conflict is real.** It takes at least `needed` items in the category to hold what both descriptions put there, one of them allows at most `room`, and that's fewer.
- **`at_most`** is never too low.
- No sum overflows, no index is out of range, and every call ends.

meaning.stet defines the terms of these claims, and proofs/ has their lemmas.

## What's only tested
- That `Tree.new` builds the tree that its links describe, and refuses other links, and that different trees are told apart.
- That `Tally.new` puts each count under its name, and that the calls which read or print a tally report it rightly.
- That `at_most`, `needed` and `room` are as tight as they can be, and that no category inside a conflict's also fails to fit.
- That the order of reconciling makes no difference.

The tests compare the package with a model that tries every pairing of items, and run it on trees of a million categories.
