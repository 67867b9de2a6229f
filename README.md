# tallies
This Stet package keeps counts over a tree of categories, where some items are known only by a broad category. A field count might have four ducks, two mallards and three birds that nobody could identify.

Its main job is to combine such counts. If two people counted different birds, you *add* their tallies. If they counted the same birds, you *reconcile* them, which gives the most specific account that both support, or names a category where they can't both be right.

## Adding and reconciling
Add the package to your project with `stet add PATH/TO/THIS/FOLDER field/tallies`. Each example on this page is a whole program, and the comment after each `print` is what it prints.

```stet
import field/tallies { Tally, Tree }

fn main() {
  birds = Tree.new("bird", [("duck", "bird"), ("mallard", "duck"), ("gull", "bird")])
  ana = Tally.new(birds, [("duck", 4), ("mallard", 2), ("bird", 3)])
  ben = Tally.new(birds, [("mallard", 3), ("gull", 2), ("bird", 4)])

  // If they counted different birds:
  Console.print("{ana.add(ben)}")  // 7 bird, 4 duck, 5 mallard, 2 gull

  // If they counted the same birds:
  flock = ana.reconcile(ben)
  Console.print("{flock}")  // 1 bird, 3 duck, 3 mallard, 2 gull
  Console.print("{flock.refines(ana)}")  // true
  Console.print("{flock.coarsen(["duck"])}")  // 3 bird, 6 duck
}
```

Each item is recorded once, under the most specific category that it's known by. So Ana's four ducks don't include her two mallards, and she saw nine birds. demo/main.stet is a longer example, which also handles a conflict.

## Counts that may have missed some
Two people who count one flock rarely reach the same total. So a tally has an *allowance*, which is the most items that it may have missed: `:up_to(n)` or `:no_limit`. It's `:up_to(0)` until you change it.

```stet
import field/tallies { Tally, Tree }

fn main() {
  birds = Tree.new("bird", [("duck", "bird"), ("mallard", "duck"), ("gull", "bird")])
  ana = Tally.new(birds, [("duck", 50), ("gull", 40)]).with_allowance(:up_to(5))
  ben = Tally.new(birds, [("duck", 18), ("mallard", 30), ("gull", 43)]).with_allowance(:up_to(5))

  // Ana recorded 90 birds, and Ben 91.
  flock = ana.reconcile(ben)
  Console.print("{flock}")  // 20 duck, 30 mallard, 43 gull, and up to 2 more
  Console.print("{flock.total()}")  // 93
  Console.print("{flock.at_least("duck")} to {flock.at_most("duck")}")  // 50 to 52

  // A tally can be made again from its entries and its allowance.
  again = Tally.new(birds, flock.entries()).with_allowance(flock.allowance)
  Console.print("{again == flock}")  // true
}
```

Real items *satisfy* a tally if each recorded item can be paired with a different real one, in its category or inside it, and no more than the allowance are left over. Those may be in any category. The recorded items plus a numbered allowance are the tally's *ceiling*, which is 95 for Ana.

To store a tally, keep both its entries and its allowance, along with the tree's root and links. The entries alone would make a tally that missed nothing.

## Taking out the ones that left
`without` takes a category and a number, and returns a tally of the items that stayed. The category is whatever the watcher could make out as they left, so it needn't be the one that they were recorded under.

```stet
import field/tallies { Tally, TooFewItems, Tree }

fn main() {
  birds = Tree.new("bird", [("duck", "bird"), ("mallard", "duck"), ("gull", "bird")])
  flock = Tally.new(birds, [("duck", 20), ("mallard", 30), ("gull", 43)]).with_allowance(:up_to(2))
  Console.print("{flock.without("mallard", 4)}")  // 20 duck, 26 mallard, 43 gull, and up to 2 more
  Console.print("{flock.without("mallard", 35)}")  // 15 duck, 43 gull, and up to 2 more
  Console.print("{flock.without("gull", 44)}")  // 20 duck, 30 mallard, and up to 1 more
  _ = flock.without("gull", 46) catch TooFewItems(refusal) {
    Console.print("{refusal}")  // can't take 46 out of "gull", which has 45 at most
  }
}
```

The recorded items in the category go first. The rest come off the counts of the broader categories, nearest first, and then off the allowance. Other branches keep their counts.

The items that left may have been in any subcategory, so each of those loses the whole number, or all that it has. Four ducks that fly off might all be mallards, so the flock less 4 duck is also sure of just 26 mallards. A broad count can even grow: "3 mallard, 3 teal" less 2 duck is "2 duck, 1 mallard, 1 teal".

Taking items out of a broad category may forget what was ruled out, since a tally can't say "a mallard or a gull". So `at_most` can be more than could have stayed. "10 mallard, 10 gull" less 4 bird is "4 bird, 6 mallard, 6 gull", which has room for 4 ducks of another kind, though there were none. Later calls go by the new tally alone.

## Calls
The numbers for Ana's ducks are from the first example.

| Call | What it does |
|-|-|
| `Tree.new(root, links)` | Makes a tree from (category, parent) links, in any order. It fails with a `TreeError` if they don't form a tree under that root. |
| `tree.categories()`, `has(name)`, `parent(name)` | Read the tree. Categories are listed as an outline: each before its subcategories, and siblings in the order of their names' bytes. |
| `Tally.new(tree, entries)` | Makes a tally from (category, count) entries. Entries for the same category add up, and a `NegativeCount` is refused. |
| `a.with_allowance(allowance)` | Returns the same tally with this `Allowance` in place of its own. A `NegativeAllowance` is refused. |
| `a.add(b)` | Pools tallies of different items, and adds their allowances. If either has no limit, the result has none. |
| `a.without(name, n)` | Returns a tally of the items that stayed when `n` of that category left. It fails with `TooFewItems` if the category couldn't have had that many, and a `NegativeCount` is refused. |
| `a.reconcile(b)` | Merges two descriptions of the same items, or fails with a `Conflict`. The result records the fewest items that would do, and has the lower ceiling. To merge more, call it again, in any order. |
| `a.refines(b)` | Says whether `a` is a more detailed version of `b`: all items that satisfy `a` satisfy `b`. Every tally refines itself. |
| `a.coarsen(categories)` | Moves each item to the nearest of these categories that contains it, or else to the root. It keeps the allowance. |
| `a.coarsen_to_depth(n)` | Does the same with the categories down to `n` levels below the root. A `NegativeDepth` is refused. To check a depth beforehand, call `Depth.of(n)`, which is none if it's negative. |
| `a.count(name)` | Counts the items that are known by just that category: 4 for Ana's ducks. |
| `a.at_least(name)`, `at_most(name)` | Count the items that must be in it, and that could be: 6 and 9 for Ana's ducks. `at_most` includes the allowance, and fails with `NoLimit` if that has none. |
| `a.total()`, `entries()` | Return the number of recorded items, and the counts that aren't 0, in the outline's order. |
| `a.allowance`, `tree` | Hold the allowance and the tree. |

## Failures
Every failure prints as a sentence, on one line. If several entries or several names are at fault, the first is reported.

- A `Conflict` has the `category` that can't fit, the number of items that are `needed` there, and the smaller number that one description has `room` for, with its allowance. If several categories can't fit, it names the last in the outline, so none of the others is inside it. A tally with no limit always has room.
- `TooFewItems` has the `category`, the number that was `asked` for, and the `most` that it could have. A tally with no limit always has enough.
- `UnknownCategory` has a `name` that isn't in the tree.
- `DifferentTrees` means that two tallies' trees differ in their root or their links. Trees that agree in those are the same, even if they were made separately.
- `TooManyItems` means that a total or a ceiling wouldn't fit in an Int. Two descriptions with no limit never conflict, but they can fail in this way.

If three descriptions don't merge, another order may name another category, or fail with `TooManyItems` first.

## Printing
A tally prints on one line. A name is put in double quotes if it's empty, or has a comma or any character that a failure escapes: a double quote, a backslash, a control character, a line or paragraph separator, or a mark that changes the direction of text. Inside the quotes it's escaped as in a failure, but never cut off, as in `3 "Gull, Herring", 2 Ross's Gull, 1 "teal\x0a9 swan"`.

The line is for people to read, so store a tally as above, and compare with `==`, which needs equal trees and allowances too. `entries` has the exact names.

## Time and memory
Tallies share their tree, and each takes 16 bytes for every category in it. Making, combining or comparing tallies, or taking items out, takes time in proportion to the size of the tree, however large the numbers are. Adding two over a million categories takes about 20 ms. `at_most` takes time in proportion to its category's depth.

## Many checklists on a large tree
A tally's cost goes by the size of its tree, however few entries it has. On 17,000 categories, keeping 5,000 checklists of 30 entries as tallies takes 1.3 GB. Making and pooling 100,000 takes 12 s, where one tally of all their entries takes 0.12 s. So keep each checklist as its entries and its allowance, and make one tally of them when you need it.

Entries carry no allowance, so add the allowances up yourself, and give the sum to `with_allowance`. If any checklist has no limit, the sum has none. Refuse a negative allowance first, since the sum could hide it.

```stet
import field/tallies { Allowance, NegativeAllowance, Tally, TooManyItems, Tree }

data Checklist { entries: List<(Text, Int)>, allowance: Allowance }

fn pool(birds: Tree, checklists: [Checklist]) -> Tally {
  var entries = List<(Text, Int)>(), allowance: Allowance = :up_to(0)
  for checklist in checklists {
    entries.extend(checklist.entries)
    allowance = match (allowance, checklist.allowance) {
      (_, :up_to(missed)) if missed < 0 => fail NegativeAllowance { allowance: missed }
      (:up_to(sum), :up_to(missed)) => :up_to(sum.checked_add(missed) else fail TooManyItems {})
      else => :no_limit
    }
  }

  Tally.new(birds, entries).with_allowance(allowance)
}

fn main() {
  birds = Tree.new("bird", [("duck", "bird"), ("gull", "bird")])
  lake = Checklist { entries: [("duck", 4), ("bird", 1)], allowance: :up_to(2) }
  shore = Checklist { entries: [("duck", 1), ("gull", 6)], allowance: :up_to(3) }
  Console.print("{pool(birds, [lake, shore])}")  // 1 bird, 5 duck, 6 gull, and up to 5 more
}
```

That gives the same tally as pooling with `add`, so it's for checklists of different items. Two that describe the same items still need a tally each, and `reconcile`. Then pool the merged tally's entries and allowance in their place.

## Strict programs
A program with `must terminate`, `must not panic` or both can be released whichever calls it makes, and `stet add` warns of no loop.

## What's proved
The compiler proves these for every tree and every tally.

- **A tree is what you gave it.** It has your root and links and no others, and lists each name once, as an outline. Links are only refused for a fault that they really have. Tallies are only combined or compared if their trees have the same root and links.
- **A tally keeps what you recorded.** Making one, reading it or changing its allowance loses no item, invents none and moves none. Its entries and its allowance make an equal tally.
- **`at_least` and `at_most` are exact.** They're the fewest and the most that a category could have, among all items that satisfy the tally.
- **Adding loses and invents nothing.** Each category's counts add up, and so do the allowances. The real items of both tallies, taken together, satisfy the sum.
- **Reconciling says just what both descriptions say.** Items satisfy the result exactly when they satisfy both. It records the fewest items that would do, and has the lower ceiling. The order of two or three descriptions changes neither whether they merge nor the result.
- **A conflict is real.** Two descriptions only conflict if no items satisfy both. The category that's named is the last that can't fit, and both numbers are exact.
- **Taking items out keeps what's certain.** The counts fall as described above, and the ceiling falls by the number. Whichever of the category's items left, those that stayed satisfy the result, and `at_least` is the fewest that could have stayed.
- **Coarsening only forgets detail.** It keeps the total, the allowance and the number inside each category that's kept. Items that satisfied the original satisfy the result.
- **`a.refines(b)` is exact.** It's true just when all items that satisfy `a` satisfy `b`.
- **Every call returns or fails,** and a call on a tally only fails for a reason that this page gives. Nothing panics, not even printing, so no sum overflows and no index is out of range.

The proofs say nothing about time, running out of memory, or more categories than a Map can hold.

The exact claims are at the top of each function, and laws.stet has those that compare several calls. To judge them, read the terms that they use: meaning.stet, the short spec functions beside the claims, and the tree's one-line getters. You needn't read proofs/.

## What's only tested
Tests check these, and no proof does.

- Tallies and failures print as this page says. A tally is one line with no control character, and two on one tree only print alike if they're equal.
- Of several faults in some entries, or several unknown names, the first is reported.
- Tallies with different trees or allowances aren't equal.
- The examples on this page print what they show, and `pool` gives the same tally as `add`.
- A separate program with `must terminate` or `must not panic` is released.
- `at_most` takes time by its category's depth, and not by the tree's size.
- A million categories take neither quadratic time nor too much stack, even with the largest allowance, or the largest number to take out.

The tests also compare the package with a model that tries every pairing of items, with and without allowances, and every way that some could leave. It shares no definitions with the claims, so it checks those too.
