# tallies
A Stet package for counts over a tree of categories, where some items are known only by a broad category. A field count might have four ducks, two mallards and three birds that nobody could identify.

Add it to your project with `stet add PATH/TO/THIS/FOLDER field/tallies`, and then:

```stet
import field/tallies { Tally, Tree }

fn main() {
  birds = Tree.new("bird", [("duck", "bird"), ("mallard", "duck"), ("gull", "bird")])
  ana = Tally.new(birds, [("duck", 4), ("mallard", 2), ("bird", 3)])
  ben = Tally.new(birds, [("mallard", 3), ("gull", 2), ("bird", 4)])

  // If they counted different birds:
  Console.print("{ana.add(ben)}")  // 7 bird, 4 duck, 5 mallard, 2 gull

  // If they counted the same birds:
  flock = ana.reconcile(ben)
  Console.print("{flock}")  // 1 bird, 3 duck, 3 mallard, 2 gull
  Console.print("{flock.refines(ana)}")  // true
  Console.print("{flock.coarsen(["duck"])}")  // 3 bird, 6 duck
}
```

Each item is recorded once, under the most specific category that it's known by. So Ana's four ducks don't include her two mallards, and she saw nine birds. demo/main.stet is a longer example, which also handles a conflict.

## Counts that may have missed some
Two people who count one flock rarely reach the same total. So a tally has an *allowance*, which is the most items that it may have missed: `:up_to(n)` or `:no_limit`. It's `:up_to(0)` until you change it.

```stet
ana = Tally.new(birds, [("duck", 50), ("gull", 40)]).with_allowance(:up_to(5))
ben = Tally.new(birds, [("duck", 18), ("mallard", 30), ("gull", 43)]).with_allowance(:up_to(5))

// Ana recorded 90 birds, and Ben 91.
flock = ana.reconcile(ben)
Console.print("{flock}")  // 20 duck, 30 mallard, 43 gull, and up to 2 more
Console.print("{flock.total()}")  // 93
Console.print("{flock.at_least("duck")} to {flock.at_most("duck")}")  // 50 to 52
```

Real items *satisfy* a tally if each recorded item can be paired with a different real one, in its category or inside it, and no more than the allowance are left over. Those may be in any category. The recorded items plus a numbered allowance are the tally's *ceiling*, which is 95 for Ana.

To store a tally, keep both its entries and its allowance, along with the tree's root and links. The entries alone would make a tally that missed nothing.

```stet
(entries, allowance) = (flock.entries(), flock.allowance)
again = Tally.new(birds, entries).with_allowance(allowance)
Console.print("{again == flock}")  // true
```

## Taking out the ones that left
`without` takes a category and a number, and returns a tally of the items that stayed. The category is whatever the watcher could make out as they left, so it needn't be the one that they were recorded under.

```stet
// The flock is 20 duck, 30 mallard, 43 gull, and up to 2 more.
Console.print("{flock.without("mallard", 4)}")  // 20 duck, 26 mallard, 43 gull, and up to 2 more
Console.print("{flock.without("mallard", 35)}")  // 15 duck, 43 gull, and up to 2 more
Console.print("{flock.without("gull", 44)}")  // 20 duck, 30 mallard, and up to 1 more
_ = flock.without("gull", 46) catch TooFewItems(refusal) {
  Console.print("{refusal}")  // can't take 46 out of "gull", which has 45 at most
}
```

The recorded items in the category go first. The rest come off the counts of the broader categories, nearest first, and then off the allowance. Other branches keep their counts.

The items that left may have been in any subcategory, so each of those loses the whole number, or all that it has. Four ducks that fly off might all be mallards, so the flock less 4 duck is also sure of just 26 mallards. A broad count can even grow: "3 mallard, 3 teal" less 2 duck is "2 duck, 1 mallard, 1 teal".

## Calls
The numbers for Ana's ducks are from the first example.

| Call | What it does |
|-|-|
| `Tree.new(root, links)` | Makes a tree from (category, parent) links, in any order. It fails with a `TreeError` if they don't form a tree under that root. |
| `tree.categories()`, `has(name)`, `parent(name)` | Read the tree. |
| `Tally.new(tree, entries)` | Makes a tally from (category, count) entries. Entries for the same category add up, and a `NegativeCount` is refused. |
| `a.with_allowance(allowance)` | Returns the same tally with this `Allowance` in place of its own. A `NegativeAllowance` is refused. |
| `a.add(b)` | Pools tallies of different items, and adds their allowances. If either has no limit, the result has none. |
| `a.without(name, n)` | Returns a tally of the items that stayed when `n` of that category left. It fails with `TooFewItems` if the category couldn't have had that many, and a `NegativeCount` is refused. |
| `a.reconcile(b)` | Merges two descriptions of the same items, or fails with a `Conflict`. The result records the fewest items that would do, and has the lower ceiling. To merge more, call it again, in any order. |
| `a.refines(b)` | Says whether `a` is a more detailed version of `b`: all items that satisfy `a` satisfy `b`. |
| `a.coarsen(categories)` | Moves each item to the nearest of these categories that contains it, or else to the root. It keeps the allowance. |
| `a.coarsen_to_depth(n)` | Does the same with the categories down to `n` levels below the root. A `NegativeDepth` is refused. |
| `a.count(name)` | The items known by just that category: 4 for Ana's ducks. |
| `a.at_least(name)`, `at_most(name)` | The items that must be in it, and that could be: 6 and 9 for Ana's ducks. `at_most` includes the allowance, and fails with `NoLimit` if that has none. |
| `a.total()`, `entries()` | The number of recorded items, and the counts that aren't 0. |
| `a.allowance`, `tree` | The allowance and the tree. |

A `Conflict` has the `category` that can't fit, the number of items that are `needed` there, and the smaller number that one description has `room` for, with its allowance. `TooFewItems` has the `category`, the number that was `asked` for, and the `most` that it could have. A tally with no limit always has room, and always has enough. A name that isn't in the tree fails with `UnknownCategory`, mixing trees with `DifferentTrees`, and a total or a ceiling that doesn't fit in an Int with `TooManyItems`. Every failure prints as a sentence, on one line.

A tally prints on one line too. A name is put in double quotes if it's empty, or has a comma or any character that a failure escapes: a double quote, a backslash, a control character, a line or paragraph separator, or a mark that changes the direction of text. Inside the quotes it's escaped as in a failure, but never cut off, as in `3 "Gull, Herring", 2 Ross's Gull, 1 "teal\x0a9 swan"`. `entries` has the exact names. The line is for people to read, so store a tally as above, and compare with `==`, which needs equal allowances too.

Tallies share their tree, and each takes 16 bytes for every category in it. Making, combining or comparing tallies, or taking items out, takes time in proportion to the size of the tree, however large the numbers are. Adding two over a million categories takes about 20 ms. `at_most` takes time in proportion to its category's depth.

## Many checklists on a large tree
A tally's cost goes by the size of its tree, however few entries it has. On 17,000 categories, keeping 5,000 checklists of 30 entries as tallies takes 1.3 GB. Making and pooling 100,000 takes 12 s, where one tally of all their entries takes 0.12 s. So keep each checklist as its entries and its allowance, and make one tally of them when you need it.

Entries carry no allowance, so add the allowances up yourself, and give the sum to `with_allowance`. If any checklist has no limit, the sum has none. Refuse a negative allowance first, since the sum could hide it.

```stet
import field/tallies { Allowance, NegativeAllowance, Tally, TooManyItems, Tree }

data Checklist { entries: List<(Text, Int)>, allowance: Allowance }

fn pool(birds: Tree, checklists: [Checklist]) -> Tally {
  var entries = List<(Text, Int)>(), allowance: Allowance = :up_to(0)
  for checklist in checklists {
    entries.extend(checklist.entries)
    allowance = match (allowance, checklist.allowance) {
      (_, :up_to(missed)) if missed < 0 => fail NegativeAllowance { allowance: missed }
      (:up_to(sum), :up_to(missed)) => :up_to(sum.checked_add(missed) else fail TooManyItems {})
      else => :no_limit
    }
  }

  Tally.new(birds, entries).with_allowance(allowance)
}
```

That gives the same tally as pooling with `add`, so it's for checklists of different items. Two that describe the same items still need a tally each, and `reconcile`. Then pool the merged tally's entries and allowance in their place.

## Strict programs
A program with `must terminate`, `must not panic` or both can be released whichever calls it makes, and `stet add` warns of no loop.

## What's proved
- **A tree** has the root and the links that it was given, and no others, and `categories`, `has` and `parent` report them. Links are only refused for a fault that they really have, at the category that's named.
- **The outline** that `categories` returns has each name once, depth first, with siblings in the order of their bytes.
- **Two trees are equal** exactly when they have the same root and links, and a call fails with `DifferentTrees` exactly when they aren't.
- **`Tally.new`** succeeds exactly when every name is in the tree, no count is negative and the total fits. Then `count` gives each name the sum of its entries, `total` gives the sum of them all, and the allowance is 0.
- **`with_allowance`** succeeds exactly when the allowance isn't negative and any ceiling fits, and changes nothing else. No tally has a negative allowance, or a ceiling that doesn't fit.
- **A refusal is for a real fault.** An `UnknownCategory` has a name that the call was given and the tree lacks, and a `NegativeCount` has one of the negative entries, or the name and number that `without` was given. A `NegativeAllowance` or a `NegativeDepth` has the one that was given. From `Tally.new`, `TooManyItems` means that the positive counts add up to more than an Int holds.
- **`entries`** lists each count that isn't 0 once, under its own name, in the outline's order. Passing that list to `Tally.new`, and then the allowance to `with_allowance`, makes an equal tally.
- **`at_least` and `at_most`** are exact. Any items that satisfy the tally have a number between the two in that category, and both limits can be reached. For a name in the tree, `at_most` fails exactly when the allowance has no limit.
- **Adding** gives each category the sum of its two counts, and adds the allowances, or has no limit if either has none. Items that satisfy one tally, together with items that satisfy the other, satisfy the sum. On one tree, it only fails if the total or the ceiling is too large.
- **Taking items out** lowers the ceiling by exactly the number, and a tally with no limit still has none. The recorded items in the category, and in each subcategory, fall by the number or to 0. The broader counts give up what's lacking, nearest first, and other branches keep theirs. Taking out 0 gives an equal tally.
- **The items that stayed satisfy the result** of `without`, if all the items satisfied the tally before. It doesn't matter which of the category's items left.
- **After `without`, `at_least` is the fewest that could have stayed** in each category. But `at_most` can be more than could have stayed, since a tally can't say "a mallard or a gull". "10 mallard, 10 gull" less 4 bird is "4 bird, 6 mallard, 6 gull", which has room for 4 ducks of another kind, though there were none. Later calls go by the new tally alone.
- **`without` fails** exactly when the name is unknown, the number is negative, or the tally doesn't allow that many in the category. It reports the first of those that applies, and the `most` in `TooFewItems` is exact.
- **Coarsening** keeps the total and the allowance, and any items that satisfy the original satisfy the result. Each category that's kept has as many recorded items inside it as before. No other has a count of its own, except the root. `coarsen_to_depth` fails exactly when the depth is negative.
- **`a.refines(b)`** is true exactly when all items that satisfy `a` satisfy `b`.
- **Reconciling** on one tree succeeds exactly when some items satisfy both descriptions, with one exception. Two with no limit never conflict, but fail with `TooManyItems` if it takes more items than an Int holds to satisfy both.
- **Items satisfy a merged tally** exactly when they satisfy both descriptions. Its own recorded items satisfy both, and no fewer would. Its ceiling is the lower of the two, and it has no limit only if neither has one.
- **With allowances of 0,** a merged tally has the same total as each description and an allowance of 0, and a tally only refines one with the same total.
- **The order of reconciling** two or three descriptions changes neither whether they merge nor the merged tally. Swapping two gives the same conflict, but with three, another order may name another category, or fail with `TooManyItems` first.
- **A conflict is real, and its numbers are exact.** `needed` is the fewest items in the category that could hold what both descriptions put there. `room` is the most that the stricter of them allows, and that's fewer. No later category in the outline has that problem, so none inside this one does.
- **Every call returns or fails,** whatever it's given. Nothing in the package panics, not even printing, so no sum overflows and no index is out of range.

The proofs say nothing about time, running out of memory, or more categories than a Map can hold. To judge what's claimed, read the definitions that the claims use: meaning.stet, the spec functions beside the claims, and the tree's one-line getters. The counts that `without` leaves are defined at the top of proofs/leaving.stet and proofs/room.stet. The rest of proofs/ is lemmas, and laws.stet has the rules that compare several calls on tallies.

## What's only tested
- How a tally or a failure prints. That includes that a tally is one line with no control character, and that two on one tree only print alike if they're equal.
- That of several faults in some entries, or several unknown names, the first is reported.
- That tallies with different allowances aren't equal.
- That the `pool` above gives the same tally as `add`.
- That a separate program with `must terminate` or `must not panic` is released.
- That `at_most` takes time by its category's depth, and not by the tree's size.
- That a million categories take neither quadratic time nor too much stack, even with the largest allowance, or the largest number to take out.

The tests also compare the package with a model that tries every pairing of items, with and without allowances, and every way that some could leave. It shares no definitions with the claims, so it checks those too.
