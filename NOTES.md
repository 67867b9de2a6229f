# Notes

## Open questions about the spec
None.

## Rules that must always hold
README.md says what a tally's *allowance* and *ceiling* are, and when real items *satisfy* it.

1. A tree has just the root and links that it was given, and links are only refused for a fault that they really have. Tallies are only combined or compared if their trees have the same root and links.
2. Recording, reading and listing a tally, or changing its allowance, lose no recorded item, invent none and move none to another name.
3. `at_least` and `at_most` are the fewest and the most items that a category could really have. With no limit there is no most, and `at_most` fails.
4. Adding two tallies loses no recorded item and invents none: each category ends up with what both had there. The allowances add up, and the real items of both, taken together, satisfy the sum.
5. Taking items out removes exactly that many: the ceiling falls by the number, a tally with no limit still has none, and other branches keep their counts. Whichever of the category's real items left, those that stayed satisfy the new tally, and each category's least is the fewest that could have stayed. A number is refused as too large exactly when the category couldn't have had that many.
6. Coarsening loses no recorded item and invents none, and only moves an item to a category that contains it. It keeps the allowance, and the real items still satisfy the result.
7. A tally is called a more detailed version of another exactly when all items that satisfy the first satisfy the second.
8. Two descriptions are merged exactly when some items satisfy both, unless neither has a limit and the result is too large to count. Items satisfy the result exactly when they satisfy both, so it records the fewest items that would do, has the lower ceiling, and makes no item more specific than the evidence allows. The order of merging several changes neither whether they merge nor the result.
9. When two descriptions conflict, the category that's named really can't fit: they need more items in it than one of them has room for, even with its allowance. Both of those numbers are exact.
10. No input crashes or hangs the caller. A negative count, allowance or depth, or a total or a ceiling that wouldn't fit in an Int, is a failure that it can catch, so no tally has one.
11. A program with `must terminate` or `must not panic` can be released whichever calls it makes, and adding the package warns of no loop.
12. Every tally prints on one line, with no control character, and two tallies on one tree print alike only if they're equal.

## Other rules
- A category's subcategories need not cover it. So a duck stays a duck even if mallard is the only duck in the tree.
- A name is matched byte for byte, so "Duck" and "duck" are different categories. A name can only be used once in a tree, but a link may be repeated.
- An unknown name is reported before anything else that's wrong with its entry or its call: a negative count, a number that's too large to take out, or `at_most` with no limit. It's reported even with a count of 0.
- A failure shows a name in quotes, and cuts it off with `...` after 1,000 bytes. The failure's field has the exact name.
