# Notes

## Open questions about the spec
None.

## Rules that must always hold
A tally's *allowance* is the most items that it may have missed, or no limit. Its *ceiling* is its recorded items plus a numbered allowance. Real items *satisfy* it if each recorded item can be paired with a different real one, in its category or inside it, and no more than the allowance are left over, in any category.

1. Adding two tallies loses no recorded item and invents none: each category ends up with what both had there. The allowances add up, and the real items of both, taken together, satisfy the sum.
2. Coarsening loses no recorded item and invents none, and only moves an item to a category that contains it. It keeps the allowance, and the real items still satisfy the result.
3. A tally is called a more detailed version of another exactly when all items that satisfy the first satisfy the second.
4. Two descriptions are merged exactly when some items satisfy both, unless neither has a limit and the result is too large to count. The result records the fewest items that would do, and has the lower ceiling. The order of merging several changes neither whether they merge nor the result.
5. Items satisfy a merged tally exactly when they satisfy both descriptions. So it makes no item more specific than the evidence allows, and allows nothing that either rules out.
6. When two descriptions conflict, the category that's named really can't fit: they need more items in it than one of them has room for, even with its allowance. Both of those numbers are exact.
7. A tree has just the root and links that it was given, and links are only refused for a fault that they really have.
8. Tallies are only combined or compared if their trees have the same root and links.
9. Recording, reading and listing a tally, or changing its allowance, lose no recorded item, invent none and move none to another name.
10. `at_least` and `at_most` are the fewest and the most items that a category could really have. With no limit there is no most, and `at_most` fails.
11. No input crashes or hangs the caller. A negative count, allowance or depth is a failure that it can catch.
12. No allowance is negative, and every total and every ceiling fits in an Int. A call that would break that fails.
13. Where every allowance is 0, no item is ever taken to have been missed: results have an allowance of 0, and tallies with different totals neither merge nor refine each other.
14. Taking items out removes exactly that many: the ceiling falls by the number, and a tally with no limit still has none. Other branches keep their counts.
15. A number to take out is refused as too large exactly when the category couldn't have had that many.
16. Whichever of the category's real items left, those that stayed satisfy the new tally. So it makes no item more specific than the evidence allows. Each category's least is the fewest that could have stayed.
17. Every tally prints on one line, with no control character, and two tallies on one tree print alike only if they're equal.
18. A program with `must terminate` or `must not panic` can be released whichever calls it makes, and adding the package warns of no loop.

## Other rules
- A category's subcategories need not cover it. So a duck stays a duck even if mallard is the only duck in the tree.
- A name is matched byte for byte, so "Duck" and "duck" are different categories. A name can only be used once in a tree.
- Categories and entries are listed as an outline: each category before its subcategories, and siblings sorted by the bytes of their names.
- Two trees are the same if they have the same root and links, even if they were made separately. A link may be repeated.
- If several entries, or several names to keep, are at fault, the first is reported. An entry with an unknown name and a negative count is reported for its name.
- Asking a tally with no limit for the most of an unknown category is reported for the name.
- If several categories can't fit, a conflict names the last of them in the outline, so none of the others is inside it.
- Items that are taken out come from the category, then from the counts of the broader ones, nearest first, and then from the allowance.
- Those that left may have been in any subcategory, so the recorded items in each one fall by the whole number, or to 0. Items that are no longer certain to be there are kept under a broader name. So "3 mallard, 3 teal" less 2 duck is "2 duck, 1 mallard, 1 teal", and "2 duck, 1 mallard" less 1 duck is "2 duck". The ticket doesn't say which subcategories lose items, so this comes from rule 16.
- Taking items out of a broad category may forget what was ruled out, since a tally can't say "a mallard or a gull". So a category's most can be more than could have stayed.
- Taking items out reports an unknown name first, even for 0 items, then a negative number, and then one that's too large.
- Every tally counts as a more detailed version of itself.
- A failure shows a name in quotes, with any quote, backslash or control character escaped, and cuts it off after 1,000 bytes. The failure's field has the exact name.
