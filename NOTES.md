# Notes

## Open questions about the spec
- **Does a category's list of subcategories cover all of it?** The spec doesn't say, and we assume that it may not. So a duck stays a duck even if mallard is the only duck in the tree, since calling it a mallard would go beyond the evidence.
- **Can a description miss some of the items?** We assume that it can't, since the spec speaks of "the same items". Two descriptions with different totals conflict. A counter who may have missed some can record them under the root.
- **Should a printed tally quote its names?** We assume not, since "4 duck, 2 mallard" reads best. But then a name with a comma or a line break can mislead: two of "duck, 5 gull" print just as two ducks and five gulls do. The alternative is to quote names, as failures do.
- **Should a negative depth be a failure that the caller can catch?** We assume that it's the caller's mistake, so it panics. The alternative is for `coarsen_to_depth` to fail, which every caller would then have to handle or pass on.

## Rules that must always hold
1. Adding two tallies loses no item and invents none: each category ends up with what both had there.
2. Coarsening loses no item and invents none, and only moves an item to a category that contains it.
3. A tally is called a more detailed version of another exactly when their items can be paired off, each with one in the same category or a broader one.
4. Two descriptions are merged exactly when the same items could satisfy both, and the merged tally is those items, with all the detail of each description.
5. Merging makes no item more specific than the evidence allows: whatever the items really are, if they satisfy both descriptions, they satisfy the merged one.
6. When two descriptions can't be merged, the category that's named really can't fit: they need more items in it than one of them has room for. Both of those numbers are exact.
7. A tree has just the root and links that it was given, and links are only refused for a fault that they really have.
8. Tallies are only combined or compared if their trees have the same root and links.
9. Recording, reading and listing a tally lose no item, invent none and move none to another name.
10. `at_least` and `at_most` are the fewest and the most items that a category could really have.
11. No input crashes or hangs the caller, unless it's a negative depth.

## Other rules
- A name is matched byte for byte, so "Duck" and "duck" are different categories. A name can only be used once in a tree.
- Categories and entries are listed as an outline: each category before its subcategories, and siblings sorted by the bytes of their names.
- Two trees are the same if they have the same root and links, even if they were made separately. A link may be repeated.
- If several entries, or several names to keep, are at fault, the first is reported. An entry with an unknown name and a negative count is reported for its name.
- If several categories can't fit, a conflict names the last of them in the outline, so none of the others is inside it.
- Every tally counts as a more detailed version of itself.
- A failure shows a name in quotes, with any quote, backslash or control character escaped, and cuts it off after 1,000 bytes. The failure's field has the exact name.
