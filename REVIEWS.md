# Reviews

## 2027-01-08, at 42f3d68
**No bug found.** Everything was tried from a separate program that imports the package.

- 123,733 calls on random trees of up to 16 categories, with counts and allowances up to the largest Int. The tallies were made by blurring a known flock, and the answers were checked against a separate model that pairs items by maximum flow. All agreed.
- 10,000 pairs of `without` calls, against every way that the items could have left. None ruled out a flock that could really have stayed. 19 allowed more than was possible, as the first point below explains.
- Odd names: empty, very long, control characters, direction marks, and two spellings of "é". They were kept apart, and each refusal printed on one line.
- Deep, wide and comb-shaped trees of a million categories. No call on tallies took over 0.1 s, and `without` took as long for 1 as for the largest Int. A tally takes about 16 bytes for each category, as README.md says.
- Changing a tally's tree or allowance from outside, which doesn't compile, and README.md's advice on `claim never panics` and `claim terminates`, which works.

### For the owner to decide
The tree has duck and gull under bird, and mallard and teal under duck.

1. **Taking items out of a broad category can forget what was ruled out.** "10 mallard, 10 gull" has no teal, and refuses to give up 4 of them. Less 4 bird, it's "4 bird, 6 mallard, 6 gull", whose `at_most("teal")` is 4. That tally lets 4 teal be taken out, and merges with "12 bird, 4 teal" to give "6 mallard, 4 teal, 6 gull". So a mistaken sighting that would have been refused is accepted without warning.

   The order of two departures can matter too. "10 mallard, 10 gull, and up to 4 more" less 4 teal and then 4 bird is "4 bird, 6 mallard, 6 gull". In the other order it's "6 mallard, 6 gull, and up to 4 more".

   This isn't counted as a bug, since a tally can't say "a mallard or a gull", and so no tally would be a better answer. But rule 16 in NOTES.md promises "all the detail that's still certain", which only holds of `at_least`. Is the loss acceptable? If so, that rule should say so.
2. **Two different tallies can print alike.** One item named "duck, 2 gull" prints as "1 duck, 2 gull", and a name with a line break prints on two lines. README.md warns of this. It matters if names come from strangers.
3. **A negative depth ends the calling program,** where a negative count or allowance is a failure that it can catch. README.md warns of this, and offers `Depth.of`.
4. **A program with `must not panic` or `must terminate` may be refused a release** for this package's guards, or for the loop in `at_most`. README.md's way around that works.
