# Reviews
The owner has since decided all five points below. NOTES.md and README.md say what holds today.

## 2027-01-08, second review, at 9397b19
**No bug found.** This one looked where the review below didn't, again from programs that import the package.

- **Making trees.** Every list of up to four links among five names, one of them empty: 406,901 lists. Just the real trees were accepted, and each refusal named a real fault.
- **Long runs of calls.** 2,000 known flocks on trees of up to 200 categories, each put through 100 steps of pooling, reconciling, coarsening, taking out and reloading. The real flock always satisfied the tally, and no original changed. Taking items out of one category a few at a time gave the same tally as taking them out at once.
- **Storing.** A tree and a tally saved as JSON, in the parts that README.md lists, came back equal. A caller can't give a tally a format of its own to get around `Tally.new`.
- **Time on awkward input.** 100,000 categories with names of up to 1,800 bytes that are nearly alike, repeated links and names, a wrong root, and equal trees that were made apart. No call took over 2 s, and time grew about as the input did.
- **Other ways to run it.** Several cores sharing one tree gave the same answers as one. So did JavaScript and WebAssembly builds, on a few calls with counts up to the largest Int.
- **Using and shipping it.** README.md's examples print what it says, in a released program. An importer can prove the package's claims, and use those on `add` and `without` in its own. `stet release --scripts` passes on a clean copy.
- **Failures with very long names.** They keep their numbers and stay on one line. A name that's cut off in the middle of a character ends in an escape such as `\xf0...`, which does no harm.

### For the owner to decide
The first review's four points are still open. There is one more.

5. **Many small tallies on a large tree are costly.** On a tree of 100,000 categories, 1,000 tallies of one item each took 1.6 GB. Pooling 100,000 such tallies with `add` took 33 s, where one `Tally.new` of all their entries gave an equal tally in 11 ms. This isn't counted as a bug, since README.md gives both costs. But it would hurt someone who keeps a tally for each checklist, on a full taxonomy. Is that use meant to be served? If not, README.md could advise keeping the entries, and making one tally of them.

## 2027-01-08, at 42f3d68
**No bug found.** Everything was tried from a separate program that imports the package.

- 123,733 calls on random trees of up to 16 categories, with counts and allowances up to the largest Int. The tallies were made by blurring a known flock, and the answers were checked against a separate model that pairs items by maximum flow. All agreed.
- 10,000 pairs of `without` calls, against every way that the items could have left. None ruled out a flock that could really have stayed. 19 allowed more than was possible, as the first point below explains.
- Odd names: empty, very long, control characters, direction marks, and two spellings of "é". They were kept apart, and each refusal printed on one line.
- Deep, wide and comb-shaped trees of a million categories. No call on tallies took over 0.1 s, and `without` took as long for 1 as for the largest Int. A tally takes about 16 bytes for each category, as README.md says.
- Changing a tally's tree or allowance from outside, which doesn't compile, and README.md's advice on `claim never panics` and `claim terminates`, which works.

### For the owner to decide
The tree has duck and gull under bird, and mallard and teal under duck.

1. **Taking items out of a broad category can forget what was ruled out.** "10 mallard, 10 gull" has no teal, and refuses to give up 4 of them. Less 4 bird, it's "4 bird, 6 mallard, 6 gull", whose `at_most("teal")` is 4. That tally lets 4 teal be taken out, and merges with "12 bird, 4 teal" to give "6 mallard, 4 teal, 6 gull". So a mistaken sighting that would have been refused is accepted without warning.

   The order of two departures can matter too. "10 mallard, 10 gull, and up to 4 more" less 4 teal and then 4 bird is "4 bird, 6 mallard, 6 gull". In the other order it's "6 mallard, 6 gull, and up to 4 more".

   This isn't counted as a bug, since a tally can't say "a mallard or a gull", and so no tally would be a better answer. But rule 16 in NOTES.md promises "all the detail that's still certain", which only holds of `at_least`. Is the loss acceptable? If so, that rule should say so.
2. **Two different tallies can print alike.** One item named "duck, 2 gull" prints as "1 duck, 2 gull", and a name with a line break prints on two lines. README.md warns of this. It matters if names come from strangers.
3. **A negative depth ends the calling program,** where a negative count or allowance is a failure that it can catch. README.md warns of this, and offers `Depth.of`.
4. **A program with `must not panic` or `must terminate` may be refused a release** for this package's guards, or for the loop in `at_most`. README.md's way around that works.
