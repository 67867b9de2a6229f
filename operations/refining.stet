// Asking whether one tally is a more detailed version of another.
part of tallies

// Whether this tally is a more detailed version of `broad`: all items that satisfy it also satisfy
// `broad`. Every tally refines itself.
pub fn Tally.refines(self, broad: Tally) -> Bool fails DifferentTrees {
  claim succeeds == (@tree == broad.tree)
  claim if succeeds { result == @is_version_of(broad) }

  if not @tree.matches(broad.tree) { fail DifferentTrees {} }
  proof totals_and_ceilings_decide(
    @tree.parents(),
    @counts,
    @allowance,
    broad.counts,
    broad.allowance,
  )
  @ceiling() == lower_limit(@ceiling(), broad.ceiling())
    and every at, total in @totals { total >= broad.totals[at] }
}
