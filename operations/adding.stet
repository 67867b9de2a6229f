// Pooling tallies of different items.
part of tallies

// Pools two tallies of different items, such as the counts from two lakes. Their allowances add up.
pub fn Tally.add(self, other: Tally) -> Tally fails DifferentTrees | TooManyItems {
  spec pooled_allowance = if @allowance is :up_to(own) and other.allowance is :up_to(others) {
    own + others
  } else {
    0
  }

  claim succeeds
    == (@tree == other.tree and @total() + other.total() + pooled_allowance <= Int.max_value())
  claim (fails DifferentTrees) == (@tree != other.tree)
  claim if succeeds {
    identical(result.tree, @tree)
      and result.total() == @total() + other.total()
      and every at, count in result.counts { count == @counts[at] + other.counts[at] }
  }

  claim if succeeds {
    match result.allowance {
      :up_to(missed) => @has_limit() and other.has_limit() and missed == pooled_allowance
      :no_limit => not @has_limit() or not other.has_limit()
    }
  }

  if not @tree.matches(other.tree) { fail DifferentTrees {} }
  total = @total().checked_add(other.total()) else fail TooManyItems {}
  allowance = @allowance.checked_add(other.allowance) else fail TooManyItems {}
  if not allowance.fits_with(total) { fail TooManyItems {} }
  counts: List<Count> = List.filled_by(@tree.size(), at => @counts[at] + other.counts[at])
  Tally.of_counts(@tree, counts, allowance)
}
