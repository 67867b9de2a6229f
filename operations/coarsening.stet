// Moving items up to broader categories.
part of tallies

// The depths that `coarsen_to_depth` accepts, for a caller who wants to check one beforehand.
pub type Depth = Int where it >= 0

// Keeps only these categories and the root. Each item moves to the nearest one that contains it.
pub fn Tally.coarsen(self, categories: [Text]) -> Tally fails UnknownCategory {
  claim succeeds == categories.all(category => @tree.has(category))
  claim if fails UnknownCategory(unknown) {
    categories.has(unknown.name) and not @tree.has(unknown.name)
  }

  claim if succeeds { @is_version_of(result) and result.total() == @total() }
  claim if succeeds { result.allowance == @allowance }
  claim if succeeds {
    every at in 1..@tree.size() {
      if @tree.is_among(at, categories) {
        result.totals[at] == @totals[at]
      } else {
        result.counts[at] == 0
      }
    }
  }

  var is_kept = List.filled(@tree.size(), false)
  for done, category in categories {
    invariant every at, kept in is_kept { kept == @tree.is_among(at, categories[..done]) }

    is_kept[@tree.number(category)] = true
  }

  @keeping(is_kept)
}

// Keeps only the categories that are at most `depth` levels below the root.
pub fn Tally.coarsen_to_depth(self, depth: Int) -> Tally fails NegativeDepth {
  claim succeeds == (depth >= 0)
  claim if fails NegativeDepth(negative) { negative.depth == depth }
  claim if succeeds { @is_version_of(result) and result.total() == @total() }
  claim if succeeds { result.allowance == @allowance }
  claim if succeeds {
    every at in 1..@tree.size() {
      if depth_of(@tree.parents(), at) <= depth {
        result.totals[at] == @totals[at]
      } else {
        result.counts[at] == 0
      }
    }
  }

  if depth < 0 { fail NegativeDepth { depth } }
  @keeping(@tree.depths().map(each => each <= depth))
}

fn Tally.keeping(self, is_kept: [Bool]) -> Tally {
  require is_kept.size == @tree.size()
  claim identical(result.tree, @tree)
  claim @is_version_of(result) and result.total() == @total()
  claim result.allowance == @allowance
  claim every at in 1..@tree.size() {
    if is_kept[at] { result.totals[at] == @totals[at] } else { result.counts[at] == 0 }
  }

  parents = @tree.parents()
  var counts = copy @counts
  for category in reverse 1..parents.size {
    invariant counts.size == parents.size and counts.sum() == @total()
    invariant covers(parents, @counts, counts)
    invariant every at in 0..parents.size {
      if is_kept[at] { total_in(parents, counts, at) == @totals[at] }
    }

    invariant every at in category..parents.size { is_kept[at] or counts[at] == 0 }

    if not is_kept[category] {
      spec before = counts
      counts[parents[category]] += counts[category]
      counts[category] = 0
      proof moving_up(parents, before, counts, category, before[category])
    }
  }

  proof totals_and_ceilings_decide(parents, @counts, @allowance, counts, @allowance)
  Tally.of_counts(@tree, counts, @allowance)
}
