// Taking out the items that left.
part of tallies

// Returns a tally of the items that stayed when this many left. The category is what those were
// seen to be, so they may have been recorded under a narrower or a broader one, or not at all.
pub fn Tally.without(self, category: Str, count: Int) -> Tally
    fails UnknownCategory | NegativeCount | TooFewItems {
  claim (fails UnknownCategory) == not @tree.has(category)
  claim if fails UnknownCategory(unknown) { unknown.name == category }
  claim (fails NegativeCount) == (@tree.has(category) and count < 0)
  claim if fails NegativeCount(negative) {
    negative.category == category and negative.count == count
  }

  // A number is too large exactly when no items that satisfy the tally have that many there.
  claim (fails TooFewItems)
    == (@tree.has(category) and @has_at_most(@tree.number(category), count - 1))
  claim if fails TooFewItems(refusal) {
    refusal.category == category
      and refusal.asked == count
      and @has_at_most(@tree.number(category), refusal.most)
      and not @has_at_most(@tree.number(category), refusal.most - 1)
  }

  // The ceiling falls by the number.
  claim if succeeds {
    identical(result.tree, @tree)
      and result.has_limit() == @has_limit()
      and result.ceiling() == @ceiling().map(most => most - count)
  }

  claim if succeeds {
    every each, total in result.totals {
      total == total_after(@tree.parents(), @counts, @tree.number(category), count, each)
    }
  }

  // A broader category only gives up what the nearer ones lack, and other branches give up nothing.
  claim if succeeds {
    every each, kept in result.counts {
      if not is_inside(@tree.parents(), each, @tree.number(category)) {
        kept == count_after(@tree.parents(), @counts, @tree.number(category), count, each)
      }
    }
  }

  at = @tree.number(category)
  if count < 0 { fail NegativeCount { category, count } }

  proof room_is_in_range(@tree.parents(), @counts, at)
  proof room_decides_the_most(@tree.parents(), @counts, @allowance, at)
  proof above_grows(@tree.parents(), @counts, at)

  var counts = @counts_in_doubt(at, count)
  proof same_above(@tree.parents(), counts, @counts, at)
  unrecorded = take_nearest_first(@tree.parents(), edit counts, at, count)
  allowance: Allowance = match @allowance {
    :up_to(missed) if missed < unrecorded => fail TooFewItems {
      category,
      asked: count,
      most: count - unrecorded + missed,
    }
    :up_to(missed) => :up_to(missed - unrecorded)
    :no_limit => :no_limit
  }

  Tally.of_counts(@tree, counts, allowance)
}

// The items that leave `outer` may all be from any one of its subcategories. So this moves that
// many from each to its parent, or all that it has. They gather in `outer`, and none leaves yet.
fn Tally.counts_in_doubt(self, outer: Size, leaving: Count) -> List<Count> {
  require outer < @tree.size()
  claim result.size == @tree.size() and result.sum() == @total()
  claim min(@totals[outer], leaving) <= result[outer] <= @totals[outer] by {
    count_is_in_total(@tree.parents(), result, outer)
  }

  claim every at in 0..@tree.size() {
    is_inside(@tree.parents(), at, outer) or result[at] == @counts[at]
  }

  claim every at in 0..@tree.size() {
    total_in(@tree.parents(), result, at)
      == @totals[at]
        - if at > outer and is_inside(@tree.parents(), at, outer) {
          min(@totals[at], leaving)
        } else {
          0
        }
  }

  parents = @tree.parents()
  inside = @tree.inside(outer)
  var counts = copy @counts
  for category in reverse outer + 1..parents.size {
    invariant counts.size == parents.size and counts.sum() == @total()
    invariant every at in 0..parents.size {
      total_in(parents, counts, at)
        == @totals[at] - if at >= category and inside[at] { min(@totals[at], leaving) } else { 0 }
    }

    // Once its subcategories are done, a category's own count has all that must move on.
    invariant every at in 0..category {
      if inside[at] {
        counts[at] >= min(@counts[at] + children_total(parents, @counts, at, category), leaving)
      }
    }

    if inside[category] {
      spec before = counts
      proof total_splits(parents, @counts, category, category + 1)
      moved = min(@totals[category], leaving)
      counts[category] -= moved
      counts[parents[category]] += moved
      proof moving_up(parents, before, counts, category, moved)
    }
  }

  counts
}

// Takes items off a category's own count, and then off those of the categories that contain it.
// Returns how many of the `wanted` items they didn't have.
fn take_nearest_first(
  parents: [Size],
  edit counts: List<Count>,
  from: Size,
  wanted: Count,
) -> Count {
  proved require is_tree(parents) and counts.size == parents.size and from < parents.size

  spec before = old counts
  spec on_hand = before[from] + count_above(parents, before, from)

  claim result == max(wanted - on_hand, 0)
  claim counts.size == parents.size and counts.sum() == before.sum() - (wanted - result)
  claim every each in 0..parents.size {
    if is_inside(parents, from, each) {
      has_given(parents, before, counts, each, wanted, on_hand)
    } else {
      counts[each] == before[each]
        and total_in(parents, counts, each) == total_in(parents, before, each)
    }
  }

  // A caller with `must terminate` can see that a `for` ends, but not a walk up the parents.
  var next = from, owed = wanted
  for at in reverse 0..from + 1 {
    invariant (next < at or at == 0) and is_inside(parents, from, next)
    invariant every each in next + 1..at { not is_inside(parents, from, each) }
    invariant owed == max(
      wanted
        - on_hand
        + if at == 0 { 0 } else { before[next] + count_above(parents, before, next) },
      0,
    )
    invariant every each in 0..parents.size {
      if each >= at and is_inside(parents, from, each) {
        has_given(parents, before, counts, each, wanted, on_hand)
      } else {
        counts[each] == before[each]
          and total_in(parents, counts, each)
            == total_in(parents, before, each)
              - if is_inside(parents, from, each) { wanted - owed } else { 0 }
      }
    }

    if at == next {
      spec earlier = counts
      taken = min(counts[at], owed)
      counts[at] -= taken
      owed -= taken
      proof taking_from(parents, earlier, counts, from, at)
      if at > 0 { next = parents[at] }
    }
  }

  owed
}
