// A tally's allowance for items that it may have missed, and the ceiling that comes of it.
part of tallies

// The most items that a tally may have missed, which may be in any category. The number is a plain
// Int so that a negative one can be refused by a failure. No tally ever has one.
pub type Allowance = up_to(Int) | no_limit

// Returns none if the sum is a number that doesn't fit in an Int.
fn Allowance.checked_add(self, other: Allowance) -> Allowance? {
  if self is :up_to(own) and other is :up_to(others) {
    :up_to(try own.checked_add(others))
  } else {
    :no_limit
  }
}

// Whether this many recorded items, and a numbered allowance on top of them, fit in an Int.
fn Allowance.fits_with(self, total: Count) -> Bool {
  if self is :up_to(missed) { missed <= Int.max_value() - total } else { true }
}

// The most items that there can be where this many were recorded, or none if there's no limit.
fn Allowance.on_top_of(self, recorded: Count) -> Count? {
  proved require if self is :up_to(missed) { 0 <= missed <= largest_int - recorded }

  if self is :up_to(missed) { recorded + missed } else { none }
}

// The stricter of two limits, where none is no limit.
fn lower_limit(a: Count?, b: Count?) -> Count? {
  if a is some(first) and b is some(second) { min(first, second) } else { a else b }
}

// Returns a tally of the same recorded items, with this allowance in place of its own.
pub fn Tally.with_allowance(self, allowance: Allowance) -> Tally
    fails NegativeAllowance | TooManyItems {
  claim (fails NegativeAllowance) == (allowance is :up_to(missed) and missed < 0)
  claim if fails NegativeAllowance(negative) { allowance == :up_to(negative.allowance) }
  claim (fails TooManyItems)
    == (allowance is :up_to(missed) and @total() + missed > Int.max_value())
  claim if succeeds {
    identical(result.tree, @tree) and result.counts == @counts and result.allowance == allowance
  }

  if allowance is :up_to(missed) and missed < 0 { fail NegativeAllowance { allowance: missed } }
  if not allowance.fits_with(@total()) { fail TooManyItems {} }
  Tally { ..self, allowance }
}

// The most items that there can be in all, or none if there's no limit.
fn Tally.ceiling(self) -> Count? { @allowance.on_top_of(@total()) }

spec fn Tally.has_limit(self) -> Bool { @allowance is :up_to(_) }

// Whether this many items are within the tally's ceiling, if it has one.
spec fn Tally.may_total(self, total: Int) -> Bool { may_miss(@allowance, total - @total()) }
