// What a call on a tally can fail with. `TreeError` and `UnknownCategory` are in tree.stet.
part of tallies

pub data NegativeCount { category: Text, count: Int }

NegativeCount is Shown {
  fn text(self) -> LogLine {
    "the count for {quoted(@category)} is {@count}, which is negative"
  }
}

pub data NegativeAllowance { allowance: Int }

NegativeAllowance is Shown {
  fn text(self) -> LogLine { "the allowance is {@allowance}, which is negative" }
}

pub data NegativeDepth { depth: Int }

NegativeDepth is Shown {
  fn text(self) -> LogLine { "the depth is {@depth}, which is negative" }
}

// A tally's total has to fit in an Int, and so does its ceiling: the total plus a numbered
// allowance.
pub data TooManyItems {}

TooManyItems is Shown {
  fn text(self) -> LogLine { "a tally can't hold more than {Int.max_value()} items" }
}

// A tally whose allowance has no limit could have any number of items in any category.
pub data NoLimit {}

NoLimit is Shown {
  fn text(self) -> LogLine {
    "the tally may have missed any number of items, so there is no most"
  }
}

// Two tallies can only be combined or compared if their trees have the same root and links.
pub data DifferentTrees {}

DifferentTrees is Shown {
  fn text(self) -> LogLine { "the tallies have different category trees" }
}

// More items were `asked` for than the `most` that the category could have, with the allowance.
pub data TooFewItems { category: Text, asked: Count, most: Count }

TooFewItems is Shown {
  fn text(self) -> LogLine {
    "can't take {@asked} out of {quoted(@category)}, which has {@most} at most"
  }
}

// Why two descriptions can't be of the same items. Between them they put at least `needed` items in
// the category, but one of them has `room` for fewer there, even with its allowance. No category
// inside it has that problem. `needed` can be as large as both totals together, so it may not fit
// in an Int.
pub data Conflict { category: Text, needed: i128, room: Count }

Conflict is Shown {
  fn text(self) -> LogLine {
    name = quoted(@category)
    "{name} can't fit: the tallies need {@needed} there, but one only has room for {@room}"
  }
}
