// Tests README.md's advice on keeping many checklists, with a copy of its `Checklist` and `pool`.
import tallies { Allowance, NegativeAllowance, Tally, TooManyItems, Tree }

data Checklist { entries: List<(Text, Int)>, allowance: Allowance }

fn pool(birds: Tree, checklists: [Checklist]) -> Tally {
  var entries = List<(Text, Int)>(), allowance: Allowance = :up_to(0)
  for checklist in checklists {
    entries.extend(checklist.entries)
    allowance = match (allowance, checklist.allowance) {
      (_, :up_to(missed)) if missed < 0 => fail NegativeAllowance { allowance: missed }
      (:up_to(sum), :up_to(missed)) => :up_to(sum.checked_add(missed) else fail TooManyItems {})
      else => :no_limit
    }
  }

  Tally.new(birds, entries).with_allowance(allowance)
}

fn add_each(birds: Tree, checklists: [Checklist]) -> Tally {
  var sum = Tally.new(birds, [])
  for checklist in checklists {
    sum = sum.add(Tally.new(birds, checklist.entries).with_allowance(checklist.allowance))
  }

  sum
}

fn birds() -> Tree {
  Tree.new("bird", [("duck", "bird"), ("teal", "duck"), ("gull", "bird")])
}

test "one tally of all the entries is the sum of a tally for each checklist" (
  picks: List<(List<(u8, u32)>, u32?)>,
) {
  tree = birds()
  names = tree.categories()
  checklists = picks.map(((entries, missed)) => Checklist {
    entries: entries.map(((name, count)) => (copy names[name % names.size], Int(count))),
    allowance: if missed is some(most) { :up_to(most) } else { :no_limit },
  })

  expect pool(tree, checklists) == add_each(tree, checklists)
}

fn missing(most: Int) -> Checklist { Checklist { entries: [], allowance: :up_to(most) } }

test "a negative allowance isn't hidden in the sum, and a sum that's too large is refused" {
  expect pool(birds(), [missing(5), missing(-1)]) fails NegativeAllowance { allowance: -1 }
  expect pool(birds(), [missing(Int.max_value()), missing(1)]) fails TooManyItems {}
}
