// Two people count the birds on a pond, and a third counts those on a marsh. A rumor conflicts with
// one count. Then the two count a flock on the shore, where they may have missed some. A few of
// those birds fly off, and the shore's tally is made again from the parts that would be stored.
import tallies { Conflict, Tally, Tree }

fn main() {
  links: List<(Text, Text)> = [
    ("duck", "bird"),
    ("mallard", "duck"),
    ("teal", "duck"),
    ("gull", "bird"),
  ]
  birds = Tree.new("bird", links)

  // Ana and Ben looked at the same birds, so their counts are reconciled.
  ana = Tally.new(birds, [("duck", 4), ("mallard", 2), ("bird", 3)])
  ben = Tally.new(birds, [("teal", 3), ("gull", 2), ("bird", 4)])
  pond = ana.reconcile(ben)
  Console.print("Ana saw:     {ana}")
  Console.print("Ben saw:     {ben}")
  Console.print("The pond:    {pond}")
  Console.print("Ducks there: {pond.at_least("duck")} to {pond.at_most("duck")}")

  // The marsh has other birds, so its count is added.
  both = pond.add(Tally.new(birds, [("mallard", 5), ("gull", 1)]))
  Console.print("With marsh:  {both}")
  Console.print("In brief:    {both.coarsen(["duck", "gull"])}")

  // Ana saw six ducks among nine birds, so four of them can't have been gulls.
  rumor = Tally.new(birds, [("gull", 4), ("bird", 5)])
  _ = ana.reconcile(rumor) catch Conflict(conflict) { Console.print("Four gulls?  {conflict}") }

  // On the shore, each of them may have missed up to five birds, so their totals needn't agree.
  ana_shore = Tally.new(birds, [("duck", 50), ("gull", 40)]).with_allowance(:up_to(5))
  ben_shore =
    Tally.new(birds, [("duck", 18), ("mallard", 30), ("gull", 43)]).with_allowance(:up_to(5))
  shore = ana_shore.reconcile(ben_shore)
  Console.print("The shore:   {shore}")

  // Four mallards fly off.
  Console.print("Then:        {shore.without("mallard", 4)}")

  // These two are all that has to be stored, beside the tree.
  (entries, allowance) = (shore.entries(), shore.allowance)
  Console.print("Made again:  {Tally.new(birds, entries).with_allowance(allowance)}")
}
