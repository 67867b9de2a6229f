// A program that test/strict.sh releases. It makes every call, and prints what any of them returns
// or fails with, since a release only checks the code that its program reaches.
import tallies { Depth, Tally, Tree }

fn make_every_call() {
  birds = Tree.new("bird", [("duck", "bird"), ("teal, common", "duck")])
  Console.print("{birds.categories().size} {birds.has("owl")} {birds.parent("duck") else "none"}")

  seen = Tally.new(birds, [("duck", 1), ("teal, common", 2)]).with_allowance(:up_to(1))
  Console.print("{seen.total()} {seen.entries().size} {seen.count("duck")}")
  Console.print("{seen.at_least("duck")} to {seen.at_most("duck")}")

  rest = seen.add(seen).without("duck", 3)
  merged = rest.reconcile(seen)
  Console.print("{merged}")
  Console.print("{merged.refines(rest)} {merged == seen} {merged.tree == birds}")
  Console.print("{merged.coarsen(["duck"])}")
  if Depth.of(0) is some(depth) { Console.print("{merged.coarsen_to_depth(depth)}") }
  Console.print("{merged.coarsen_to_depth(-1)}")
}

fn main() {
  make_every_call() catch failure { Console.print("{failure}") }
}
