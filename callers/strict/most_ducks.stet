// A program that test/strict.sh releases.
import tallies { Tally, Tree }

fn main() {
  birds = Tree.new("bird", [("duck", "bird")])
  seen = Tally.new(birds, [("duck", 1)])
  Console.print("{seen.at_most("duck")}")
}
