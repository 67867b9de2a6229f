import system { FakeLog, FakeStdout }

test "the demo reconciles, adds and coarsens, and explains a conflict" {
  var stdout = FakeStdout.new()
  code = with Console = edit stdout, Log = FakeLog.new() { main() }
  expect code == 0
  expect stdout.out.utf8_lossy().lines() == [
    "Ana saw:     3 bird, 4 duck, 2 mallard",
    "Ben saw:     4 bird, 3 teal, 2 gull",
    "The pond:    1 bird, 1 duck, 2 mallard, 3 teal, 2 gull",
    "Ducks there: 6 to 7",
    "With marsh:  1 bird, 1 duck, 7 mallard, 3 teal, 3 gull",
    "In brief:    1 bird, 11 duck, 3 gull",
    "Four gulls?  \"gull\" can't fit: the tallies need 4 there, but one only has room for 3",
    "The shore:   20 duck, 30 mallard, 43 gull, and up to 2 more",
    "Then:        20 duck, 26 mallard, 43 gull, and up to 2 more",
    "Made again:  20 duck, 30 mallard, 43 gull, and up to 2 more",
  ]
}
