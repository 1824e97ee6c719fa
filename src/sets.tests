// Buying sets, and what the reports say of them.
import ./film { Reel }
import ./helpers { reply_to, run_small }
import ./ledger { Cell }
import ./report

test "any payment buys a set, and the odd beans come back loose" {
  expect run_small("Trade 47 beans for 5 red squares.").ledger.loose == 55
  expect run_small("Trade the rest for seven thin red sticks.").ledger.loose == 2
  expect run_small("Keep 5 beans back for the eyes.\nTrade them for 2 black discs.").ledger.loose
    == 96
  expect run_small("Trade 9 beans for 3 red eggs.\nTrade the eggs for 2 red discs.").ledger.loose
    == 92
}

test "each piece needs a bean" {
  expect reply_to("Trade 3 beans for 5 red discs.")
    == "3: You are short of 2 beans. A set of 5 needs a bean for each piece, and you offered 3."
  expect reply_to("Keep 1 bean back for the eye.\nTrade it for 2 red discs.")
    .starts_with("4: You are short of 1 bean.")
  loose = each(0, 3)
  expect reply_to("Keep {100 - loose} beans back for later.\nTrade the rest for 5 red discs.")
    .starts_with("4: You are short of {5 - loose} beans.")
}

expect reply_to("Trade the change for 2 red discs.").starts_with("3: You are short of a color.")
expect reply_to("Trade 4 beans for 0 red discs.").starts_with("3: You are short of a whole number")

test "only a set has a plural name, and it's put back whole" {
  expect run_small("Trade 9 beans for 2 red leaves.\nPut the leaves back.").ledger.loose == 100
  expect reply_to("Trade 9 beans for 2 red squares.\nPut the square back.").starts_with(
    "4: You are short of the square. Apart from loose beans and change, you have the squares."
  )
  single = each("1 red square", "one red square", "red squares")
  expect run_small("Trade 9 beans for {single}.\nLay the square at 2, 2.").ledger.mat.size == 9
}

test "why lists a set without its odd beans" {
  outcome =
    run_small("Trade 9 beans for 2 wide red leaves.\nTrade them for a blue disc.\nLay it at 2, 2.")
  expect report.why(outcome, Cell { column: 2, row: 2 }) == """
    The blue bean at 2, 2 was placed by line 5: Lay it at 2, 2.
    Its way from the pouch:
      line 3  8 beans  2 wide red leaves  Trade 9 beans for 2 wide red leaves.
      line 4  8 beans  blue disc          Trade them for a blue disc.

    """
}

// Returns the hops in each scene.
fn hops_of(sentences: Str) -> List<Int> {
  reel = Reel.of(run_small(sentences)) else panic("these errands have few hops")
  reel.shots.map(shot => shot.trips.sum(trip => trip.hops(shot.scene.booth)))
}

test "the odd beans hop to the seller and back" {
  expect hops_of("Trade 47 beans for 5 red squares.\nPut them back.") == [94, 45]
}
