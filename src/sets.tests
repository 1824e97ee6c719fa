// Buying sets, laying them in patterns, and what the reports say of them.
import server/scenarios
import ./film { Reel }
import ./helpers { opening, reply_to, run_sentences, sketch, wing_stall }
import ./ledger { Cell }
import ./main { check_answer, check_refusal }
import ./report

fn sketch_of(sentences: Str) -> Text { sketch(run_sentences(sentences)) }

test "any payment buys a set, and the odd beans come back loose" {
  expect run_sentences("Trade 47 beans for 5 red squares.").ledger.loose == 55
  expect run_sentences("Trade the rest for seven thin red sticks.").ledger.loose == 2
  expect run_sentences(
    "Keep 5 beans back for the eyes.\nTrade them for 2 black discs."
  ).ledger.loose == 96
  expect run_sentences(
    "Trade 9 beans for 3 red eggs.\nTrade the eggs for 2 red discs."
  ).ledger.loose == 92
}

test "each piece needs a bean" {
  expect reply_to("Trade 3 beans for 5 red discs.")
    == "3: You are short of 2 beans. A set of 5 needs a bean for each piece, and you offered 3."
  expect reply_to("Keep 1 bean back for the eye.\nTrade it for 2 red discs.")
    .starts_with("4: You are short of 1 bean.")
  loose = each(0, 3)
  expect reply_to("Keep {100 - loose} beans back for later.\nTrade the rest for 5 red discs.")
    .starts_with("4: You are short of {5 - loose} beans.")
}

expect reply_to("Trade the change for 2 red discs.").starts_with("3: You are short of a color.")
expect reply_to("Trade 4 beans for 0 red discs.").starts_with("3: You are short of a whole number")

test "only a set has a plural name, and it's put back whole" {
  expect run_sentences("Trade 9 beans for 2 red leaves.\nPut the leaves back.").ledger.loose == 100
  expect reply_to("Trade 9 beans for 2 red squares.\nPut the square back.").starts_with(
    "4: You are short of the square. Apart from loose beans and change, you have the squares."
  )
  single = each("1 red square", "one red square", "red squares")
  expect run_sentences("Trade 9 beans for {single}.\nLay the square at 2, 2.").ledger.mat.size == 9
}

test "count has one row for each sentence about a set" with scenarios {
  errand = """
    Bring 100 beans.
    Unroll a mat 30 wide and 20 tall.
    Trade 47 beans for 5 red squares.
    Lay the squares in a row from 3, 3 to 27, 3.
    Trade the rest for two green leaves.
    Trade the leaves for a blue disc.
    Lay it at 15, 12.
    """
  check_answer("count -", errand, """
    Line  Pouch  Mat  Sentence
       3    100    0  Trade 47 beans for 5 red squares.
       4     55   45  Lay the squares in a row from 3, 3 to 27, 3.
       5     55   45  Trade the rest for two green leaves.
       6     55   45  Trade the leaves for a blue disc.
       7      1   99  Lay it at 15, 12.
    100 beans brought: 99 on the mat, and 1 in the pouch.

    """)
}

test "why lists a set without its odd beans" {
  outcome = run_sentences(
    "Trade 9 beans for 2 wide red leaves.\nTrade them for a blue disc.\nLay it at 2, 2."
  )
  expect report.why(outcome, Cell { column: 2, row: 2 }) == """
    The blue bean at 2, 2 was placed by line 5: Lay it at 2, 2.
    Its way from the pouch:
      line 3  8 beans  2 wide red leaves  Trade 9 beans for 2 wide red leaves.
      line 4  8 beans  blue disc          Trade them for a blue disc.

    """
}

// Returns the hops in each scene.
fn hops_of(sentences: Str) -> List<Int> {
  reel = Reel.of(run_sentences(sentences)) else panic("these errands have few hops")
  reel.shots.map(shot => shot.trips.sum(trip => trip.hops(shot.scene.booth)))
}

test "the odd beans hop to the seller and back" {
  expect hops_of("Trade 47 beans for 5 red squares.\nPut them back.") == [94, 45]
}

test "a row runs evenly from its first spot to its last, all turned alike" {
  expect sketch_of(
    "Trade 6 beans for 3 red sticks.\nLay them in a row from 1, 1 to 7, 3, turned 180 left."
  ) == "r...... r..r... ...r..r ......r ......."
  expect sketch_of("Trade 7 beans for 7 red discs.\nLay the discs in a row from 1,5 to 7,1.")
    == "......r ....rr. ...r... .rr.... r......"
}

test "in a row, half a cell goes away from the first spot" {
  discs = "Trade 3 beans for 3 red discs.\nLay them in a row"
  expect sketch_of("{discs} from 1, 1 to 4, 2.").starts_with("r...... ..rr... ")
  expect sketch_of("{discs} from 4, 2 to 1, 1.").starts_with("rr..... ...r... ")
}

test "why lists a set, and then its piece in a row" with scenarios {
  errand = opening(30, 20, 20) + """
    Trade 4 beans for three black discs.
    Lay them in a row from 8, 1 to 3, 6.
    """
  check_answer("why - 5 4", errand, """
    The black bean at 5, 4 was placed by line 4: Lay them in a row from 8, 1 to 3, 6.
    Its way from the pouch:
      line 3  3 beans  3 black discs      Trade 4 beans for three black discs.
      line 4   1 bean  black disc 2 of 3  Lay them in a row from 8, 1 to 3, 6.

    """)
}

test "a fan's pieces share a spot or stand out from it, even off the mat" {
  expect sketch_of("Trade 9 beans for 3 red sticks.\nLay them in a fan, 90 degrees apart, at 4, 3.")
    == "...r... ...r... .rrrrr. ....... ......."
  expect sketch_of("""
    Trade 3 beans for 3 red discs.
    Lay the discs in a fan, 90 degrees apart, 2 cells out, at 4, 2, turned 90 right.
    """)
    == "....... .....r. ....... ...r... ......."
}

test "why counts a fan's pieces clockwise" with scenarios {
  errand = opening(30, 20, 20) + """
    Trade 4 beans for 4 yellow discs.
    Lay them in a fan, 60 degrees apart, 5 cells out, at 10, 10.
    """
  check_answer("why - 7 6", errand, """
    The yellow bean at 7, 6 was placed by line 4: Lay them in a fan, 60 degrees apart, 5 cells out, at 10, 10.
    Its way from the pouch:
      line 3  4 beans  4 yellow discs      Trade 4 beans for 4 yellow discs.
      line 4   1 bean  yellow disc 2 of 4  Lay them in a fan, 60 degrees apart, 5 cells out, at 10, 10.

    """)
}

test "later pieces lie on top, and beans that miss or are covered come back loose" {
  sentences = "Trade 18 beans for 2 red squares.\nLay them in a row from 2, 2 to 1, 2."
  outcome = run_sentences(sentences)
  expect outcome.ledger.loose == 91 and hops_of(sentences) == [36, 24]
  expect report.why(outcome, Cell { column: 2, row: 2 }) is some(story)
    and story.contains("red square 2 of 2")
}

// Lines 3 to 5.
const dot_stall = """
  The dot stall takes a disc:
    Lay 1 share as a disc.
    Give back 1 share as a green disc, moved 1 back.

  """

test "a stall splits each piece of a set, in one round" {
  visit = "Take them to the dot stall, in a row from 1, 1 to 7, 1."
  outcome = run_sentences("{dot_stall}Trade 9 beans for 3 red discs.\n{visit}\nLay the change.")
  expect sketch(outcome) == "r..r..r ....... g..g..g ....... ......."
  expect outcome.scenes.map(scene => scene.line) == [6, 7, 8]
  expect reply_to("{dot_stall}Trade 5 beans for 3 red discs.\n{visit}")
    .starts_with("7: You are short of 1 bean. The dot stall needs 2 in one piece")
}

test "a set can go to a one-line stall that lays" with scenarios {
  errand = opening(30, 20, 20) + """
    The tile stall takes a disc:
      Lay 2 shares as a blue square.
    Trade 29 beans for 3 red discs.
    Take them to the tile stall, in a row from 1, 5 to 15, 5.
    """
  check_answer("count -", errand, """
    Line  Pouch  Mat  Sentence
       5     30    0  Trade 29 beans for 3 red discs.
       6      6   24  Take them to the tile stall, in a row from 1, 5 to 15, 5.
    30 beans brought: 24 on the mat, and 6 in the pouch.

    """)
}

// Expects that the last sentence is short of something, and that the seller's works in its place.
fn check_offer(before: Str, last: Str, short_of: Str) {
  reply = reply_to("{dot_stall}{before}\n{last}")
  expect reply.starts_with("7: You are short of {short_of}. ")
  offer = reply.cut_text("You might say: ").1 else panic("the seller offers a sentence")
  expect run_sentences("{dot_stall}{before}\n{offer}").ledger.mat.size > 0
}

const stall_visits: List<Text> = ["Take them to the dot stall,", "Take them to the moon stall,"]

test "a set needs a pattern, even before a spot on the mat" {
  set = each("2 red discs", "9 red discs", "3 red leaves")
  order = each(["Lay them"] + stall_visits.map(visit => "{visit} starting"))
  check_offer("Trade 9 beans for {set}.", "{order} at {each("2, 2", "8, 9")}.", "a pattern")
}

const patterns: List<Text> = [
  "in a row from 1, 1 to 2, 2",
  "in a row from 9, 9 to 8, 8",
  "in a fan, one degree apart, 1 cell out, at 8, 2",
  "mirrored at 2, 2, turned 5 left",
]

test "a pattern needs a set, even before a spot on the mat" {
  good = each(
    "Trade 9 beans for 1 red disc.",
    "Trade 9 beans for red eggs.",
    "Keep 1 bean back for the discs.",
  )
  check_offer(good, "{each(stall_visits + ["Lay them"])} {each(patterns)}.", "a set")
}

test "mirroring needs a pair, even before a spot on the mat" {
  last = "{each(stall_visits + ["Lay them"])} mirrored at {each("2, 2", "25, 5")}."
  check_offer("Trade 9 beans for {each(3, 9)} red discs.", last, "a pair")
}

test "the seller's sentence goes to the stall that was asked for" {
  expect reply_to(
    "{dot_stall}Trade 9 beans for 2 red discs.\nTake it to the dot stall, starting at 2, 3."
  ).ends_with("You might say: Take the discs to the dot stall, in a row from 1, 3 to 7, 3.")
}

test "a missing good comes first, and both ends of a row have to be on the mat" {
  expect reply_to("Lay the discs {each(patterns)}.").starts_with("3: You are short of the discs.")
  discs = "Trade 3 beans for 3 red discs.\nLay them in a row"
  expect reply_to("{discs} from 1, 1 to 1, 7.").starts_with("4: You are short of 2 rows of mat.")
  expect reply_to("{discs} from 8, 1 to 1, 7.").starts_with("4: You are short of 1 column of mat.")
}

test "a pattern for the change is a mistake in wording" {
  order = each("Lay the change", "Take the change to the dot stall,")
  expect reply_to("Put it back.\n{order} {each(patterns)}.")
    .starts_with("4: You are short of an end to the sentence.")
}

test "a kept name that ends like a pattern is still a name" {
  name = each(
    "ducks in a row",
    "in a row",
    "discs in a fan",
    "discs mirrored",
    "mirrored",
    "them",
    "discs",
  )
  start = "Trade 8 beans for 2 red discs.\nKeep 1 bean back for the {name}.\nLay the {name}"
  expect sketch_of("{start} at 1, 1.") == "b...... ....... ....... ....... ......."
  expect reply_to("{start} {each(patterns)}.").starts_with("5: You are short of a set.")
}

test "the seller's sentence calls a set of leaves by its name" with scenarios {
  errand = """
    Bring 30 beans.
    Unroll a mat 20 wide and 10 tall.
    The wing stall takes a leaf:
      Lay 2 shares as a leaf.
      Give back 1 share as a black disc, at the tip.
    Trade 30 beans for 3 green leaves.
    Take them to the wing stall, starting at 6, 15.
    """
  offer = "You might say: Take the leaves to the wing stall, in a row from 1, 10 to 20, 10."
  check_refusal("count -", errand, offer)
}

test "a mistake with a set gets the seller's reply" with scenarios {
  (sentences, short_of) = each(
    ("Trade 3 beans for 5 red discs.", "2 beans"),
    ("Trade 27 beans for 3 red squares.\nLay them mirrored at 25, 5.", "a pair"),
    (
      "Trade 18 beans for 2 red squares.\nTake the squares to the wing stall, starting at 6, 5.",
      "a pattern",
    ),
  )
  check_refusal(
    "count -",
    opening(30, 20, 20) + wing_stall + sentences,
    "You are short of {short_of}.",
  )
}
