// What a stall splits, what becomes of the change, and when the rounds stop.
import server/scenarios { CommandResult }
import ../generated { Plan }
import ../helpers { after_visit, opening, reply_to, run_sentences, sketch }
import ../main { check_answer, check_refusal, run_tool }

fn top_row(sentences: Str) -> Text { sketch(run_sentences(sentences))[..7] }

test "change goes around once, some times, or until nothing is left to split" {
  expect top_row(after_visit(8, "")) == "rrrr..."
  expect top_row(after_visit(8, "Send the change around again.")) == "rrrroo."
  expect top_row(after_visit(8, "Take the change to the half stall.")) == "rrrroo."
  expect top_row(after_visit(8, "Send the change around again 50 times.")) == "rrrrooy"

  outcome = run_sentences(after_visit(8, "Send the change around until nothing is left to split."))
  expect sketch(outcome)[..7] == "rrrrooy"
  expect outcome.scenes.map(scene => scene.line) == [6, 7, 8, 8]
  expect outcome.ledger.mat.all((_, pixel) => pixel.line == 4)
}

test "change is laid, traded or put back, and an odd bean comes back loose" {
  expect top_row(after_visit(7, "Lay the change.")) == "rrrooo."
  expect top_row(after_visit(7, "Trade the change for green sticks.\nLay the change.")) == "rrrggg."
  expect run_sentences(after_visit(7, "")).ledger.loose == 94
  expect run_sentences(after_visit(7, "Put the change back.")).ledger.loose == 97
}

test "putting the change back loosens nothing else" {
  expect reply_to(
    "Keep 1 bean back for the eye.\nTrade 2 beans for a red egg.\n"
      + after_visit(8, "Put the change back.\nTrade 94 beans for a red disc.")
  )
    == "11: You are short of 1 bean. That takes 94, and you have 93 loose. "
      + "You have 3 more traded or kept back."
}

test "a stall leaves other shapes of change alone" {
  expect top_row(after_visit(4, """
    Trade the change for blue sticks.
    The dot stall takes a disc:
      Lay 1 share as a disc.
      Give back 1 share as a disc, moved 10 ahead.
    Trade 2 beans for a green disc.
    Take it to the dot stall, starting at 7, 1.
    Send the change around until nothing is left to split.
    Lay the change.
    """))
    == "rrbb..g"
}

test "the seller says what a stall is short of" {
  expect reply_to(after_visit(1, ""))
    == "7: You are short of 1 bean. The half stall needs 2 in one piece to give every share a "
      + "bean, and your largest has 1."
  expect reply_to(after_visit(2, "Send the change around again."))
    .starts_with("8: You are short of 1 bean.")
  expect reply_to(after_visit(8, "Trade the change for red eggs.\nSend the change around again."))
    == "9: You are short of one stick. The half stall takes no other shape."
  expect reply_to(after_visit(8, "Take the change to the fan stall."))
    == "8: You are short of the fan stall. Besides mine, the market has the half stall."
  expect reply_to("Lay the change.").starts_with("3: You are short of change.")
  expect reply_to("Send the change around.")
    .starts_with("3: You are short of a stall to go back to.")
}

test "a stall that lays nothing still runs out of change to split" {
  outcome = run_sentences("""
    The echo stall takes a disc:
      Give back 9 shares as a disc, moved 1000000 ahead.
      Give back 1 share as a disc.
    Trade the rest for a red disc.
    Take it to the echo stall, starting at 1, 1.
    Send the change around again until nothing is left to split.
    Lay the change.
    """)
  parents = Set.of(outcome.ledger.bundles.filter_map(bundle => bundle.parent))
  for id, bundle in outcome.ledger.bundles { expect parents.has(id) == (bundle.beans >= 10) }
}

const droop_stall = """
  The droop stall takes a leaf:
    Give back 1 share as a leaf of the next color, turned 40 right.

  """

test "stalls split two million pieces, and not one more" with scenarios {
  set_time_limit(120s)
  errand = opening(500_001, 30, 30) + droop_stall + """
    Trade 500,000 beans for 500,000 red leaves.
    Take them to the droop stall, in a row from 6, 10 to 26, 10.
    Send the change around again 3 times.

    """
  check_answer("count -", errand, """
    Line    Pouch  Mat  Sentence
       5  500,001    0  Trade 500,000 beans for 500,000 red leaves.
       6  500,001    0  Take them to the droop stall, in a row from 6, 10 to 26, 10.
       7  500,001    0  Send the change around again 3 times.
       7  500,001    0  Send the change around again 3 times.
       7  500,001    0  Send the change around again 3 times.
    500,001 beans brought: 0 on the mat, and 500,001 in the pouch.

    """)

  one_more = "Trade 1 bean for a red leaf.\nTake it to the droop stall, starting at 5, 5.\n"
  expect run_tool("count -", errand + one_more) == CommandResult {
    exit_code: 1,
    stderr: "Line 9: Take it to the droop stall, starting at 5, 5.\nThe seller says, \"No hurry, "
      + "friend. You are short of time at the market. The stalls can split 2,000,000 pieces in one "
      + "errand, counting a piece again in each round.\"\n",
  }
}

// Lines 3 and 4 are a stall with this one line. Line 6 takes a one-bean square to it, facing right.
fn after_step(share: Str, sentences: Str) -> Text {
  "The step stall takes a square:\n{share}\nTrade 1 bean for a red square.\n"
    + "Take it to the step stall, starting at 1, 1, turned 90 right.\n{sentences}"
}

const step_ahead = "Give back 7 shares as a square of the next color, moved 1 ahead."
const until_done = "Send the change around again until nothing is left to split."

test "a one-line stall lays a single bean, or gives it back as often as it's asked" {
  expect top_row(after_step("Lay 7 shares as a green egg, moved 2 ahead.", "")) == "..g...."
  expect top_row(after_step(step_ahead, "Lay the change.")) == ".o....."
  expect top_row(after_step(step_ahead, "Send the change around 5 times.\nLay the change."))
    == "......o"
}

test "a one-line stall's share has all the beans, however many shares it names" with scenarios {
  errand = opening(30, 20, 20) + """
    The nudge stall takes a square:
      Give back 4 shares as a square of the next color, moved 2 right.
    Trade 9 beans for a red square.
    Take it to the nudge stall, starting at 5, 5.
    Lay the change.
    """
  check_answer("why - 12 6", errand, """
    The orange bean at 12, 6 was placed by line 7: Lay the change.
    Its way from the pouch:
      line 5  9 beans  red square     Trade 9 beans for a red square.
      line 4  9 beans  orange square  Give back 4 shares as a square of the next color, moved 2 right.

    """)
}

test "in any errand, a one-line stall's share has every bean of its piece" (plan: Plan) {
  outcome = plan.run()
  (only, bundles) = (outcome.errand.stalls[2].portions[0], outcome.ledger.bundles)
  for share in bundles.filter(bundle => bundle.label.line == only.line) {
    expect share.parent.map(piece => bundles[piece].beans) == share.beans
  }
}

test "a one-line stall leaves other shapes of change alone" with scenarios {
  errand = opening(30, 20, 20) + """
    The fork stall takes a square:
      Give back 9 shares as a square, moved 1 left.
      Give back 5 shares as a disc, moved 1 right.
    The berry stall takes a disc:
      Lay 1 share as a black disc.
    Trade 14 beans for a red square.
    Take it to the fork stall, starting at 10, 10.
    Take the change to the berry stall.
    Lay the change.
    """
  check_answer("count -", errand, """
    Line  Pouch  Mat  Sentence
       8     30    0  Trade 14 beans for a red square.
       9     30    0  Take it to the fork stall, starting at 10, 10.
      10     25    5  Take the change to the berry stall.
      11     16   14  Lay the change.
    30 beans brought: 14 on the mat, and 16 in the pouch.

    """)
}

test "change that would go around forever needs a number of rounds" {
  expect reply_to(after_step(step_ahead, until_done))
    == "7: You are short of a number of rounds. The step stall gives back each square whole, so your "
      + "change would go around forever. You might say: Send the change around again 3 times."
}

test "a one-line stall that only turns a piece never runs out of it" with scenarios {
  errand = """
    Bring 30 beans.
    Unroll a mat 20 wide and 20 tall.
    The droop stall takes a leaf:
      Give back 1 share as a leaf, turned 40 right.
    Trade 30 beans for a red leaf.
    Take it to the droop stall, starting at 6, 10.
    Send the change around again until nothing is left to split.
    """
  check_refusal("count -", errand, "short of a number of rounds")
}

test "a one-line stall needs no number of rounds if it would take none of the change" {
  outcome = run_sentences(
    after_step(step_ahead, "Trade the change for green eggs.\n{until_done}\nLay the change.")
  )
  expect sketch(outcome)[..7] == ".g....."
  expect outcome.scenes.map(scene => scene.line) == [5, 6, 7, 9]
}

test "a one-line stall that lays, or gives back another shape, is done after one round" {
  share = each("Lay 1 share as a square.", "Give back 1 share as an egg.")
  outcome = run_sentences(after_visit(8, """
    The step stall takes a square:
      {share}
    Trade 1 bean for a red square.
    Take it to the step stall, starting at 1, 1.
    Trade the change for green squares.
    {until_done}
    """))
  expect outcome.scenes.map(scene => scene.line) == [6, 7, 10, 11, 12, 13]
}

test "a mistake with a one-line stall gets the seller's reply" with scenarios {
  header = "The droop stall takes a leaf:\n"
  stall = "{header}  Give back 1 share as a leaf of the next color, turned 40 right.\n"
  visit = "Take it to the droop stall, starting at 5, 5.\n"
  (sentences, short_of) = each(
    ("{stall}Trade 9 beans for a red square.\n{visit}", "one leaf"),
    ("{header}Trade 9 beans for a red square.\n", "1 line of shares"),
    (
      "{stall}Trade 9 beans for a red leaf.\n{visit}Send the change around until nothing is left to split.",
      "a number of rounds",
    ),
  )
  check_refusal(
    each("count -", "draw -"),
    opening(30, 20, 20) + sentences,
    "You are short of {short_of}.",
  )
}
