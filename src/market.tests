import ./generated { Handful, Plan }
import ./goods { Shape }
import ./helpers { after_visit, egg_stall, reply_to, run_sentences, sketch, uses_of_it }
import ./ledger { Cell }

test "beans are traded, laid and counted" {
  outcome = run_sentences("""
    Keep 1 bean back for the eye.
    Trade 9 beans for a red square.
    Lay the square at 2, 2.
    Lay the eye at 2, 2.
    """)
  expect sketch(outcome) == "rrr.... rbr.... rrr.... ....... ......."
  expect outcome.scenes.map(scene => (scene.line, scene.tally.pouch, scene.tally.mat))
    == [(3, 100, 0), (4, 100, 0), (5, 91, 9), (6, 91, 9)]
  expect outcome.ledger.mat[Cell { column: 1, row: 1 }].line == 5
  expect outcome.ledger.mat[Cell { column: 2, row: 2 }].line == 6
}

test "beans that miss the mat, or are put back, can be spent again" {
  outcome = run_sentences("""
    Trade 9 beans for a red square.
    Lay it at 7, 5.
    Trade the rest for a blue disc.
    Put it back.
    """)
  expect sketch(outcome) == "....... ....... ....... .....rr .....rr"
  expect outcome.ledger.loose == 96
}

test "the seller says what you're short of" {
  expect reply_to("Trade 120 beans for a red disc.")
    == "3: You are short of 20 beans. That takes 120, and you have 100 loose."
  expect reply_to("Keep 1 bean back for the eye.\nTrade 100 beans for a red disc.")
    == "4: You are short of 1 bean. That takes 100, and you have 99 loose. "
      + "You have 1 more traded or kept back."
  expect reply_to("Trade the rest for a red disc.\nTrade the rest for a red egg.")
    .starts_with("4: You are short of 1 bean.")
  expect reply_to("Trade 1 bean for a red egg.\nLay the disc at 1, 1.")
    == "4: You are short of the disc. Apart from loose beans and change, you have the egg. "
      + "Trade for what you need first."
  expect reply_to("Lay it at 1, 1.").starts_with("3: You are short of something for 'it' to mean.")
  expect reply_to("Trade 1 bean for a red egg.\nLay it at 8, 7.")
    .starts_with("4: You are short of 1 column and 2 rows of mat.")
}

fn top_row(sentences: Str) -> Text { sketch(run_sentences(sentences))[..7] }

test "change goes around once, some times, or until nothing is left to split" {
  expect top_row(after_visit(8, "")) == "rrrr..."
  expect top_row(after_visit(8, "Send the change around again.")) == "rrrroo."
  expect top_row(after_visit(8, "Take the change to the half stall.")) == "rrrroo."
  expect top_row(after_visit(8, "Send the change around again 50 times.")) == "rrrrooy"

  outcome = run_sentences(after_visit(8, "Send the change around until nothing is left to split."))
  expect sketch(outcome)[..7] == "rrrrooy"
  expect outcome.scenes.map(scene => scene.line) == [6, 7, 8, 8]
  expect outcome.ledger.mat.all((_, pixel) => pixel.line == 4)
}

test "change is laid, traded or put back, and an odd bean comes back loose" {
  expect top_row(after_visit(7, "Lay the change.")) == "rrrooo."
  expect top_row(after_visit(7, "Trade the change for green sticks.\nLay the change.")) == "rrrggg."
  expect run_sentences(after_visit(7, "")).ledger.loose == 94
  expect run_sentences(after_visit(7, "Put the change back.")).ledger.loose == 97
}

test "putting the change back loosens nothing else" {
  expect reply_to(
    "Keep 1 bean back for the eye.\nTrade 2 beans for a red egg.\n"
      + after_visit(8, "Put the change back.\nTrade 94 beans for a red disc.")
  )
    == "11: You are short of 1 bean. That takes 94, and you have 93 loose. "
      + "You have 3 more traded or kept back."
}

test "a stall leaves other shapes of change alone" {
  expect top_row(after_visit(4, """
    Trade the change for blue sticks.
    The dot stall takes a disc:
      Lay 1 share as a disc.
      Give back 1 share as a disc, moved 10 ahead.
    Trade 2 beans for a green disc.
    Take it to the dot stall, starting at 7, 1.
    Send the change around until nothing is left to split.
    Lay the change.
    """))
    == "rrbb..g"
}

test "the seller says what a stall is short of" {
  expect reply_to(after_visit(1, ""))
    == "7: You are short of 1 bean. The half stall needs 2 in one piece to give every share a "
      + "bean, and your largest has 1."
  expect reply_to(after_visit(2, "Send the change around again."))
    .starts_with("8: You are short of 1 bean.")
  expect reply_to(after_visit(8, "Trade the change for red eggs.\nSend the change around again."))
    == "9: You are short of one stick. The half stall takes no other shape."
  expect reply_to(after_visit(8, "Take the change to the fan stall."))
    == "8: You are short of the fan stall. Besides mine, the market has the half stall."
  expect reply_to("Lay the change.").starts_with("3: You are short of change.")
  expect reply_to("Send the change around.")
    .starts_with("3: You are short of a stall to go back to.")
}

test "each bean that's paid becomes a pixel, if there's room" (
  beans: Handful,
  shape: Shape,
  turn: Handful,
) {
  sentences = """
    Trade {beans} beans for a thin red {shape.name}.
    Lay it at 100, 100, turned {turn} left.
    """
  outcome = run_sentences(sentences, beans: 200, columns: 200, rows: 200)
  expect outcome.ledger.mat.size == beans and outcome.ledger.loose == 200 - beans
}

test "in any errand, a one-line stall's share has every bean of its piece" (plan: Plan) {
  outcome = plan.run()
  (only, bundles) = (outcome.errand.stalls[2].portions[0], outcome.ledger.bundles)
  for share in bundles.filter(bundle => bundle.label.line == only.line) {
    expect share.parent.map(piece => bundles[piece].beans) == share.beans
  }
}

test "a stall that lays nothing still runs out of change to split" {
  outcome = run_sentences("""
    The echo stall takes a disc:
      Give back 9 shares as a disc, moved 1000000 ahead.
      Give back 1 share as a disc.
    Trade the rest for a red disc.
    Take it to the echo stall, starting at 1, 1.
    Send the change around again until nothing is left to split.
    Lay the change.
    """)
  parents = Set.of(outcome.ledger.bundles.filter_map(bundle => bundle.parent))
  for id, bundle in outcome.ledger.bundles { expect parents.has(id) == (bundle.beans >= 10) }
}

// Lines 3 and 4 are a stall with this one line. Line 6 takes a one-bean square to it, facing right.
fn after_step(share: Str, sentences: Str) -> Text {
  "The step stall takes a square:\n{share}\nTrade 1 bean for a red square.\n"
    + "Take it to the step stall, starting at 1, 1, turned 90 right.\n{sentences}"
}

const step_ahead = "Give back 7 shares as a square of the next color, moved 1 ahead."
const until_done = "Send the change around again until nothing is left to split."

test "a one-line stall lays a single bean, or gives it back as often as it's asked" {
  expect top_row(after_step("Lay 7 shares as a green egg, moved 2 ahead.", "")) == "..g...."
  expect top_row(after_step(step_ahead, "Lay the change.")) == ".o....."
  expect top_row(after_step(step_ahead, "Send the change around 5 times.\nLay the change."))
    == "......o"
}

test "change that would go around forever needs a number of rounds" {
  expect reply_to(after_step(step_ahead, until_done))
    == "7: You are short of a number of rounds. The step stall gives back each square whole, so your "
      + "change would go around forever. You might say: Send the change around again 3 times."
}

test "it needs none if the stall would take none of it" {
  outcome = run_sentences(
    after_step(step_ahead, "Trade the change for green eggs.\n{until_done}\nLay the change.")
  )
  expect sketch(outcome)[..7] == ".g....."
  expect outcome.scenes.map(scene => scene.line) == [5, 6, 7, 9]
}

test "a one-line stall that lays, or gives back another shape, is done after one round" {
  share = each("Lay 1 share as a square.", "Give back 1 share as an egg.")
  outcome = run_sentences(after_visit(8, """
    The step stall takes a square:
      {share}
    Trade 1 bean for a red square.
    Take it to the step stall, starting at 1, 1.
    Trade the change for green squares.
    {until_done}
    """))
  expect outcome.scenes.map(scene => scene.line) == [6, 7, 10, 11, 12, 13]
}
