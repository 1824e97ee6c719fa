import ./generated { Handful, Plan, after_stocking, long_plan, sample_sentences }
import ./goods { Build, Shape }
import ./helpers { examples, opening, reply_to, run_sentences, sketch }
import ./grammar
import ./ledger { Cell }
import ./model

test "beans are traded, laid and counted" {
  outcome = run_sentences("""
    Keep 1 bean back for the eye.
    Trade 9 beans for a red square.
    Lay the square at 2, 2.
    Lay the eye at 2, 2.
    """)
  expect sketch(outcome) == "rrr.... rbr.... rrr.... ....... ......."
  expect outcome.scenes.map(scene => (scene.line, scene.tally.pouch, scene.tally.mat))
    == [(3, 100, 0), (4, 100, 0), (5, 91, 9), (6, 91, 9)]
  expect outcome.ledger.mat[Cell { column: 1, row: 1 }].line == 5
  expect outcome.ledger.mat[Cell { column: 2, row: 2 }].line == 6
}

test "beans that miss the mat, or are put back, can be spent again" {
  outcome = run_sentences("""
    Trade 9 beans for a red square.
    Lay it at 7, 5.
    Trade the rest for a blue disc.
    Put it back.
    """)
  expect sketch(outcome) == "....... ....... ....... .....rr .....rr"
  expect outcome.ledger.loose == 96
}

test "a name means the newest good that has it, and a good can be traded on" {
  outcome = run_sentences("""
    Trade 1 bean for a red disc.
    Trade 2 beans for a green disc.
    Trade 1 bean for a blue square.
    Trade the disc for a yellow stick.
    Lay the stick at 1, 1, turned 90 right.
    Lay the disc at 4, 1.
    """)
  expect sketch(outcome) == "yy.r... ....... ....... ....... ......."
}

test "the seller says what you're short of" {
  expect reply_to("Trade 120 beans for a red disc.")
    == "3: You are short of 20 beans. That takes 120, and you have 100 loose."
  expect reply_to("Keep 1 bean back for the eye.\nTrade 100 beans for a red disc.")
    == "4: You are short of 1 bean. That takes 100, and you have 99 loose. "
      + "You have 1 more traded or kept back."
  expect reply_to("Trade the rest for a red disc.\nTrade the rest for a red egg.")
    .starts_with("4: You are short of 1 bean.")
  expect reply_to("Trade 1 bean for a red egg.\nLay the disc at 1, 1.")
    == "4: You are short of the disc. Apart from loose beans and change, you have the egg. "
      + "Trade for what you need first."
  expect reply_to("Lay it at 1, 1.").starts_with("3: You are short of something for 'it' to mean.")
  expect reply_to("Trade 1 bean for a red egg.\nLay it at 8, 7.")
    .starts_with("4: You are short of 1 column and 2 rows of mat.")
}

// Lines 3 to 5. Each visit lays half of a stick, and gives back the other half.
const halving = """
  The half stall takes a stick:
    Lay 1 share as a thin stick.
    Give back 1 share as a thin stick of the next color, at the tip.

  """

// Line 6 trades for a stick, and line 7 takes it to the stall.
fn after_visit(beans: Int, sentences: Str) -> Text {
  "{halving}Trade {beans} beans for a red stick.\n"
    + "Take it to the half stall, starting at 1, 1, turned 90 right.\n{sentences}"
}

fn top_row(sentences: Str) -> Text { sketch(run_sentences(sentences))[..7] }

test "change goes around once, some times, or until nothing is left to split" {
  expect top_row(after_visit(8, "")) == "rrrr..."
  expect top_row(after_visit(8, "Send the change around again.")) == "rrrroo."
  expect top_row(after_visit(8, "Take the change to the half stall.")) == "rrrroo."
  expect top_row(after_visit(8, "Send the change around again 50 times.")) == "rrrrooy"

  outcome = run_sentences(after_visit(8, "Send the change around until nothing is left to split."))
  expect sketch(outcome)[..7] == "rrrrooy"
  expect outcome.scenes.map(scene => scene.line) == [6, 7, 8, 8]
  expect outcome.ledger.mat.all((_, pixel) => pixel.line == 4)
}

test "change is laid, traded or put back, and an odd bean comes back loose" {
  expect top_row(after_visit(7, "Lay the change.")) == "rrrooo."
  expect top_row(after_visit(7, "Trade the change for green sticks.\nLay the change.")) == "rrrggg."
  expect run_sentences(after_visit(7, "")).ledger.loose == 94
  expect run_sentences(after_visit(7, "Put the change back.")).ledger.loose == 97
}

test "putting the change back loosens nothing else" {
  expect reply_to(
    "Keep 1 bean back for the eye.\nTrade 2 beans for a red egg.\n"
      + after_visit(8, "Put the change back.\nTrade 94 beans for a red disc.")
  )
    == "11: You are short of 1 bean. That takes 94, and you have 93 loose. "
      + "You have 3 more traded or kept back."
}

test "a stall leaves other shapes of change alone" {
  expect top_row(after_visit(4, """
    Trade the change for blue sticks.
    The dot stall takes a disc:
      Lay 1 share as a disc.
      Give back 1 share as a disc, moved 10 ahead.
    Trade 2 beans for a green disc.
    Take it to the dot stall, starting at 7, 1.
    Send the change around until nothing is left to split.
    Lay the change.
    """))
    == "rrbb..g"
}

test "the seller says what a stall is short of" {
  expect reply_to(after_visit(1, ""))
    == "7: You are short of 1 bean. The half stall needs 2 in one piece to give every share a "
      + "bean, and your largest has 1."
  expect reply_to(after_visit(2, "Send the change around again."))
    .starts_with("8: You are short of 1 bean.")
  expect reply_to(after_visit(8, "Trade the change for red eggs.\nSend the change around again."))
    == "9: You are short of one stick. The half stall takes no other shape."
  expect reply_to(after_visit(8, "Take the change to the fan stall."))
    == "8: You are short of the fan stall. Besides mine, the market has the half stall."
  expect reply_to("Lay the change.").starts_with("3: You are short of change.")
  expect reply_to("Send the change around.")
    .starts_with("3: You are short of a stall to go back to.")
}

test "each bean that's paid becomes a pixel, if there's room" (
  beans: Handful,
  shape: Shape,
  turn: Handful,
) {
  sentences = """
    Trade {beans} beans for a thin red {shape.name}.
    Lay it at 100, 100, turned {turn} left.
    """
  outcome = run_sentences(sentences, beans: 200, columns: 200, rows: 200)
  expect outcome.ledger.mat.size == beans and outcome.ledger.loose == 200 - beans
}

test "no errand spends the beans that were kept back" (plan: Plan) {
  outcome = plan.run()
  expect outcome.ledger.bundles[0].left == 7
  for _, pixel in outcome.ledger.mat {
    expect outcome.errand.quote(pixel.line).starts_with("Lay ")
    expect outcome.errand.quote(outcome.ledger.bundles[pixel.bundle].label.line)
      != "Keep 7 beans back for the eye."
  }
}

test "in any errand, a one-line stall's share has every bean of its piece" (plan: Plan) {
  outcome = plan.run()
  (only, bundles) = (outcome.errand.stalls[2].portions[0], outcome.ledger.bundles)
  for share in bundles.filter(bundle => bundle.label.line == only.line) {
    expect share.parent.map(piece => bundles[piece].beans) == share.beans
  }
}

test "a stall that lays nothing still runs out of change to split" {
  outcome = run_sentences("""
    The echo stall takes a disc:
      Give back 9 shares as a disc, moved 1000000 ahead.
      Give back 1 share as a disc.
    Trade the rest for a red disc.
    Take it to the echo stall, starting at 1, 1.
    Send the change around again until nothing is left to split.
    Lay the change.
    """)
  parents = Set.of(outcome.ledger.bundles.filter_map(bundle => bundle.parent))
  for id, bundle in outcome.ledger.bundles { expect parents.has(id) == (bundle.beans >= 10) }
}

// Lines 3 and 4 are a stall with this one line. Line 6 takes a one-bean square to it, facing right.
fn after_step(share: Str, sentences: Str) -> Text {
  "The step stall takes a square:\n{share}\nTrade 1 bean for a red square.\n"
    + "Take it to the step stall, starting at 1, 1, turned 90 right.\n{sentences}"
}

const step_ahead = "Give back 7 shares as a square of the next color, moved 1 ahead."
const until_done = "Send the change around again until nothing is left to split."

test "a one-line stall lays a single bean, or gives it back as often as it's asked" {
  expect top_row(after_step("Lay 7 shares as a green egg, moved 2 ahead.", "")) == "..g...."
  expect top_row(after_step(step_ahead, "Lay the change.")) == ".o....."
  expect top_row(after_step(step_ahead, "Send the change around 5 times.\nLay the change."))
    == "......o"
}

test "change that would go around forever needs a number of rounds" {
  expect reply_to(after_step(step_ahead, until_done))
    == "7: You are short of a number of rounds. The step stall gives back each square whole, so your "
      + "change would go around forever. You might say: Send the change around again 3 times."
}

test "it needs none if the stall would take none of it" {
  outcome = run_sentences(
    after_step(step_ahead, "Trade the change for green eggs.\n{until_done}\nLay the change.")
  )
  expect sketch(outcome)[..7] == ".g....."
  expect outcome.scenes.map(scene => scene.line) == [5, 6, 7, 9]
}

test "a one-line stall that lays, or gives back another shape, is done after one round" {
  share = each("Lay 1 share as a square.", "Give back 1 share as an egg.")
  outcome = run_sentences(after_visit(8, """
    The step stall takes a square:
      {share}
    Trade 1 bean for a red square.
    Take it to the step stall, starting at 1, 1.
    Trade the change for green squares.
    {until_done}
    """))
  expect outcome.scenes.map(scene => scene.line) == [6, 7, 10, 11, 12, 13]
}

fn sign_of(booth: Booth) -> Text {
  if booth is :stall(name) { "{name} stall" } else { "the seller" }
}

// Compares the reply, or else every count, and every pixel's color and line.
fn compare_with_model(text: Str, splits: Splits = most_splits) {
  errand = grammar.parse(text)
  expected = model.run(errand, splits) catch refusal {
    _ = run(errand, splits) catch mistake {
      expect mistake.line == refusal.line
      expect mistake.reply().contains("You are short of {refusal.short_of}. ")
      return
    }

    panic("line {refusal.line} is short of {refusal.short_of}, and wasn't refused")
  }

  outcome = run(errand, splits)
  expect outcome.ledger.loose == expected.loose
  expect outcome.scenes.map(scene => (scene.line, scene.booth.map(sign_of)))
    == expected.moments.map(moment => (moment.line, moment.booth))
  expect outcome.scenes.map(scene => (Int(scene.tally.pouch), Int(scene.tally.mat)))
    == expected.moments.map(moment => (moment.pouch, moment.mat))
  expect outcome.ledger.mat.size == expected.mat.size
  for cell, mark in expected.mat {
    pixel = outcome.ledger.mat[cell]
    expect (pixel.line, outcome.color_of(pixel.bundle)) == (mark.line, mark.color)
  }
}

test "every example agrees with the model" {
  compare_with_model(examples[each(0..examples.size)].1.utf8_lossy())
}

test "every two sentences agree with the model" {
  first = each(sample_sentences)
  for second in sample_sentences { compare_with_model(after_stocking([first, second])) }
}

test "any errand agrees with the model" (plan: Plan) {
  for text in plan.attempts() { compare_with_model(text) }
}

test "long errands agree with the model" {
  for text in long_plan(u8(each(0..20))).attempts() { compare_with_model(text) }
}

test "time runs out just when the model says, and after any other mistake in the sentence" {
  first = each(sample_sentences)
  for second in sample_sentences {
    text = after_stocking([first, second])
    for splits in 0..=6 { compare_with_model(text, splits) }
  }
}

test "so it does in any errand" (plan: Plan, splits: Handful) {
  for text in plan.attempts() { compare_with_model(text, splits / 8) }
}

const ask_for_the_eye = "You are short of something for 'it' to mean. You kept beans back for the "
  + "eye. If you mean those, ask for them by name."

test "'it' doesn't lay the eye in place of the change, or when it's said once too often" {
  eye = "Keep 1 bean back for the eye.\n"
  expect reply_to(eye + after_visit(8, "Trade the change for a blue disc.\nLay it at 5, 5."))
    == "10: {ask_for_the_eye}"
  expect reply_to(eye + "Trade 1 bean for a red disc.\nLay it at 1, 1.\nLay it at 2, 2.")
    == "6: {ask_for_the_eye}"
}

// Lines 3 to 5.
const dot_stall =
  "The dot stall takes a disc:\nLay 1 share as a disc.\nGive back 1 share as an egg.\n"

const uses_of_it: List<Text> = [
  "Lay it at 4, 3.",
  "Trade it for a brown disc.",
  "Put it back.",
  "Take it to the dot stall, starting at 4, 3.",
]

test "'it' means kept beans in the very next sentence, and their name always does" {
  (eye, use) = ("Keep 4 beans back for the eye.\n", each(uses_of_it))
  expect run_sentences("{eye}\n# For later.\n{dot_stall}{use}").ledger.bundles[0].left == 0

  later =
    "{dot_stall}Trade 9 beans for a red disc.\n{eye}Keep 1 bean back for the beak.\nPut it back.\n"
  expect reply_to(later + use) == "10: {ask_for_the_eye}"
  expect run_sentences(later + use.replace(" it ", " the eye ")).ledger.bundles[1].left == 0
}

test "a sentence that makes no rounds still comes between 'Keep' and 'it'" {
  expect reply_to(after_visit(2, """
    Keep 1 bean back for the eye.
    Send the change around until nothing is left to split.
    Put it back.
    """))
    == "10: {ask_for_the_eye}"
}

test "every four sentences about kept beans and 'it' agree with the model" {
  sentences: List<Text> = uses_of_it + [
    "Keep 4 beans back for the eye.",
    "Keep 2 beans back for the disc.",
    "Trade 6 beans for a brown disc.",
    "Trade the eye for a black disc.",
    "Lay the disc at 1, 1.",
    "Trade the change for blue discs.",
    "# For later.",
  ]

  start = opening(100, 7, 5) + dot_stall + after_visit(8, each(sentences))
  for second in sentences {
    for third in sentences {
      for fourth in sentences { compare_with_model("{start}\n{second}\n{third}\n{fourth}") }
    }
  }
}

test "sticks and squares that turn square corners agree with the model" (beans: Handful) {
  pattern = each("mirrored at 20, 30", "in a fan, 180 degrees apart, 3 cells out, at 25, 30")
  compare_with_model("""
    Bring 400 beans.
    Unroll a mat 60 wide and 60 tall.
    The twig stall takes a stick:
      Give back 1 share as a square, at the tip, moved 1/2 left.
      Lay 3 shares as a stick, moved 1/4 ahead.
      Give back 2 shares as a stick of the next color, at the tip, turned 90 left.
      Give back 2 shares as a thin stick, moved 1/2 ahead, turned 90 right.
    Trade {2 * beans} beans for 2 red sticks.
    Take them to the twig stall, {pattern}.
    Send the change around again until nothing is left to split.
    Lay the change.
    """)
}

test "any shape at the tip of any other, laid or only taken, agrees with the model" (
  beans: Handful,
  build: Build,
  topping: Shape,
) {
  (stem, turn) = (each(Shape.all), each(30, 90, 180, 270, 360))
  compare_with_model("""
    Bring 400 beans.
    Unroll a mat 200 wide and 200 tall.
    The nudge stall takes a disc:
      Give back 1 share as a {build.name} red {stem.name}, moved 1/3 right.
    The mast stall takes a {stem.name}:
      Give back 1 share as a green {topping.name}, at the tip, moved 1 left.
      Lay 2 shares as a {build.name} red {stem.name}.
      Lay 1 share as a blue {topping.name}, at the tip.
    Trade {beans + 3} beans for a red disc.
    Take it to the nudge stall, starting at 100, 100, turned {turn} right.
    Take the change to the mast stall.
    Lay the change.
    """)
}
