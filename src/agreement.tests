// Compares the market with the slow, plain one in model.tests.
import ./generated { Handful, Plan, after_stocking, long_plan, sample_sentences }
import ./goods { Build, Shape }
import ./grammar
import ./helpers { after_visit, egg_stall, examples, opening, uses_of_it }
import ./ledger { most_splits }
import ./market { Booth, Splits }
import ./model

fn sign_of(booth: Booth) -> Text {
  if booth is :stall(name) { "{name} stall" } else { "the seller" }
}

// Compares the reply, or else every count, and every pixel's color and line.
fn compare_with_model(text: Str, splits: Splits = most_splits) {
  errand = grammar.parse(text)
  expected = model.run(errand, splits) catch refusal {
    _ = market.run(errand, splits) catch mistake {
      expect mistake.line == refusal.line
      expect mistake.reply().contains("You are short of {refusal.short_of}. ")
      return
    }

    panic("line {refusal.line} is short of {refusal.short_of}, and wasn't refused")
  }

  outcome = market.run(errand, splits)
  expect outcome.ledger.loose == expected.loose
  expect outcome.scenes.map(scene => (scene.line, scene.booth.map(sign_of)))
    == expected.moments.map(moment => (moment.line, moment.booth))
  expect outcome.scenes.map(scene => (Int(scene.tally.pouch), Int(scene.tally.mat)))
    == expected.moments.map(moment => (moment.pouch, moment.mat))
  expect outcome.ledger.mat.size == expected.mat.size
  for cell, mark in expected.mat {
    pixel = outcome.ledger.mat[cell]
    expect (pixel.line, outcome.color_of(pixel.bundle)) == (mark.line, mark.color)
  }
}

test "every example agrees with the model" {
  compare_with_model(examples[each(0..examples.size)].1.utf8_lossy())
}

test "every two sentences agree with the model" {
  first = each(sample_sentences)
  for second in sample_sentences { compare_with_model(after_stocking([first, second])) }
}

test "any errand agrees with the model" (plan: Plan) {
  for text in plan.attempts() { compare_with_model(text) }
}

test "long errands agree with the model" {
  for text in long_plan(u8(each(0..20))).attempts() { compare_with_model(text) }
}

test "time runs out just when the model says, and after any other mistake in the sentence" {
  first = each(sample_sentences)
  for second in sample_sentences {
    text = after_stocking([first, second])
    for splits in 0..=6 { compare_with_model(text, splits) }
  }
}

test "in any errand, time runs out just when the model says" (plan: Plan, splits: Handful) {
  for text in plan.attempts() { compare_with_model(text, splits / 8) }
}

test "every four sentences about kept beans and 'it' agree with the model" {
  sentences: List<Text> = uses_of_it + [
    "Keep 4 beans back for the eye.",
    "Keep 2 beans back for the disc.",
    "Trade 6 beans for a brown disc.",
    "Trade the eye for a black disc.",
    "Lay the disc at 1, 1.",
    "Trade the change for blue discs.",
    "# For later.",
  ]

  start = opening(100, 7, 5) + egg_stall + after_visit(8, each(sentences))
  for second in sentences {
    for third in sentences {
      for fourth in sentences { compare_with_model("{start}\n{second}\n{third}\n{fourth}") }
    }
  }
}

test "sticks and squares that turn square corners agree with the model" (beans: Handful) {
  pattern = each("mirrored at 20, 30", "in a fan, 180 degrees apart, 3 cells out, at 25, 30")
  compare_with_model("""
    Bring 400 beans.
    Unroll a mat 60 wide and 60 tall.
    The twig stall takes a stick:
      Give back 1 share as a square, at the tip, moved 1/2 left.
      Lay 3 shares as a stick, moved 1/4 ahead.
      Give back 2 shares as a stick of the next color, at the tip, turned 90 left.
      Give back 2 shares as a thin stick, moved 1/2 ahead, turned 90 right.
    Trade {2 * beans} beans for 2 red sticks.
    Take them to the twig stall, {pattern}.
    Send the change around again until nothing is left to split.
    Lay the change.
    """)
}

test "any shape at the tip of any other, laid or only taken, agrees with the model" (
  beans: Handful,
  build: Build,
  topping: Shape,
) {
  (stem, turn) = (each(Shape.all), each(30, 90, 180, 270, 360))
  compare_with_model("""
    Bring 400 beans.
    Unroll a mat 200 wide and 200 tall.
    The nudge stall takes a disc:
      Give back 1 share as a {build.name} red {stem.name}, moved 1/3 right.
    The mast stall takes a {stem.name}:
      Give back 1 share as a green {topping.name}, at the tip, moved 1 left.
      Lay 2 shares as a {build.name} red {stem.name}.
      Lay 1 share as a blue {topping.name}, at the tip.
    Trade {beans + 3} beans for a red disc.
    Take it to the nudge stall, starting at 100, 100, turned {turn} right.
    Take the change to the mast stall.
    Lay the change.
    """)
}
