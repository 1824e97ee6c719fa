// Which good a sentence means, and that kept beans stay kept.
import server/scenarios { CommandResult }
import ../generated { Plan }
import ../helpers { after_visit, egg_stall, opening, reply_to, run_sentences, sketch, uses_of_it }
import ../main { check_answer, run_tool }

test "a name means the newest good that has it, and a good can be traded on" {
  outcome = run_sentences("""
    Trade 1 bean for a red disc.
    Trade 2 beans for a green disc.
    Trade 1 bean for a blue square.
    Trade the disc for a yellow stick.
    Lay the stick at 1, 1, turned 90 right.
    Lay the disc at 4, 1.
    """)
  expect sketch(outcome) == "yy.r... ....... ....... ....... ......."
}

test "no errand spends the beans that were kept back" (plan: Plan) {
  outcome = plan.run()
  expect outcome.ledger.bundles[0].left == 7
  for _, pixel in outcome.ledger.mat {
    expect outcome.errand.quote(pixel.line).starts_with("Lay ")
    expect outcome.errand.quote(outcome.ledger.bundles[pixel.bundle].label.line)
      != "Keep 7 beans back for the eye."
  }
}

const ask_for_the_eye = "You are short of something for 'it' to mean. You kept beans back for the "
  + "eye. If you mean those, ask for them by name."

test "'it' doesn't lay the eye in place of the change, or when it's said once too often" {
  eye = "Keep 1 bean back for the eye.\n"
  expect reply_to(eye + after_visit(8, "Trade the change for a blue disc.\nLay it at 5, 5."))
    == "10: {ask_for_the_eye}"
  expect reply_to(eye + "Trade 1 bean for a red disc.\nLay it at 1, 1.\nLay it at 2, 2.")
    == "6: {ask_for_the_eye}"
}

test "'it' means kept beans in the very next sentence, and their name always does" {
  (eye, use) = ("Keep 4 beans back for the eye.\n", each(uses_of_it))
  expect run_sentences("{eye}\n# For later.\n{egg_stall}{use}").ledger.bundles[0].left == 0

  later =
    "{egg_stall}Trade 9 beans for a red disc.\n{eye}Keep 1 bean back for the beak.\nPut it back.\n"
  expect reply_to(later + use) == "10: {ask_for_the_eye}"
  expect run_sentences(later + use.replace(" it ", " the eye ")).ledger.bundles[1].left == 0
}

test "a sentence that makes no rounds still comes between 'Keep' and 'it'" {
  expect reply_to(after_visit(2, """
    Keep 1 bean back for the eye.
    Send the change around until nothing is left to split.
    Put it back.
    """))
    == "10: {ask_for_the_eye}"
}

const fan_stall = """
  The fan stall takes a feather:
    Give back 1 share as a feather, turned 40 left.
    Give back 1 share as a feather, turned 40 right.

  """

test "the seller asks for kept beans by name" with scenarios {
  visit = "{fan_stall}Trade 20 beans for a red feather.\n"
    + "Take it to the fan stall, starting at 10, 15.\nTrade the change for a blue disc.\n"
  beak: Text = "Keep 4 beans back for the beak.\nLay it at 5, 5.\n"
  (between, line, last) =
    each((visit, 10, "Lay it at 5, 5."), (beak, 6, "Trade it for a black disc."))
  errand = opening(30, 20, 20) + "Keep 1 bean back for the eye.\n{between}{last}"
  expect run_tool("count -", errand) == CommandResult {
    exit_code: 1,
    stderr: "Line {line}: {last}\nThe seller says, \"No hurry, friend. You are short of something "
      + "for 'it' to mean. You kept beans back for the eye. If you mean those, ask for them by "
      + "name.\"\n",
  }
}

test "once they're traded, kept beans are a good like any other" with scenarios {
  errand = opening(30, 20, 20)
    + "Keep 1 bean back for the eye.\n\n# For later.\n{fan_stall}Trade it for a black disc.\n"
    + "Trade 9 beans for a red square.\nLay it at 5, 5.\nLay it at 15, 15.\n"
  check_answer("count -", errand, """
    Line  Pouch  Mat  Sentence
       3     30    0  Keep 1 bean back for the eye.
       9     30    0  Trade it for a black disc.
      10     30    0  Trade 9 beans for a red square.
      11     21    9  Lay it at 5, 5.
      12     20   10  Lay it at 15, 15.
    30 beans brought: 10 on the mat, and 20 in the pouch.

    """)
}
