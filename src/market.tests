import ./generated { Handful }
import ./goods { Shape }
import ./helpers { reply_to, run_sentences, sketch }
import ./ledger { Cell }

test "beans are traded, laid and counted" {
  outcome = run_sentences("""
    Keep 1 bean back for the eye.
    Trade 9 beans for a red square.
    Lay the square at 2, 2.
    Lay the eye at 2, 2.
    """)
  expect sketch(outcome) == "rrr.... rbr.... rrr.... ....... ......."
  expect outcome.scenes.map(scene => (scene.line, scene.tally.pouch, scene.tally.mat))
    == [(3, 100, 0), (4, 100, 0), (5, 91, 9), (6, 91, 9)]
  expect outcome.ledger.mat[Cell { column: 1, row: 1 }].line == 5
  expect outcome.ledger.mat[Cell { column: 2, row: 2 }].line == 6
}

test "beans that miss the mat, or are put back, can be spent again" {
  outcome = run_sentences("""
    Trade 9 beans for a red square.
    Lay it at 7, 5.
    Trade the rest for a blue disc.
    Put it back.
    """)
  expect sketch(outcome) == "....... ....... ....... .....rr .....rr"
  expect outcome.ledger.loose == 96
}

test "the seller says what you're short of" {
  expect reply_to("Trade 120 beans for a red disc.")
    == "3: You are short of 20 beans. That takes 120, and you have 100 loose."
  expect reply_to("Keep 1 bean back for the eye.\nTrade 100 beans for a red disc.")
    == "4: You are short of 1 bean. That takes 100, and you have 99 loose. "
      + "You have 1 more traded or kept back."
  expect reply_to("Trade the rest for a red disc.\nTrade the rest for a red egg.")
    .starts_with("4: You are short of 1 bean.")
  expect reply_to("Trade 1 bean for a red egg.\nLay the disc at 1, 1.")
    == "4: You are short of the disc. Apart from loose beans and change, you have the egg. "
      + "Trade for what you need first."
  expect reply_to("Lay it at 1, 1.").starts_with("3: You are short of something for 'it' to mean.")
  expect reply_to("Trade 1 bean for a red egg.\nLay it at 8, 7.")
    .starts_with("4: You are short of 1 column and 2 rows of mat.")
}

test "each bean that's paid becomes a pixel, if there's room" (
  beans: Handful,
  shape: Shape,
  turn: Handful,
) {
  sentences = """
    Trade {beans} beans for a thin red {shape.name}.
    Lay it at 100, 100, turned {turn} left.
    """
  outcome = run_sentences(sentences, beans: 200, columns: 200, rows: 200)
  expect outcome.ledger.mat.size == beans and outcome.ledger.loose == 200 - beans
}
