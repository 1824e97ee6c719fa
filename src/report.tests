import server/scenarios
import ./generated { Plan }
import ./grammar
import ./helpers { opening, run_sentences }
import ./main { check_answer }
import ./market
import ./model

const sentences = """
  Keep 8 beans back for the tail.
  The half stall takes a stick:
    Lay 1 share as a thin stick.
    Give back 1 share as a blue disc, at the tip.
  Trade the tail for a red stick.
  Take it to the half stall, starting at 1, 1, turned 90 right.
  Put the change back.
  """

test "the count follows each sentence" {
  expect count(run_sentences(sentences)) == """
    Line  Pouch  Mat  Sentence
       3    100    0  Keep 8 beans back for the tail.
       7    100    0  Trade the tail for a red stick.
       8     96    4  Take it to the half stall, starting at 1, 1, turned 90 right.
       9     96    4  Put the change back.
    100 beans brought: 4 on the mat, and 96 in the pouch.

    """
}

test "count has a row for each round, and none for a sentence that makes no round" with scenarios {
  errand = """
    Bring 40 beans.
    Unroll a mat 20 wide and 20 tall.
    The halving stall takes a square:
      Lay 1 share as a square.
      Give back 1 share as a square, moved 2 right.
    Trade 9 beans for a red disc.
    Put the disc back.
    Trade 9 beans for a red square.
    Take it to the halving stall, starting at 3, 10.
    Send the change around again until nothing is left to split.
    Send the change around again until nothing is left to split.
    Put the change back.
    Trade 33 beans for a blue disc.
    """
  check_answer("count -", errand, """
    Line  Pouch  Mat  Sentence
       6     40    0  Trade 9 beans for a red disc.
       7     40    0  Put the disc back.
       8     40    0  Trade 9 beans for a red square.
       9     36    4  Take it to the halving stall, starting at 3, 10.
      10     34    6  Send the change around again until nothing is left to split.
      10     33    7  Send the change around again until nothing is left to split.
      12     33    7  Put the change back.
      13     33    7  Trade 33 beans for a blue disc.
    40 beans brought: 7 on the mat, and 33 in the pouch.

    """)
}

test "a pixel names the line that placed it, and its trades" {
  outcome = run_sentences(sentences)
  expect why(outcome, Cell { column: 4, row: 1 }) == """
    The red bean at 4, 1 was placed by line 5: Lay 1 share as a thin stick.
    Its way from the pouch:
      line 3  8 beans  kept back       Keep 8 beans back for the tail.
      line 7  8 beans  red stick       Trade the tail for a red stick.
      line 5  4 beans  thin red stick  Lay 1 share as a thin stick.

    """
  expect why(outcome, Cell { column: 7, row: 5 })
    == "No bean lies at 7, 5. That's the bare mat, which line 2 unrolled.\n"
  expect why(outcome, Cell { column: each(0, 8), row: 1 }) is none
}

test "why lists each round that one bean makes" with scenarios {
  errand = opening(30, 20, 20) + """
    The step stall takes a square:
      Give back 1 share as a square of the next color, moved 3 ahead, turned 90 right.
    Trade 1 bean for a red square.
    Take it to the step stall, starting at 5, 10.
    Send the change around again 2 times.
    Lay the change.
    """
  check_answer("why - 8 10", errand, """
    The green bean at 8, 10 was placed by line 8: Lay the change.
    Its way from the pouch:
      line 5  1 bean  red square     Trade 1 bean for a red square.
      line 4  1 bean  orange square  Give back 1 share as a square of the next color, moved 3 ahead, turned 90 right.
      line 4  1 bean  yellow square  Give back 1 share as a square of the next color, moved 3 ahead, turned 90 right.
      line 4  1 bean  green square   Give back 1 share as a square of the next color, moved 3 ahead, turned 90 right.

    """)
}

test "in any errand, why quotes the line that placed each pixel, and its trades" (plan: Plan) {
  text = plan.text()
  (source, errand) = (text.lines(), grammar.parse(text))
  outcome = market.run(errand)
  for cell, mark in model.run(errand).mat {
    story = (why(outcome, cell) else panic("it's on the mat")).lines()
    expect story[0]
      == "The {mark.color.name} bean at {cell.column}, {cell.row} was placed by line {mark.line}: "
        + source[mark.line - 1]
    expect story.size == 2 + mark.trades.size
    for at, (line, beans) in mark.trades {
      expect story[2 + at].words().list()[..3] == ["line", "{line}", "{beans}"]
      expect story[2 + at].ends_with(source[line - 1])
    }
  }
}

test "prices lists what the market sells, and says that the prices are invented" with scenarios {
  check_answer(
    "prices",
    "",
    """
      Everything costs one bean for each pixel, and a stall charges nothing for sharing.
      Colors: brown, red, orange, yellow, green, blue, black and white.
      Shapes: disc, egg, ring, square, diamond, triangle, feather, leaf and stick, plain, thin or wide.
      The prices are invented. They are not those of the real market of Tlatelolco.

      """,
  )
}
