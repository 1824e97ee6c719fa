// A mirrored pair is compared with one good that goes the same way alone, so these tests need no
// model.
import server/scenarios
import ./generated { Few, Handful }
import ./goods { Build, Color, Shape }
import ./helpers { opening, run_sentences, wing_stall }
import ./ledger { Cell }
import ./main { check_answer }

fn colors_of(columns: Int, sentences: Str) -> Map<Cell, Color> {
  outcome = run_sentences(sentences, beans: 2000, columns: columns, rows: 20)
  Map.of_pairs(outcome.ledger.mat.map((cell, pixel) => (cell, outcome.color_of(pixel.bundle))))
}

// The sentences say "mirrored at" once.
fn check_pair(columns: Int, beans: Int, look: Str, sentences: Str) {
  alone = sentences.replace("stall, mirrored", "stall, starting").replace(" mirrored", "")
  first = colors_of(columns, "Trade {beans} beans for 1 {look}.\n{alone}")
  pair = colors_of(columns, "Trade {2 * beans + 1} beans for 2 {look}.\n{sentences}")
  for row in 1..=20 {
    for column in 1..=columns {
      (cell, opposite) = (Cell { column, row }, Cell { column: columns + 1 - column, row })
      (as_written, reflected) = (first.get(cell), first.get(opposite))
      expect pair.get(cell) == (as_written else reflected)
        or pair.get(cell) == (reflected else as_written)
    }
  }
}

test "every small shape is mirrored cell for cell, on an odd or an even mat" {
  (shape, build, columns) = (each(Shape.all), each(Build.all), each(19, 20))
  for beans in 1..=20 {
    for spot in [
      "6, 9",
      "1, 2, turned 90 right",
      "10, 9, turned 30 left",
      "17, 5, turned 180 left",
    ] {
      check_pair(columns, beans, "{build.name} red {shape.name}", "Lay them mirrored at {spot}.")
    }
  }
}

fn check_through_stalls(shape: Shape, beans: Int, columns: Int, spot: Str) {
  check_pair(
    columns,
    beans,
    "red feathers",
    """
      The wing stall takes a feather:
        Lay 2 shares as a {shape.name}, moved 1/7 right.
        Give back 3 shares as a feather of the next color, at the tip, turned 125 left.
        Give back 1 share as a disc, moved 1/3 left, turned 90 right.
      The down stall takes a disc:
        Give back 1 share as a wide {shape.name}, moved 1/2 right, turned 20 left.
        Lay 1 share as a black square.
      The droop stall takes a feather:
        Give back 1 share as a feather, moved 1/5 left, turned 40 right.
      Take them to the wing stall, mirrored at {spot}.
      Send the change around again 2 times.
      Take the change to the down stall.
      Trade the change for blue feathers.
      Send the change around again until nothing is left to split.
      Take the change to the wing stall.
      Send the change around again until nothing is left to split.
      Take the change to the droop stall.
      Send the change around again 2 times.
      Lay the change.
      """,
  )
}

test "a pair stays mirrored through rounds, other stalls and trades of the change" {
  check_through_stalls(each(Shape.all), 120, each(60, 61), "15, 15, turned 10 right")
}

test "any pair stays mirrored through stalls, even where it overlaps or misses the mat" (
  shape: Shape,
  more: Handful,
  column: Few,
  margin: Few,
  turn: Handful,
) {
  check_through_stalls(shape, 60 + more, 2 * column + margin, "{column}, 12, turned {turn} right")
}

test "the halves of a pair can overlap" with scenarios {
  errand = opening(30, 20, 20) + """
    Keep 2 beans back for the eyes.
    Trade them for 2 black discs.
    Trade 18 beans for 2 red squares.
    Lay them mirrored at 10, 10.
    Lay the discs mirrored at 8, 5.
    """
  check_answer("count -", errand, """
    Line  Pouch  Mat  Sentence
       3     30    0  Keep 2 beans back for the eyes.
       4     30    0  Trade them for 2 black discs.
       5     30    0  Trade 18 beans for 2 red squares.
       6     18   12  Lay them mirrored at 10, 10.
       7     16   14  Lay the discs mirrored at 8, 5.
    30 beans brought: 14 on the mat, and 16 in the pouch.

    """)
}

test "why follows a mirror image through a stall and a trade" with scenarios {
  errand = opening(30, 20, 20) + wing_stall + """
    Trade 18 beans for 2 red squares.
    Take them to the wing stall, mirrored at 6, 5.
    Trade the change for blue discs.
    Lay the change.
    """
  check_answer("why - 18 5", errand, """
    The blue bean at 18, 5 was placed by line 9: Lay the change.
    Its way from the pouch:
      line 6  18 beans  2 red squares      Trade 18 beans for 2 red squares.
      line 7   9 beans  red square 2 of 2  Take them to the wing stall, mirrored at 6, 5.
      line 5    1 bean  black disc         Give back 1 share as a black disc, moved 1 left.
      line 8    1 bean  blue disc          Trade the change for blue discs.

    """)
}

test "why follows a mirror image through a one-line stall" with scenarios {
  errand = opening(30, 20, 20) + """
    The nudge stall takes a square:
      Give back 1 share as a blue square, at the tip, moved 1 left.
    Trade 18 beans for 2 red squares.
    Take them to the nudge stall, mirrored at 6, 8.
    Lay the change.
    """
  check_answer("why - 19 5", errand, """
    The blue bean at 19, 5 was placed by line 7: Lay the change.
    Its way from the pouch:
      line 5  18 beans  2 red squares      Trade 18 beans for 2 red squares.
      line 6   9 beans  red square 2 of 2  Take them to the nudge stall, mirrored at 6, 8.
      line 4   9 beans  blue square        Give back 1 share as a blue square, at the tip, moved 1 left.

    """)
}
