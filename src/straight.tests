// A stick or a square that points straight up, down, left or right is compared with one that's laid
// by hand, so these tests need no model. They work out its cell in whole numbers, with a rounding
// of their own. The last ones look at how a stick meets the square that it stands on.
import server/scenarios
import ./generated { Few, Handful }
import ./goods { Build }
import ./helpers { flag_errand, opening, run_sentences }
import ./ledger { Cell }
import ./main { check_answer, run_tool }

fn cells_of(sentences: Str) -> Set<Cell> {
  outcome = run_sentences(sentences, beans: 1_000_000, columns: 1_000_000, rows: 1_000_000)
  Set.of(outcome.ledger.mat.keys())
}

fn by_hand(beans: Int, look: Str, column: Int, row: Int, turn: Int = 360) -> Set<Cell> {
  cells_of("Trade {beans} beans for a {look}.\nLay it at {column}, {row}, turned {turn} right.")
}

// Halves go away from zero.
fn nearest(numerator: Int, denominator: Int) -> Int {
  numerator.sign() * ((2 * numerator.abs() + denominator) / (2 * denominator))
}

// The steps are for a piece that points up.
table Way | columns: Int | rows: Int {
  ahead   | 0            | -1
  right   | 1            | 0
  back    | 0            | 1
  left    | -1           | 0
}

type Quarters = Int where 1 <= it <= 4

// A move of some sixths of a length, and then some quarter turns to the right.
data Stride { sixths: Few, way: Way, quarters: Quarters }

fn Stride.words(self) -> Text {
  ", moved {@sixths}/6 {@way.name}, turned {90 * @quarters} right"
}

// Has a stall take a square of `side` by `side`, and move it as `look`.
fn check_strides(side: Int, look: Str, strides: [Stride], start: Int, is_laid: Bool) {
  var motions = "", right = 0, down = 0, quarters = 4
  for stride in strides {
    motions.add(stride.words())
    way = Way.all[(Int(stride.way) + quarters) % 4]
    right += side * stride.sixths * way.columns
    down += side * stride.sixths * way.rows
    quarters += stride.quarters
  }

  through_stall = cells_of("""
    The nudge stall takes a square:
      {if is_laid { "Lay" } else { "Give back" }} 1 share as a {look}{motions}.
    Trade {side * side} beans for a red square.
    Take it to the nudge stall, starting at {start}, {start}.
    {if is_laid { "" } else { "Lay the change." }}
    """)
  (column, row) = (start + nearest(right, 6), start + nearest(down, 6))
  expect through_stall == by_hand(side * side, look, column, row, 90 * quarters)
}

test "a square that's moved half a cell is still square" with scenarios {
  errand = opening(30, 30, 30) + """
    The nudge stall takes a square:
      Give back 1 share as a square, moved 1/2 left.
    Trade 9 beans for a red square.
    Take it to the nudge stall, starting at 10, 15.
    Lay the change.
    """
  check_answer("why - 7 14", errand, """
    The red bean at 7, 14 was placed by line 7: Lay the change.
    Its way from the pouch:
      line 5  9 beans  red square  Trade 9 beans for a red square.
      line 4  9 beans  red square  Give back 1 share as a square, moved 1/2 left.

    """)
}

test "a leg of 29 beans has a flat foot" with scenarios {
  errand = opening(30, 30, 30) + """
    The leg stall takes a stick:
      Lay 4 shares as a stick.
      Lay 1 share as a stick, at the tip, turned 90 left.
      Lay 1 share as a stick, at the tip, turned 90 right.
    Trade 29 beans for an orange stick.
    Take it to the leg stall, starting at 15, 5, turned 180 left.
    """
  check_answer("why - 18 15", errand, """
    The orange bean at 18, 15 was placed by line 5: Lay 1 share as a stick, at the tip, turned 90 left.
    Its way from the pouch:
      line 7  29 beans  orange stick  Trade 29 beans for an orange stick.
      line 5   4 beans  orange stick  Lay 1 share as a stick, at the tip, turned 90 left.

    """)
  expect run_tool("draw - --still", errand).stdout.contains(`d="M11 14h4v1h-4z"`)
}

test "each small move leaves an outline alone, near the mat's corner or far from it" {
  (look, way, start) = (each("red stick", "red square"), each(Way.all), each(20, 999_000))
  for side in 1..=5 {
    for sixths in 1..=6 {
      for quarters in 1..=4 {
        check_strides(side, look, [Stride { sixths, way, quarters }], start, is_laid: true)
      }
    }
  }
}

test "any moves leave a straight outline alone, whether the stall lays it or gives it back" (
  side: Few,
  build: Build,
  is_stick: Bool,
  strides: List<Stride>,
  is_far: Bool,
  is_laid: Bool,
) {
  look = "{build.name} red {if is_stick { "stick" } else { "square" }}"
  check_strides(side, look, strides, if is_far { 900_000 } else { 20_000 }, is_laid)
}

test "a piece keeps its outline after slanting moves too" (beans: Handful, turn: Handful) {
  look = each("red stick", "red square")
  moved = cells_of("""
    The slant stall takes a disc:
      Lay 1 share as a {look}, turned {turn} left, moved 1 ahead, turned {turn} right.
    Trade {beans} beans for a red disc.
    Take it to the slant stall, starting at 100, 100.
    """)
  unmoved = by_hand(beans, look, 100, 100)
  expect from_first_cell(moved) == from_first_cell(unmoved)
}

fn from_first_cell(cells: Set<Cell>) -> List<(Int, Int)> {
  sorted = cells.map(cell => (cell.column, cell.row)).sorted()
  sorted.map(((column, row)) => (column - sorted[0].0, row - sorted[0].1))
}

test "change isn't rounded until it's laid, and halves go away from where its own piece started" {
  // Each round moves the pieces half a cell.
  (rounds, way) = (each(1..=8), each(Way.all))
  expect cells_of("""
    The nudge stall takes a stick:
      Give back 1 share as a stick, moved 1/18 {way.name}.
    Trade 27 beans for 3 red sticks.
    Take them to the nudge stall, in a row from 20, 20 to 60, 60.
    Trade the change for blue sticks.
    Send the change around again {rounds} times.
    Lay the change.
    """)
    == Set.of([20, 40, 60].flat_map(start => {
      cells = nearest(rounds + 1, 2)
      by_hand(9, "red stick", start + cells * way.columns, start + cells * way.rows).keys()
    }))
}

test "a tip goes with the stick that's laid" {
  // The first stick's foot goes from row 45.5 to 45, which takes its tip from 42.5 to 42. The
  // others then start at 42.25 and 42.5. If the tip had stayed behind, they'd both be in row 43.
  expect cells_of("""
    The mast stall takes a stick:
      Lay 1 share as a stick, moved 1/2 ahead.
      Lay 1 share as a stick, at the tip, moved 1/36 back, turned 90 right.
      Lay 1 share as a stick, at the tip, moved 1/18 back, turned 90 left.
    Trade 9 beans for a red stick.
    Take it to the mast stall, starting at 50, 50.
    """)
    == by_hand(3, "red stick", 50, 45)
      .union(by_hand(3, "red stick", 50, 42, 90))
      .union(by_hand(3, "red stick", 50, 42, 270))
}

test "a disc or a leaf isn't rounded, and nor is a stick or a square that slants" {
  (look, turn) = each(("red disc", 360), ("red leaf", 90), ("red stick", 45), ("red square", 30))
  moved = cells_of("""
    The nudge stall takes a square:
      Lay 1 share as a {look}, moved 1/2 right, turned {turn} right.
    Trade 81 beans for a red square.
    Take it to the nudge stall, starting at 50, 50.
    """)
  expect moved != by_hand(81, look, each(54, 55), 50, turn)
}

test "a flagpole stands on its square" with scenarios {
  (square, place, column, row) = each(
    (16, "10, 15", 10, 13),
    (36, "10, 10, turned 180 left", 10, 13),
    (17, "10, 15, turned 90 left", 8, 15),
  )
  errand = flag_errand(square, 5, "stick", place)
  check_answer("why - {column} {row}", errand, """
    The green bean at {column}, {row} was placed by line 5: Lay 5 shares as a green stick, at the tip.
    Its way from the pouch:
      line 6  {square + 5} beans  red disc     Trade the rest for a red disc.
      line 5   5 beans  green stick  Lay 5 shares as a green stick, at the tip.

    """)
}

test "a flagpole that just reaches the mat's top loses no bean" with scenarios {
  check_answer("count -", flag_errand(16, 5, "stick", "10, 7"), """
    Line  Pouch  Mat  Sentence
       6     21    0  Trade the rest for a red disc.
       7      0   21  Take it to the flag stall, starting at 10, 7.
    21 beans brought: 21 on the mat, and 0 in the pouch.

    """)
}

test "a leaf at a square's tip stands on the square" with scenarios {
  errand = flag_errand(4, 20, "leaf", "5, 10, turned 90 right")
  check_answer("why - 6 10", errand, """
    The green bean at 6, 10 was placed by line 5: Lay 20 shares as a green leaf, at the tip.
    Its way from the pouch:
      line 6  24 beans  red disc    Trade the rest for a red disc.
      line 5  20 beans  green leaf  Lay 20 shares as a green leaf, at the tip.

    """)
}

test "a square that a stall takes, and doesn't lay, has the tip of one that's laid" with scenarios {
  errand = """
    Bring 8 beans.
    Unroll a mat 20 wide and 20 tall.
    The mast stall takes a square:
      Give back 1 share as a green stick, at the tip.
    Trade 8 beans for 2 red squares.
    Take them to the mast stall, mirrored at 6, 10.
    Lay the change.
    """
  check_answer("why - 15 9", errand, """
    The green bean at 15, 9 was placed by line 7: Lay the change.
    Its way from the pouch:
      line 5  8 beans  2 red squares      Trade 8 beans for 2 red squares.
      line 6  4 beans  red square 2 of 2  Take them to the mast stall, mirrored at 6, 10.
      line 4  4 beans  green stick        Give back 1 share as a green stick, at the tip.

    """)
}

// Has a stall lay a red square after some motions, and then a green stick at its tip.
fn check_flagpole(square: Int, build: Build, motions: Str, stick: Int, stick_build: Build) {
  sentences = """
    The flag stall takes a disc:
      Lay {square} shares as a {build.name} red square{motions}.
      Lay {stick} shares as a {stick_build.name} green stick, at the tip.
    Trade the rest for a red disc.
    Take it to the flag stall, starting at 500,000, 500,000.
    """
  outcome = run_sentences(sentences, beans: square + stick, columns: 1_000_000, rows: 1_000_000)
  mat = outcome.ledger.mat
  red = Set.of(mat.keys().filter(cell => outcome.color_of(mat[cell].bundle) == :red))
  expect red.size == square and mat.size == square + stick
  expect mat.any((cell, _) => not red.has(cell) and touches(cell, red))
}

// By a side or a corner.
fn touches(cell: Cell, cells: Set<Cell>) -> Bool {
  [-1, 0, 1].any(right => {
    [-1, 0, 1].any(down => cells.has(Cell { column: cell.column + right, row: cell.row + down }))
  })
}

test "a stick at the tip of each small square touches it, and covers none of it" {
  (build, turn) = (each(Build.all), each(90, 180, 270, 360))
  for square in 1..=200 {
    for stick in [1, 5, 40] {
      check_flagpole(square, build, ", turned {turn} right", stick, :wide)
    }
  }
}

test "any stick at a moved square's tip touches it, and covers none of it" (
  square: Handful,
  times: Few,
  build: Build,
  stick: Handful,
  stick_build: Build,
  strides: List<Stride>,
) {
  motions = strides.map(stride => stride.words()).join("")
  check_flagpole(square * times, build, motions, stick, stick_build)
}

// These are the exceptions to the rule in NOTES.md about a stick at a square's tip. Float error in
// ranking their cells breaks a tie between two rows, and the owner has chosen to keep the outlines.
test "two squares keep their stray cells when they point down, and a stick fits beside them" {
  (square, row, strays, stick) = each((512, 511, 2, 1088), (104_448, 662, 45, 219_960))
  expect by_hand(square, "red square", 500, 500, 180).count(cell => cell.row == row) == strays
  check_flagpole(square, :plain, ", turned 180 right", stick, :wide)
}
