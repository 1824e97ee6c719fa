import server/scenarios
import ./goods { Build }
import ./helpers { opening }
import ./main { check_answer }

fn outline_of(shape: Shape, beans: Beans, spot: Spot, build: Build = :plain) -> Outline {
  Outline.new(Look { color: :red, shape, build }, beans, spot)
}

// Draws a shape on a mat of 7 by 7, with a space between rows.
fn sketch_shape(shape: Shape, beans: Beans, spot: Spot) -> Text {
  cells = outline_of(shape, beans, spot).cells_within(7, 7)
  rows = List.filled_by(7, y => {
    List
      .filled_by(7, x => if cells.has(Cell { column: x + 1, row: y + 1 }) { "#" } else { "." })
      .join("")
  })

  rows.join(" ")
}

const center = Spot { x: 4.0, y: 4.0 }

test "small shapes look like themselves" {
  expect sketch_shape(:disc, 21, center)
    == "....... ..###.. .#####. .#####. .#####. ..###.. ......."
  expect sketch_shape(:square, 16, center)
    == "....... ....... ..####. ..####. ..####. ..####. ......."
  expect sketch_shape(:diamond, 13, center)
    == "....... ...#... ..###.. .#####. ..###.. ...#... ......."
  expect sketch_shape(:ring, 12, center)
    == "....... ..###.. .#...#. .#...#. .#...#. ..###.. ......."
  expect sketch_shape(:stick, 3, center.turned(90))
    == "....... ....... ....... ...###. ....... ....... ......."
}

test "a single bean of any shape lands on its spot, however it's turned" {
  (shape, build) = (each(Shape.all), each(Build.all))
  for turn in 0..360 {
    expect outline_of(shape, 1, center.turned(turn), build).cells_within(7, 7)
      == [Cell { column: 4, row: 4 }]
  }
}

test "a one-bean ring lands where a disc would, even between cells" (
  right: i8,
  down: i8,
  turn: i16,
) {
  (build, start) = (each(Build.all), each(50.0, 999_000.0))
  spot = Spot { x: start + F64(right) / 6.0, y: start + F64(down) / 6.0 }.turned(turn)
  expect outline_of(:ring, 1, spot, build).cells_within(1_000_000, 1_000_000)
    == outline_of(:disc, 1, spot, build).cells_within(1_000_000, 1_000_000)
}

test "a one-bean ring has a ring's length, for a stall to move it by" {
  expect outline_of(:ring, 1, center).length.to_fixed(2) == "1.41"
}

test "a row of one-bean rings lands along the mat's bottom" with scenarios {
  errand =
    opening(30, 30, 30) + "Trade 5 beans for 5 red rings.\nLay them in a row from 2, 30 to 10, 30."
  check_answer("count -", errand, """
    Line  Pouch  Mat  Sentence
       3     30    0  Trade 5 beans for 5 red rings.
       4     25    5  Lay them in a row from 2, 30 to 10, 30.
    30 beans brought: 5 on the mat, and 25 in the pouch.

    """)
}

test "every small shape covers one cell for each bean" {
  (shape, build) = (each(Shape.all), each(Build.all))
  for beans in 1..=40 {
    for heading in [0, 17, 45, 90] {
      cells = outline_of(shape, beans, Spot { x: 0.5, y: 0.25, heading }, build).cells()
      expect Set.of(cells).size == beans
    }
  }
}

test "any shape covers one cell for each bean" (
  shape: Shape,
  build: Build,
  size: u8,
  heading: i16,
  x: i8,
) {
  beans = Int(size) * 7 + 1
  spot = Spot { x: F64(x) / 16.0, y: 0.0 }.turned(heading)
  expect Set.of(outline_of(shape, beans, spot, build).cells()).size == beans
}

test "cells off the mat are left out, however far off" {
  expect outline_of(:square, 9, Spot { x: 1.0, y: 1.0 }).cells_within(7, 7).size == 4
  expect outline_of(:disc, 9, Spot { x: 1e30, y: 1.0 }).cells_within(7, 7).is_empty()
}

test "a shape keeps every cell that's on the mat, over any edge of a tall or a wide one" {
  (shape, heading) = (each(Shape.all), each(0, 45, 90))
  (columns, rows) = each((3, 60), (60, 3))
  for along in -25..=85 {
    for (x, y) in [(along, 2), (2, along)] {
      outline = outline_of(shape, 60, Spot { x: F64(x), y: F64(y), heading })
      expect outline.cells_within(columns, rows)
        == outline.cells().filter(cell => 1 <= cell.column <= columns and 1 <= cell.row <= rows)
    }
  }
}

test "a shape with a foot stands on its spot, and points up" {
  shape = each(Shape.all.filter(shape => shape.anchor is :foot))
  rows = outline_of(shape, 400, center).cells().map(cell => cell.row)
  (top, bottom) = (rows.min() else panic("it has cells"), rows.max() else panic("it has cells"))
  expect bottom == 4

  // A triangle is heavier below its middle, and a feather above.
  upper = rows.count(row => 2 * row < top + bottom)
  if shape is :triangle { expect upper < 150 }
  if shape is :feather { expect upper > 220 }
}

test "a straight stick or square has the same outline on every cell, on the mat or off it" {
  (shape, build): (Shape, Build) = (each(:stick, :square), each(Build.all))
  for beans in 1..=150 {
    for heading in [0, 90, -90, -180] {
      at_zero = outline_of(shape, beans, Spot { x: 0.0, y: 0.0, heading }, build).cells()
      for (x, y) in [(1, 1), (-3, 70), (999_999, 524_288)] {
        cells = outline_of(shape, beans, Spot { x: F64(x), y: F64(y), heading }, build).cells()
        expect Set.of(cells.map(cell => Cell { column: cell.column - x, row: cell.row - y }))
          == Set.of(at_zero)
      }
    }
  }
}
