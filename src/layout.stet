// Where a sentence puts a good: at one spot, or in a pattern if it's a set.
import ./outline { Spot }
import ./sentence { Count }

// `turn` is in degrees, clockwise.
pub data Place { column: Count, row: Count, turn: Int = 0, pattern: Pattern? = none }

// A pattern starts from its place's column and row.
pub type Pattern =
  | row(last_column: Count, last_row: Count)
  | fan(degrees_apart: Count, cells_out: Count?)
  | mirrored

// Returns the spot of one of a good's pieces, counting from 0. A mirror image has its partner's.
pub fn Place.spot(self, index: Size, pieces: Count) -> Spot {
  require index < pieces and (@pattern is none) == (pieces == 1)

  (right, down, turn) = match @pattern {
    none | some(:mirrored) => (0, 0, @turn)
    some(:row(last_column, last_row)) => (
      nearest((last_column - @column) * index, pieces - 1),
      nearest((last_row - @row) * index, pieces - 1),
      @turn,
    )
    some(:fan(degrees_apart, cells_out)) => {
      heading = @turn + nearest(degrees_apart * (2 * index - (pieces - 1)), 2)
      cells: Int = cells_out else 0
      (cells_right(cells, heading), cells_right(cells, heading - 90), heading)
    }
  }

  Spot { x: F64(@column + right), y: F64(@row + down) }.turned(turn)
}

// Returns the whole number that's nearest to a fraction. Halves go away from zero.
fn nearest(numerator: Int, denominator: Count) -> Int {
  numerator.sign() * ((2 * numerator.abs() + denominator) / (2 * denominator))
}

// Returns how far right a walk of some cells goes, to the nearest cell. Halves go away from zero.
fn cells_right(cells: Int, heading: Int) -> Int {
  // Only these four headings can give exactly half a cell, which `sin` would just miss.
  sine = match heading.floor_mod(360) {
    30 | 150 => 0.5
    210 | 330 => -0.5
    degrees => F64(degrees).to_radians().sin()
  }

  (F64(cells) * sine).round().to_int() else panic("it's no further than the walk")
}
