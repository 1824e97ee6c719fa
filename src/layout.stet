// Where a sentence puts a good: at one spot, or in a pattern if it's a set.
import ./outline { Spot }
import ./sentence { Count }

// `turn` is in degrees, clockwise.
pub data Place { column: Count, row: Count, turn: Int = 0, pattern: Pattern? = none }

// A pattern starts from its place's column and row.
pub type Pattern = row(last_column: Count, last_row: Count)

// Returns the spot of one of a good's pieces, counting from 0.
pub fn Place.spot(self, index: Size, pieces: Count) -> Spot {
  require index < pieces and (@pattern is none) == (pieces == 1)

  (right, down, turn) = match @pattern {
    none => (0, 0, @turn)
    some(:row(last_column, last_row)) => (
      nearest((last_column - @column) * index, pieces - 1),
      nearest((last_row - @row) * index, pieces - 1),
      @turn,
    )
  }

  Spot { x: F64(@column + right), y: F64(@row + down) }.turned(turn)
}

// Returns the whole number that's nearest to a fraction. Halves go away from zero.
fn nearest(numerator: Int, denominator: Count) -> Int {
  numerator.sign() * ((2 * numerator.abs() + denominator) / (2 * denominator))
}
