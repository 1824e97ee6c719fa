// Where a sentence puts a good: at one spot, or in a pattern if it's a set.
import ./halves { round_fraction, round_walk }
import ./sentence { Count }
import ./spot { Spot }

// `turn` is in degrees, clockwise.
pub data Place { column: Count, row: Count, turn: Int = 0, pattern: Pattern? = none }

// A pattern starts from its place's column and row.
pub type Pattern =
  | row(last_column: Count, last_row: Count)
  | fan(degrees_apart: Count, cells_out: Count?)
  | mirrored

// Returns the spot of one of a good's pieces, counting from 0. A mirror image has its partner's.
pub fn Place.spot(self, index: Size, pieces: Count) -> Spot {
  require index < pieces and (@pattern is none) == (pieces == 1)

  (right, down, turn) = match @pattern {
    none | some(:mirrored) => (0, 0, @turn)
    some(:row(last_column, last_row)) => (
      round_fraction((last_column - @column) * index, pieces - 1),
      round_fraction((last_row - @row) * index, pieces - 1),
      @turn,
    )
    some(:fan(degrees_apart, cells_out)) => {
      heading = @turn + round_fraction(degrees_apart * (2 * index - (pieces - 1)), 2)
      cells: Int = cells_out else 0
      (round_walk(cells, heading), round_walk(cells, heading - 90), heading)
    }
  }

  Spot { x: F64(@column + right), y: F64(@row + down) }.turned(turn)
}
