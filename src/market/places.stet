// Whether a good can go where a sentence says, and what would work if it can't.
part of market

// `stall` is the one that the good is being taken to, if any.
fn Market.check_place(self, line: Line, good: Good, place: Place, stall: read Stall?) {
  claim if fails mistake { mistake.line == line }

  if place.pattern is none and good.is_set() {
    fail Mistake { line, shortage: :pattern(@offer(good, place, stall)) }
  }

  if place.pattern is not none and not good.is_set() {
    fail Mistake { line, shortage: :set(@offer(good, place, stall)) }
  }

  if place.pattern is some(:mirrored) and good.pieces > 2 {
    fail Mistake { line, shortage: :pair(good.pieces, @offer(good, place, stall)) }
  }

  @check_on_mat(line, place.column, place.row)
  if place.pattern is some(:row(column, row)) { @check_on_mat(line, column, row) }
}

fn Market.check_on_mat(self, line: Line, column: Count, row: Count) {
  (columns, rows) = (max(column - @mat.columns, 0), max(row - @mat.rows, 0))
  if columns > 0 or rows > 0 { fail Mistake { line, shortage: :mat_room(columns, rows) } }
}

// Returns what the seller offers when a good doesn't suit its place. The spot or the stall may be
// wrong too, and this mustn't repeat that.
fn Market.offer(self, good: Good, place: Place, stall: read Stall?) -> Offer {
  (column, row) = (min(place.column, @mat.columns), min(place.row, @mat.rows))
  offered: OfferedPlace = if good.is_set() { :row(row, @mat.columns) } else { :spot(column, row) }

  if stall is some(visited) and visited.can_split(good.look.shape, @beans_per_piece(good)) {
    Offer { good: good.name, stall: visited.name, place: offered }
  } else {
    Offer { good: good.name, stall: none, place: offered }
  }
}
