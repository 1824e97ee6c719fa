// Returns how far right and down each piece is from the written spot, and its heading.
fn fan(pieces: Count, degrees_apart: Count, cells_out: Count?, turn: Int) -> List<(F64, F64, Int)> {
  place = Place { column: 1, row: 1, turn, pattern: :fan(degrees_apart, cells_out) }
  List
    .filled_by(pieces, index => place.spot(index, pieces))
    .map(spot => (spot.x - 1.0, spot.y - 1.0, spot.heading))
}

test "a fan goes clockwise, and half a degree rounds away from its center" {
  center = each(0, -40, 100)
  expect fan(4, 25, none, center).map(piece => piece.2 - center) == [-38, -13, 13, 38]
  expect fan(3, 25, none, center).map(piece => piece.2 - center) == [-25, 0, 25]
}

test "in a fan, half a cell goes away from the written spot" {
  expect fan(6, 60, 5, each(0, 360, -999_720)).map(piece => (piece.0, piece.1))
    == [(-3.0, 4.0), (-5.0, 0.0), (-3.0, -4.0), (3.0, -4.0), (5.0, 0.0), (3.0, 4.0)]
  expect fan(5, 60, 5, 0).map(piece => (piece.0, piece.1))
    == [(-4.0, 3.0), (-4.0, -3.0), (0.0, -5.0), (4.0, -3.0), (4.0, 3.0)]
}

test "an upright fan's spots are the same on both sides" (more: u8, apart: Count, out: Count) {
  pieces = fan(2 + Int(more), apart, out, 0)
  expect pieces.map(piece => (piece.0, piece.1))
    == pieces.reversed().map(piece => (-piece.0, piece.1))
}
