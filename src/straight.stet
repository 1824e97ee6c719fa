// The rule for a straight box, which is a stick or a square that points straight up, down, left or
// right. It only keeps its outline if its edges run between cells, and two things see to that:
// - As it's laid, its spot goes to the nearest cell.
// - For a side that's an even number of cells, its middle shifts half a cell from there.
// Its tip goes with it.
import ./goods { Shape }
import ./halves { round_moves }
import ./spot { Spot }

fn is_straight_box(shape: Shape, spot: Spot) -> Bool { shape.is_boxy() and spot.heading % 90 == 0 }

// Returns where a shape lies if it's laid on this spot. Halves go away from `start`, which is a
// cell's middle.
pub fn settled(shape: Shape, spot: Spot, start: Spot) -> Spot {
  if not is_straight_box(shape, spot) { return spot }
  Spot {
    ..spot,
    x: start.x + round_moves(spot.x - start.x),
    y: start.y + round_moves(spot.y - start.y),
  }
}

// Returns how many cells a shape of this width lies to the right of its middle, as it points.
pub fn shift_right(shape: Shape, middle: Spot, width: F64) -> F64 {
  if is_straight_box(shape, middle) { half_if_even(width) } else { 0.0 }
}

// Returns how many cells a shape of this length lies behind its middle. A stick is laid by its foot
// and stays on it, so only a square shifts back.
pub fn shift_back(shape: Shape, middle: Spot, length: F64) -> F64 {
  if shape.anchor is :middle and is_straight_box(shape, middle) {
    half_if_even(length)
  } else {
    0.0
  }
}

fn half_if_even(side: F64) -> F64 {
  cells = side.round().to_int() else panic("a side is no longer than a pouch of beans")
  if cells % 2 == 0 { 0.5 } else { 0.0 }
}
