// Rounds to the nearest whole number, with halves going away from zero.
//
// One function won't do, since each kind of number has its own way of knowing that it's a half. A
// fraction is exact. A stall's moves pick up float error, so they need some slack. A fan's walk
// can't have that slack, since it may really end that near to a half.
import ./sentence { Count }

pub fn round_fraction(numerator: Int, denominator: Count) -> Int {
  numerator.mul_div(1, denominator, :half_up) else panic("it's no larger than the numerator")
}

// Moves that add up to a half can fall this far short of one, since floats can't hold a third.
const slack = 1e-7

// Rounds how far a stall has moved a piece, which may be too far for an Int.
pub fn round_moves(distance: F64) -> F64 {
  (if distance < 0.0 { distance - slack } else { distance + slack }).round()
}

// Rounds how far right a walk of some cells goes, on a heading in degrees clockwise from up.
pub fn round_walk(cells: Int, heading: Int) -> Int {
  // Only these four headings can give exactly half a cell, which `sin` would just miss.
  sine = match heading.floor_mod(360) {
    30 | 150 => 0.5
    210 | 330 => -0.5
    degrees => F64(degrees).to_radians().sin()
  }

  (F64(cells) * sine).round().to_int() else panic("it's no further than the walk")
}
