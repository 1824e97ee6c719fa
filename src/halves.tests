test "an exact half goes away from zero, whichever way it's rounded" {
  sign = each(1, -1)
  expect round_fraction(sign * 5, 2) == sign * 3
  expect round_moves(F64(sign) * 2.5) == F64(sign * 3)
  expect round_walk(5, sign * 30) == sign * 3
}

test "moves that fall just short of a half count as one" {
  distance = 1.0 / 3.0 + 1.0 / 12.0 + 1.0 / 12.0
  expect distance < 0.5 and round_moves(distance) == 1.0
}

test "a walk that ends just short of a half doesn't count as one" {
  // It goes 17,658.4999999043 cells to the right.
  expect round_walk(51_630, 20) == 17_658
  expect round_moves(51_630.0 * F64(20).to_radians().sin()) == 17_659.0
}
