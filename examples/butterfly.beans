# A butterfly under the sun, on a woven cloth. The prices are invented.

Bring 4,600 beans.
Unroll a black mat 101 wide and 101 tall.

# Each visit lays a wing, and gives back a smaller one to lie inside it.
The wing stall takes a feather:
  Lay 5 shares as a wide feather.
  Give back 4 shares as a wide feather of the next color, moved 1/9 ahead.

The bead stall takes a diamond:
  Lay 5 shares as a diamond.
  Lay 1 share as a yellow diamond.

# Two rows of thirteen diamonds make the borders, and one-bean pieces stitch them on.
Trade 390 beans for 13 red diamonds.
Take them to the bead stall, in a row from 9, 5 to 93, 5.
Trade 390 beans for 13 red diamonds.
Take them to the bead stall, in a row from 9, 97 to 93, 97.
Trade 46 beans for 46 green squares.
Lay them in a row from 6, 10 to 96, 10.
Trade 46 beans for 46 green squares.
Lay them in a row from 6, 92 to 96, 92.

# A wide-open fan makes the sun's rays.
Trade 28 beans for 7 orange sticks.
Lay them in a fan, 45 degrees apart, 6 cells out, at 51, 22.
Trade 37 beans for a yellow disc.
Lay it at 51, 22.

# Only the left wings are written down. The right ones follow them through every round.
Trade 1,500 beans for 2 wide green feathers.
Take them to the wing stall, mirrored at 50, 59, turned 132 left.
Send the change around again.
Trade the change for wide white feathers.
Send the change around again 2 times.
Put the change back.

Trade 2,800 beans for 2 wide red feathers.
Take them to the wing stall, mirrored at 50, 57, turned 58 left.
Send the change around again 2 times.
Put the change back.
Trade 74 beans for 2 black discs.
Lay them mirrored at 26, 42.
Trade 18 beans for 2 white discs.
Lay them mirrored at 26, 42.

# Feelers, body and head.
Trade 20 beans for 2 thin white sticks.
Lay them mirrored at 50, 44, turned 30 left.
Trade 150 beans for a thin brown egg.
Lay it at 51, 61.
Trade 37 beans for a brown disc.
Lay it at 51, 47.
Trade 18 beans for 6 thin yellow sticks.
Lay them in a row from 50, 54 to 50, 69, turned 90 right.

# Leaves to land on, between two marigolds.
Trade 90 beans for 3 green leaves.
Lay them in a fan, 60 degrees apart, 2 cells out, at 51, 91.
Trade 78 beans for 6 orange diamonds.
Lay them in a fan, 60 degrees apart, 4 cells out, at 13, 82.
Trade 78 beans for 6 orange diamonds.
Lay them in a fan, 60 degrees apart, 4 cells out, at 89, 82.
Trade 26 beans for 2 yellow diamonds.
Lay them mirrored at 13, 82.
