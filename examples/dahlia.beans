# A dahlia, petals within petals. The prices are invented.

Bring 3,600 beans.
Unroll a black mat 71 wide and 71 tall.

# Each visit lays a ring of petals, and gives back a smaller flower, turned a little.
The petal stall takes a disc:
  Lay 1 share as a feather.
  Lay 1 share as a feather, turned 45 right.
  Lay 1 share as a feather, turned 90 right.
  Lay 1 share as a feather, turned 135 right.
  Lay 1 share as a feather, turned 180 right.
  Lay 1 share as a feather, turned 135 left.
  Lay 1 share as a feather, turned 90 left.
  Lay 1 share as a feather, turned 45 left.
  Give back 9 shares as a disc of the next color, turned 22 right.

Trade the rest for a red disc.
Take it to the petal stall, starting at 36, 36.
Send the change around again 2 times.
Trade the change for a red disc.
Send the change around again 2 times.
Trade the change for a brown disc.
Lay the change.
