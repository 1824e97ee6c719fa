# Where the beans come from. Cacao pods grow straight from the trunk. The prices are invented.

Bring 2,400 beans.
Unroll a white mat 110 wide and 103 tall.

The branch stall takes a stick:
  Lay 2 shares as a stick.
  Give back 5 shares as a stick, at the tip, moved 1/40 back, turned 46 left.
  Give back 5 shares as a stick, at the tip, moved 1/40 back, turned 52 right.
  Give back 5 shares as a stick, at the tip, moved 1/40 back, turned 4 left.

The pod stall takes a leaf:
  Lay 8 shares as a leaf.
  Lay 1 share as a yellow stick, moved 1/10 ahead.

Trade 2,400 beans for a brown stick.
Take it to the branch stall, starting at 55, 99.
Send the change around again 2 times.
Trade the change for green leaves.
Lay the change.

Trade 75 beans for a red leaf.
Take it to the pod stall, starting at 52, 67, turned 150 left.
Trade 75 beans for an orange leaf.
Take it to the pod stall, starting at 59, 75, turned 150 right.

Trade 320 beans for a thin green stick.
Lay it at 16, 101, turned 90 right.
