# Xochitl and her grandfather have saved all year for a turkey.
# One bean buys one pixel. That price is invented, like the rest of this errand.

Xochitl brings 1,199 beans.
Her grandfather brings 3,000 beans.
Unroll a white mat 105 wide and 88 tall.

# "Before we spend anything," he says.
Keep 1 bean back for the eye.

The spreading stall takes a feather:
  Give back 1 share as a feather, turned 96 left, moved 1/20 ahead.
  Give back 1 share as a feather, turned 96 right, moved 1/20 ahead.
  Give back 1 share as a feather, turned 72 left, moved 1/20 ahead.
  Give back 1 share as a feather, turned 72 right, moved 1/20 ahead.
  Give back 1 share as a feather, turned 48 left, moved 1/20 ahead.
  Give back 1 share as a feather, turned 48 right, moved 1/20 ahead.
  Give back 1 share as a feather, turned 24 left, moved 1/20 ahead.
  Give back 1 share as a feather, turned 24 right, moved 1/20 ahead.
  Give back 1 share as a feather, moved 1/20 ahead.

# One feather in, three smaller feathers out.
The feather stall takes a feather:
  Lay 2 shares as a feather.
  Give back 1 share as a feather of the next color, at the tip, moved 1/10 back, turned 28 left.
  Give back 1 share as a feather of the next color, at the tip, moved 1/10 back, turned 28 right.
  Give back 1 share as a feather of the next color, at the tip, moved 1/20 back.

The leg stall takes a stick:
  Lay 4 shares as a stick.
  Lay 1 share as a stick, at the tip, turned 90 left.
  Lay 1 share as a stick, at the tip, turned 90 right.

# The tail fans out, finer each time around.
Trade 3,780 beans for a red feather.
Take it to the spreading stall, starting at 53, 52.
Take the change to the feather stall.
Send the change around again until nothing is left to split.
Lay the change.

# A ruff of dark feathers, from the same stall.
Trade 990 beans for a black feather.
Take it to the spreading stall, starting at 53, 52.
Lay the change.

# Legs, body and wings.
Trade 30 beans for an orange stick.
Take it to the leg stall, starting at 47, 73, turned 180 left.
Trade 30 beans for an orange stick.
Take it to the leg stall, starting at 59, 73, turned 180 left.
Trade 777 beans for a brown disc.
Lay it at 53, 59.
Trade 90 beans for an orange leaf.
Lay it at 39, 53, turned 172 right.
Trade 90 beans for an orange leaf.
Lay it at 67, 53, turned 172 left.

# Neck, head, beak and wattle.
Trade 110 beans for a blue feather.
Lay it at 53, 61.
Trade 97 beans for a blue disc.
Lay it at 53, 39.
Trade 26 beans for a red feather.
Lay it at 57, 42, turned 175 right.
Trade 18 beans for a yellow triangle.
Lay it at 58, 40, turned 90 right.
Trade 9 beans for a white disc.
Lay it at 54, 38.

# Whatever is left buys somewhere to stand.
Trade the rest for a thin green stick.
Lay it at 1, 86, turned 90 right.

# Xochitl lays the last bean herself. The one beneath it starts next year's savings.
Lay the eye at 54, 38.
