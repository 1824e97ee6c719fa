#!/bin/sh
# A replay has at most a million hops.
set -e

refusal='beans: the replay would have more than 1,000,000 hops, so draw it with --still'

# `head` stops a replay that isn't refused, before it can fill the disk.
check_refused() {
  said=$({ timeout 60 "$PROGRAM" draw "$1" 2>&1 || echo "exit $?"; } | head -n 3)
  if [ "$said" != "$(printf '%s\nexit 2' "$refusal")" ]; then
    echo "not refused: $1" >&2
    exit 1
  fi
}

cat > slow.beans <<'END'
Bring 4,000 beans.
Unroll a mat 100 wide and 100 tall.
The slow stall takes a disc:
  Lay 1 share as a disc.
  Give back 999 shares as a disc.
Trade the rest for a red disc.
Take it to the slow stall, starting at 50, 50.
Send the change around again until nothing is left to split.
END
check_refused slow.beans

# Prints an errand with every kind of hop, and that many in all. Each comment counts its line's.
errand_with_hops() {
  cat <<END
Bring 1,000,000 beans.
Unroll a mat 3 wide and 3 tall.
Keep $(($1 - 135)) beans back for later.
The half stall takes a square:
  Lay 1 share as a square.
  Give back 1 share as a square.
Trade 25 beans for a red square.              # 50
Lay it at 2, 2.                               # 9 land, and 16 miss
Trade 9 beans for a blue square.              # 18
Take it to the half stall, starting at 2, 2.  # 18, and 4 are bumped
Trade the change for green squares.           # 8
Put the change back.                          # 4
Keep 1 bean back for the eye.                 # 1
Put it back.                                  # 1
Keep 2 beans back for the beak.               # 2
Lay it at 2, 2.                               # 2, and 2 are bumped
END
}

errand_with_hops 1000000 > most.beans
test "$("$PROGRAM" draw most.beans | grep -c '^<animateMotion')" = 1000000
errand_with_hops 1000001 > over.beans
check_refused over.beans
