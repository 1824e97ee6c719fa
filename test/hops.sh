#!/bin/sh
# A replay has at most a million hops.
set -e

refusal='beans: the replay would have more than 1,000,000 hops, so draw it with --still'

# `head` stops a replay that isn't refused, before it can fill the disk.
check_refused() {
  said=$({ timeout 60 "$PROGRAM" draw "$1" 2>&1 || echo "exit $?"; } | head -n 3)
  if [ "$said" != "$(printf '%s\nexit 2' "$refusal")" ]; then
    echo "not refused: $1" >&2
    exit 1
  fi
}

cat > slow.beans <<'END'
Bring 4,000 beans.
Unroll a mat 100 wide and 100 tall.
The slow stall takes a disc:
  Lay 1 share as a disc.
  Give back 999 shares as a disc.
Trade the rest for a red disc.
Take it to the slow stall, starting at 50, 50.
Send the change around again until nothing is left to split.
END
check_refused slow.beans
