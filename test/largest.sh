#!/bin/sh
# Runs a full pouch of a million beans through each command.
set -e

cat > full.beans <<'END'
Bring 1,000,000 beans.
Unroll a mat 1000000 wide and 1000000 tall.
Trade the rest for a red disc.
Lay it at 999000, 999000.
END
"$PROGRAM" count full.beans | grep -q '1,000,000 on the mat, and 0 in the pouch'
"$PROGRAM" why full.beans 999000 999000 | grep -q 'placed by line 4'
test "$("$PROGRAM" draw full.beans --still | tail -n 1)" = '</svg>'
"$PROGRAM" draw full.beans 2>&1 | head -n 1 | grep -q 'more than 1,000,000 hops'

# This stall lays a few beans each time, so its change goes around about 190,000 times.
cat > slow.beans <<'END'
Bring 1,000,000 beans.
Unroll a mat 5000 wide and 5000 tall.
The slow stall takes a disc:
  Lay 1 share as a disc.
  Give back 99999 shares as a disc, moved 1/100 ahead, turned 1 left.
Trade the rest for a red disc.
Take it to the slow stall, starting at 2500, 2500.
Send the change around again until nothing is left to split.
END
"$PROGRAM" count slow.beans | tail -n 1 | grep -q '^1,000,000 beans brought'
"$PROGRAM" why slow.beans 2500 2500 | grep -q 'placed by line 4'

# Its replay would have billions of hops, which are too many to count one by one.
timeout 60 "$PROGRAM" draw slow.beans 2>&1 | head -n 1 | grep -q 'more than 1,000,000 hops'

# A set of a million pieces, in each pattern that takes that many, and the largest pair.
check_set() {
  printf '%s\n' 'Bring 1,000,000 beans.' 'Unroll a mat 1000000 wide and 1000000 tall.' \
    "Trade the rest for $1 red discs." "Lay them $2." > set.beans
  "$PROGRAM" why set.beans "$3" "$4" | grep -q "red disc $1 of $1"
}

check_set 1,000,000 'in a row from 1, 1 to 1000000, 1000000' 1000000 1000000
check_set 1,000,000 'in a fan, 999,360 degrees apart, 999,999 cells out, at 5, 1000000' 5 1
check_set 2 'mirrored at 1000, 1000' 999001 1000

# A one-line stall never wears a piece down, so a full pouch can go around a million times.
cat > whole.beans <<'END'
Bring 1,000,000 beans.
Unroll a mat 2000 wide and 2000 tall.
The dye stall takes a disc:
  Give back 1,000,000 shares as a disc of the next color, turned 1 right.
Trade the rest for a red disc.
Take it to the dye stall, starting at 1000, 1000.
Send the change around again 1,000,000 times.
Lay the change.
END
"$PROGRAM" count whole.beans | tail -n 1 | grep -q '1,000,000 on the mat, and 0 in the pouch'
test "$("$PROGRAM" why whole.beans 1000 1000 | grep -c '^  line 4  1,000,000 beans')" = 1000001
timeout 60 "$PROGRAM" draw whole.beans 2>&1 | head -n 1 | grep -q 'more than 1,000,000 hops'

# The stalls split two million pieces at most, however many more a sentence asks for.
droop() {
  printf '%s\n' "Bring $1 beans." 'Unroll a mat 30 wide and 30 tall.' \
    'The droop stall takes a leaf:' 'Give back 1 share as a leaf of the next color, turned 40 right.' \
    "Trade the rest for $1 red leaves." 'Take them to the droop stall, in a row from 6, 10 to 26, 10.' \
    "Send the change around again $2 times." 'Lay the change.' > droop.beans
}

droop 1,000 1,999
test "$("$PROGRAM" why droop.beans 26 10 | grep -c '^  line 4')" = 2000
droop 1,000 1,000,000
for command in 'count droop.beans' 'why droop.beans 1 1' 'draw droop.beans' 'draw droop.beans --still'
do
  status=0
  timeout 60 "$PROGRAM" $command > printed 2> reply || status=$?
  test $status = 1
  test ! -s printed
  grep -q 'short of time at the market' reply
done
