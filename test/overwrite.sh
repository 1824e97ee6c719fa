#!/bin/sh
# An errand that's redirected to standard input isn't saved over. A fake one has no file behind it.
set -e

printf 'Bring 9 beans.\nUnroll a mat 3 wide and 3 tall.\n' > errand.beans
cp errand.beans before.beans
status=0
"$PROGRAM" draw - -o errand.beans < errand.beans 2> reply || status=$?
test $status = 2
test "$(cat reply)" = 'beans: --out would overwrite the errand'
cmp errand.beans before.beans

# Any other file can be saved over.
"$PROGRAM" draw - -o before.beans < errand.beans
"$PROGRAM" draw errand.beans | cmp - before.beans
