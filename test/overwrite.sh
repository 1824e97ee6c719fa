#!/bin/sh
# An errand isn't saved over, however it's read and whichever of its names is the output. A fake
# standard input has no file behind it, so this takes a script.
set -e

printf 'Bring 9 beans.\nUnroll a mat 3 wide and 3 tall.\n' > errand.beans
cp errand.beans before.beans
ln -s errand.beans soft.beans
ln errand.beans hard.beans

for out in errand.beans ./errand.beans soft.beans hard.beans; do
  for command in \
    '"$PROGRAM" draw errand.beans -o $out' \
    '"$PROGRAM" draw soft.beans -o $out' \
    '"$PROGRAM" draw - -o $out < errand.beans' \
    '"$PROGRAM" draw /dev/stdin -o $out < errand.beans' \
    '"$PROGRAM" draw - -o $out <> errand.beans' \
    'cat errand.beans | "$PROGRAM" draw - -o $out' \
    'cat errand.beans | "$PROGRAM" draw /dev/stdin --still -o $out'
  do
    status=0
    eval "$command" 2> reply || status=$?
    if [ $status != 2 ] || [ "$(cat reply)" != 'beans: --out would overwrite the errand' ]; then
      echo "not refused, with out=$out: $command" >&2
      exit 1
    fi

    cmp errand.beans before.beans
    cmp "$out" before.beans
  done
done

# Any other file can be saved over.
"$PROGRAM" draw - -o before.beans < errand.beans
"$PROGRAM" draw errand.beans | cmp - before.beans
