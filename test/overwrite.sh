#!/bin/sh
# An errand isn't saved over, however it's read and whichever of its names is the output. A fake
# standard input has no file behind it, so this takes a script.
set -e

printf 'Bring 9 beans.\nUnroll a mat 3 wide and 3 tall.\n' > errand.beans
cp errand.beans before.beans
ln -s errand.beans soft.beans
ln errand.beans hard.beans

refusal="beans: --out would overwrite a file that isn't one of my pictures"

for out in errand.beans ./errand.beans soft.beans hard.beans; do
  for command in \
    '"$PROGRAM" draw errand.beans -o $out' \
    '"$PROGRAM" draw soft.beans -o $out' \
    '"$PROGRAM" draw - -o $out < errand.beans' \
    '"$PROGRAM" draw /dev/stdin -o $out < errand.beans' \
    '"$PROGRAM" draw - -o $out <> errand.beans' \
    '"$PROGRAM" draw before.beans -o $out' \
    '"$PROGRAM" draw before.beans -o $out >> errand.beans' \
    'sed s/9/8/ errand.beans | "$PROGRAM" draw - -o $out' \
    'cat errand.beans | "$PROGRAM" draw - -o $out' \
    'cat errand.beans | "$PROGRAM" draw /dev/stdin --still -o $out'
  do
    status=0
    eval "$command" 2> reply || status=$?
    if [ $status != 2 ] || [ "$(cat reply)" != "$refusal" ]; then
      echo "not refused, with out=$out: $command" >&2
      exit 1
    fi

    cmp errand.beans before.beans
    cmp "$out" before.beans
  done
done

# A picture is replaced, even through a link.
"$PROGRAM" draw errand.beans > replay.svg
"$PROGRAM" draw errand.beans --still -o old.svg
ln -s old.svg soft.svg
"$PROGRAM" draw - -o soft.svg < errand.beans
cmp old.svg replay.svg

# A device is written to, even if the shell has sent it to a file that isn't a picture.
"$PROGRAM" draw errand.beans -o /dev/null
"$PROGRAM" draw errand.beans -o /dev/stdout | cmp - replay.svg
ln -s /dev/stdout stream
for out in '/dev/stdout >>' '/dev/fd/1 >>' 'stream >>' '/dev/stderr 2>>'; do
  echo notes > log
  eval '"$PROGRAM" draw errand.beans -o' "$out" log
  echo notes | cat - replay.svg | cmp - log
done

mkfifo pipe
timeout 60 cmp pipe replay.svg &
timeout 60 "$PROGRAM" draw errand.beans -o pipe
wait $!
