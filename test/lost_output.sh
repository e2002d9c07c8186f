#!/bin/sh
# Runs lessons whose output goes to a full disk.
set -eu

# Lost output is reported, and the table is the same as with pictures.
for csv in "" --csv; do
  code=0
  "$PROGRAM" $csv --save "lost$csv.table" > /dev/full 2> err || code=$?
  [ "$code" = 3 ]
  grep -q "output was lost" err
done
cmp lost.table lost--csv.table

# It's reported at once, ahead of a save that fails too.
code=0
"$PROGRAM" --save /dev/full > /dev/full 2> err || code=$?
[ "$code" = 1 ]
[ "$(cut -c 1-23 err)" = "$(printf "copperplate: output was\ncopperplate: can't save")" ]
