#!/bin/sh
# Runs a full-size lesson through the built program, $PROGRAM, in an empty folder.
set -eu

# This takes about a second. The limit leaves room for a slow and busy machine.
timeout 20 "$PROGRAM" --attempts 300 --pause 0s --save whole.table > whole.txt
[ "$(grep -c Attempt whole.txt)" = 300 ]

"$PROGRAM" --attempts 120 --pause 0s --save parts.table > parts.txt
"$PROGRAM" --attempts 180 --pause 0s --load parts.table --save parts.table >> parts.txt
cmp whole.txt parts.txt
cmp whole.table parts.table

# A signal stops a lesson that never pauses, and what was learned is saved.
code=0
timeout --preserve-status 2 "$PROGRAM" -n 1000000 --pause 0s --save stopped.table > /dev/null || code=$?
[ "$code" = 143 ]
"$PROGRAM" -n 1 --load stopped.table > /dev/null

# So it does with --csv, whose lines come as the attempts end.
code=0
timeout --preserve-status 2 "$PROGRAM" -n 1000000 --csv --save stopped.table > stopped.csv || code=$?
[ "$code" = 143 ]
next=$("$PROGRAM" -n 1 --csv --load stopped.table | tail -n 1 | cut -d , -f 1)
printed=$(tail -n 1 stopped.csv | cut -d , -f 1)
[ "$next" = $((printed + 1)) ]

# Lost output is reported, and the table is the same as with pictures.
for csv in "" --csv; do
  code=0
  "$PROGRAM" $csv --save "lost$csv.table" > /dev/full 2> err || code=$?
  [ "$code" = 3 ]
  grep -q "output was lost" err
done
cmp lost.table lost--csv.table

# The most unstable lesson plays to its end, and resumes exactly.
wild="--gain 2 --lead 200ms --smoothing 0.2ms --slack 0.1 --noise 0.05"
timeout 30 "$PROGRAM" --csv $wild --save wild.table > wild.csv
[ "$(wc -l < wild.csv)" = 301 ]
"$PROGRAM" -n 120 --pause 0s $wild --save parts.table > /dev/null
"$PROGRAM" -n 180 --csv --load parts.table --save parts.table > parts.csv
[ "$(tail -n 180 wild.csv)" = "$(tail -n +2 parts.csv)" ]
cmp wild.table parts.table

# So it does after the largest nudges, though its motors are at their limits already.
for nudge in 0.5 -0.5; do
  "$PROGRAM" -n 30 --csv --load wild.table --nudge $nudge --save nudged.table > /dev/null
  "$PROGRAM" -n 1 --csv --load wild.table --nudge $nudge --save parts.table > /dev/null
  "$PROGRAM" -n 29 --csv --load parts.table --save parts.table > /dev/null
  cmp nudged.table parts.table
done

# A file that isn't a table is refused from its first bytes, though this one never ends.
mkfifo endless
exec 3<> endless
echo "This is no table, and there's more to come" >&3
code=0
timeout 20 "$PROGRAM" --load endless 2> err || code=$?
[ "$code" = 1 ]
grep -q "isn't a table file" err

# So is a good table that's followed by more, however much more there is.
code=0
{ cat whole.table; yes; } | timeout 20 "$PROGRAM" --load /dev/stdin 2> err || code=$?
[ "$code" = 1 ]
grep -q "it's damaged" err

# And one that starts as the first format did, which has no size. Its writer mustn't get to finish.
code=0
{ echo "copperplate table"; head -c 100000000 /dev/zero && touch all_read; } \
  | timeout 20 "$PROGRAM" --load /dev/stdin 2> err || code=$?
[ "$code" = 1 ]
grep -q "it's damaged" err
[ ! -e all_read ]

# Lost output is reported at once, ahead of a save that fails too.
code=0
"$PROGRAM" --save /dev/full > /dev/full 2> err || code=$?
[ "$code" = 1 ]
[ "$(cut -c 1-23 err)" = "$(printf "copperplate: output was\ncopperplate: can't save")" ]
