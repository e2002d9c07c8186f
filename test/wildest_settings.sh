#!/bin/sh
# Runs full-size lessons with the wildest settings and nudges that are allowed.
set -eu

# The most unstable lesson plays to its end, and resumes exactly.
wild="--gain 2 --lead 200ms --smoothing 0.2ms --slack 0.1 --noise 0.05"
timeout 30 "$PROGRAM" --csv $wild --save wild.table > wild.csv
[ "$(wc -l < wild.csv)" = 301 ]
"$PROGRAM" -n 120 --pause 0s $wild --save parts.table > /dev/null
"$PROGRAM" -n 180 --csv --load parts.table --save parts.table > parts.csv
[ "$(tail -n 180 wild.csv)" = "$(tail -n +2 parts.csv)" ]
cmp wild.table parts.table

# So it does after the largest nudges, though its motors are at their limits already.
for nudge in 0.5 -0.5; do
  "$PROGRAM" -n 30 --csv --load wild.table --nudge $nudge --save nudged.table > /dev/null
  "$PROGRAM" -n 1 --csv --load wild.table --nudge $nudge --save parts.table > /dev/null
  "$PROGRAM" -n 29 --csv --load parts.table --save parts.table > /dev/null
  cmp nudged.table parts.table
done
