#!/bin/sh
# Runs a full-size lesson through the built program, $PROGRAM, in an empty folder.
set -eu

# This takes about a second. The limit leaves room for a slow and busy machine.
timeout 20 "$PROGRAM" --attempts 300 --pause 0s --save whole.table > whole.txt
[ "$(grep -c Attempt whole.txt)" = 300 ]

"$PROGRAM" --attempts 120 --pause 0s --save parts.table > parts.txt
"$PROGRAM" --attempts 180 --pause 0s --load parts.table --save parts.table >> parts.txt
cmp whole.txt parts.txt
cmp whole.table parts.table

# A signal stops a lesson that never pauses, and what was learned is saved.
code=0
timeout --preserve-status 2 "$PROGRAM" -n 1000000 --pause 0s --save stopped.table > /dev/null || code=$?
[ "$code" = 143 ]
"$PROGRAM" -n 1 --load stopped.table > /dev/null

# A file that isn't a table is refused from its first bytes, though this one never ends.
mkfifo endless
exec 3<> endless
echo "This is no table, and there's more to come" >&3
code=0
timeout 20 "$PROGRAM" --load endless 2> err || code=$?
[ "$code" = 1 ]
grep -q "isn't a table file" err

# So is a good table that's followed by more, however much more there is.
code=0
{ cat whole.table; yes; } | timeout 20 "$PROGRAM" --load /dev/stdin 2> err || code=$?
[ "$code" = 1 ]
grep -q "it's damaged" err

# And one that starts as the first format did, which has no size. Its writer mustn't get to finish.
code=0
{ echo "copperplate table"; head -c 100000000 /dev/zero && touch all_read; } \
  | timeout 20 "$PROGRAM" --load /dev/stdin 2> err || code=$?
[ "$code" = 1 ]
grep -q "it's damaged" err
[ ! -e all_read ]
