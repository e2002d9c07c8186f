#!/bin/sh
# Loads files that never end, or are huge, which have to be refused without reading them all.
set -eu

# A file that isn't a table is refused from its first bytes, though this one never ends.
mkfifo endless
exec 3<> endless
echo "This is no table, and there's more to come" >&3
code=0
timeout 20 "$PROGRAM" --load endless 2> err || code=$?
[ "$code" = 1 ]
grep -q "isn't a table file" err

# So is a good table that's followed by more, however much more there is.
"$PROGRAM" --csv --save whole.table > /dev/null
code=0
{ cat whole.table; yes; } | timeout 20 "$PROGRAM" --load /dev/stdin 2> err || code=$?
[ "$code" = 1 ]
grep -q "it's damaged" err

# And one that starts as the first format did, which has no size. Its writer mustn't get to finish.
code=0
{ echo "copperplate table"; head -c 100000000 /dev/zero && touch all_read; } \
  | timeout 20 "$PROGRAM" --load /dev/stdin 2> err || code=$?
[ "$code" = 1 ]
grep -q "it's damaged" err
[ ! -e all_read ]
