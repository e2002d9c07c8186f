#!/bin/sh
# Runs a full-size lesson through the built program, $PROGRAM, whole and in two parts.
set -eu

# This takes about a second. The limit leaves room for a slow and busy machine.
timeout 20 "$PROGRAM" --attempts 300 --pause 0s --save whole.table > whole.txt
[ "$(grep -c Attempt whole.txt)" = 300 ]

"$PROGRAM" --attempts 120 --pause 0s --save parts.table > parts.txt
"$PROGRAM" --attempts 180 --pause 0s --load parts.table --save parts.table >> parts.txt
cmp whole.txt parts.txt
cmp whole.table parts.table
