#!/bin/sh
# Runs a full-size lesson through the built program, $PROGRAM, in an empty folder.
set -eu

# This takes about a second. The limit leaves room for a slow and busy machine.
timeout 20 "$PROGRAM" --attempts 300 --pause 0s > whole.txt
[ "$(grep -c Attempt whole.txt)" = 300 ]
