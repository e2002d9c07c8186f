#!/bin/sh
# Runs the built program, $PROGRAM, in an empty folder.
set -eu

"$PROGRAM" > out
[ "$(wc -l < out)" = 20 ]
