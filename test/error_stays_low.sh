#!/bin/sh
# Follows the real machine, slack and noise and all, for long enough that a slow drift shows.
exec "$(dirname "$0")/../slow/error_stays_low.sh" "$PROGRAM" 1 6000
