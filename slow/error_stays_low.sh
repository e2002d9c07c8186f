#!/bin/sh
# Checks that the error stays at its floor, since a slightly unstable tuning looks fine for the
# first few thousand attempts. It takes about a minute.
# Usage: error_stays_low.sh PROGRAM [SEED] [ATTEMPTS]
set -eu
. "$(dirname "$0")/../test/helpers.sh"

wanted=${3:-20000}
"$1" --attempts "$wanted" --pause 0s --seed "${2:-1}" | rms_of_pictures | awk -v wanted="$wanted" '
  { attempts = $1 }
  attempts >= 300 {
    total += $2
    if ($2 > highest) highest = $2
  }
  END {
    mean = total / (attempts - 299)
    print "rms error from attempt 300 to " attempts ": mean " mean " mm, highest " highest " mm"
    exit !(attempts == wanted && mean < 0.11 && highest < 0.2)
  }'
