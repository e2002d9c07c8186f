#!/bin/sh
# Checks that the error stays at its floor, since a slightly unstable tuning looks fine for the
# first few thousand attempts. It takes about a minute.
# Usage: long_lesson.sh PROGRAM [SEED] [ATTEMPTS]
set -eu

wanted=${3:-20000}
"$1" --attempts "$wanted" --pause 0s --seed "${2:-1}" | awk -v wanted="$wanted" '
  $NF == "mm" && $(NF - 2) == "rms" {
    attempts += 1
    if (attempts < 300) next
    total += $(NF - 1)
    if ($(NF - 1) > highest) highest = $(NF - 1)
  }
  END {
    mean = total / (attempts - 299)
    print "rms error from attempt 300 to " attempts ": mean " mean " mm, highest " highest " mm"
    exit !(attempts == wanted && mean < 0.11 && highest < 0.2)
  }'
