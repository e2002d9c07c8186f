#!/bin/sh
# Runs README.md's longer lessons as they're shown there, and checks the figures that it gives.
# It takes about nine minutes.
# Usage: drift.sh PROGRAM
set -eu

program=$(realpath "$1")
readme=$(realpath "$(dirname "$0")/../README.md")
folder=$(mktemp -d)
trap 'rm -r "$folder"' EXIT
cd "$folder"

mkdir tmp
ln -s "$program" tmp/copperplate
sed -n '/^## Longer lessons/,/^## How/s/^    //p' "$readme" > commands
sh -e commands
tmp/copperplate --csv -n 60000 --gain 0.35 > tmp/eager_longest.csv

# The average of the last hundred of a file's first so many attempts.
after() {
  head -n $(($1 + 1)) "tmp/$2.csv" | tail -n 100 \
    | awk -F , '{ sum += $2 } END { printf "%.2f", sum / NR }'
}

[ "$(after 5000 eager_long) $(after 20000 eager_long)" = "0.15 0.34" ]
[ "$(after 60000 eager_longest)" = 1.13 ]
[ "$(after 5000 brisk_long) $(after 20000 brisk_long)" = "0.74 1.50" ]
