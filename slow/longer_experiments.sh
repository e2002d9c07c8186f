#!/bin/sh
# Runs README.md's longer lessons as they're shown there, and checks the figures that it gives.
# It takes about nine minutes.
# Usage: longer_experiments.sh PROGRAM
set -eu
. "$(dirname "$0")/../test/helpers.sh"

program=$(realpath "$1")
folder=$(mktemp -d)
trap 'rm -r "$folder"' EXIT
cd "$folder"

run_readme_commands "$program" "Longer lessons"
tmp/copperplate --csv -n 60000 --gain 0.35 > tmp/eager_longest.csv

[ "$(last_hundred eager_long 5000) $(last_hundred eager_long 20000)" = "0.15 0.34" ]
[ "$(last_hundred eager_longest 60000)" = 1.13 ]
[ "$(last_hundred brisk_long 5000) $(last_hundred brisk_long 20000)" = "0.74 1.50" ]
