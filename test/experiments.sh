#!/bin/sh
# Runs README.md's experiments as they're shown there, and checks the figures that it gives.
set -eu

mkdir tmp
ln -s "$PROGRAM" tmp/copperplate
sed -n '/^## Three experiments/,/^## How/s/^    //p' "$(dirname "$0")/../README.md" > commands
sh -e commands > pictures.txt

first_under_1() { awk -F , 'NR > 1 && $2 < 1 { print $1; exit }' "tmp/$1.csv"; }
floor_of() { tail -n 100 "tmp/$1.csv" | awk -F , '{ sum += $2 } END { printf "%.2f", sum / NR }'; }

[ "$(first_under_1 eager) $(first_under_1 usual)" = "17 28" ]
[ "$(floor_of eager) $(floor_of usual)" = "0.15 0.10" ]
[ "$(floor_of noisy) $(floor_of kept) $(floor_of lowered)" = "0.55 0.56 0.25" ]

awk '$NF == "mm" && $(NF - 2) == "rms" { print ++attempt, $(NF - 1) }' pictures.txt > unstable
[ "$(sort -n -k 2 unstable | head -n 1)" = "4 8.753" ]
[ "$(awk '$2 > 20 { print $1; exit }' unstable)" = 14 ]
[ "$(tail -n 1 unstable)" = "50 79.578" ]
