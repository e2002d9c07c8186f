#!/bin/sh
# Runs README.md's experiments as they're shown there, and checks the figures that it gives.
set -eu

mkdir tmp
ln -s "$PROGRAM" tmp/copperplate
sed -n '/^## Four experiments/,/^## Longer lessons/s/^    //p' "$(dirname "$0")/../README.md" > commands
sh -e commands > pictures.txt

first_under() { awk -F , -v mm="$1" 'NR > 1 && $2 < mm { print $1; exit }' "tmp/$2.csv"; }
rms_at() { awk -F , -v attempt="$1" '$1 == attempt { print $2 }' "tmp/$2.csv"; }
floor_of() { tail -n 100 "tmp/$1.csv" | awk -F , '{ sum += $2 } END { printf "%.2f", sum / NR }'; }

[ "$(first_under 1 eager) $(first_under 1 usual)" = "17 28" ]
[ "$(floor_of eager) $(floor_of usual)" = "0.15 0.10" ]
[ "$(floor_of noisy) $(floor_of kept) $(floor_of lowered)" = "0.55 0.56 0.25" ]

awk '$NF == "mm" && $(NF - 2) == "rms" { print ++attempt, $(NF - 1) }' pictures.txt > unstable
[ "$(sort -n -k 2 unstable | head -n 1)" = "4 8.753" ]
[ "$(awk '$2 > 20 { print $1; exit }' unstable)" = 14 ]
[ "$(tail -n 1 unstable)" = "50 79.578" ]

[ "$(rms_at 300 settled) $(rms_at 301 gentle) $(rms_at 301 brisk)" = "0.098 4.291 4.291" ]
[ "$(rms_at 302 gentle) $(rms_at 302 brisk)" = "3.575 2.142" ]
[ "$(first_under 0.25 gentle) $(first_under 0.25 brisk)" = "318 306" ]
[ "$(floor_of brisk) $(floor_of gentle)" = "0.21 0.09" ]

# README.md also says that with no gain, a settled table fades.
tmp/copperplate --csv -n 3000 --load tmp/settled.table --gain 0 > tmp/faded.csv
[ "$(floor_of settled) $(floor_of faded)" = "0.10 1.08" ]
