#!/bin/sh
# Runs README.md's experiments as they're shown there, and checks the figures that it gives.
set -eu
. "$(dirname "$0")/helpers.sh"

run_readme_commands "$PROGRAM" "Four experiments" > pictures.txt

first_under() { awk -F , -v mm="$1" 'NR > 1 && $2 < mm { print $1; exit }' "tmp/$2.csv"; }
rms_at() { awk -F , -v attempt="$1" '$1 == attempt { print $2 }' "tmp/$2.csv"; }

[ "$(first_under 1 eager) $(first_under 1 usual)" = "17 28" ]
[ "$(last_hundred eager) $(last_hundred usual)" = "0.15 0.10" ]
[ "$(last_hundred noisy) $(last_hundred kept) $(last_hundred lowered)" = "0.55 0.56 0.25" ]

rms_of_pictures < pictures.txt > unstable
[ "$(sort -n -k 2 unstable | head -n 1)" = "4 8.753" ]
[ "$(awk '$2 > 20 { print $1; exit }' unstable)" = 14 ]
[ "$(tail -n 1 unstable)" = "50 79.578" ]

[ "$(rms_at 300 settled) $(rms_at 301 gentle) $(rms_at 301 brisk)" = "0.098 4.291 4.291" ]
[ "$(rms_at 302 gentle) $(rms_at 302 brisk)" = "3.575 2.142" ]
[ "$(first_under 0.25 gentle) $(first_under 0.25 brisk)" = "318 306" ]
[ "$(last_hundred brisk) $(last_hundred gentle)" = "0.21 0.09" ]

# README.md also says that with no gain, a settled table fades.
tmp/copperplate --csv -n 3000 --load tmp/settled.table --gain 0 > tmp/faded.csv
[ "$(last_hundred settled) $(last_hundred faded)" = "0.10 1.08" ]
