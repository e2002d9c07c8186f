# Functions that the scripts here and in slow/ share. With no #! line, it isn't run as a test.

project=$(realpath "$(dirname "$0")/..")

# Runs the commands that README.md shows under a heading, in the current folder. The program that's
# given stands in for the one that they build.
# Usage: run_readme_commands PROGRAM HEADING
run_readme_commands() {
  mkdir tmp
  ln -s "$1" tmp/copperplate
  sed -n "/^## $2\$/,/^## /s/^    //p" "$project/README.md" | sed '/^stet build/d' > commands
  [ -s commands ] || { echo "README.md has no commands under \"$2\"" >&2; return 1; }
  sh -e commands
}

# Reads pictures, and prints a line with the number and the rms error of each.
rms_of_pictures() { awk '$NF == "mm" && $(NF - 2) == "rms" { print ++number, $(NF - 1) }'; }

# Prints the average rms error of the last hundred attempts in tmp/NAME.csv, or of the last hundred
# of its first so many.
# Usage: last_hundred NAME [ATTEMPTS]
last_hundred() {
  awk -v attempts="${2:-}" 'attempts == "" || NR <= attempts + 1' "tmp/$1.csv" | tail -n 100 \
    | awk -F , '{ sum += $2 } END { printf "%.2f", sum / NR }'
}
