#!/bin/sh
# Runs README.md's first commands as they're shown there, and checks what it says that they print.
set -eu
. "$(dirname "$0")/helpers.sh"

run_readme_commands "$PROGRAM" "Running it" > printed

# The picture at the top is the first command's last, and the figures are the second command's.
shown_as() { sed -n "/^\`\`\`$1\$/,/^\`\`\`\$/p" "$project/README.md" | sed '1d;$d'; }
[ "$(grep -A 20 'Attempt 300$' printed)" = "$(shown_as text)" ]
[ "$(grep , printed)" = "$(shown_as csv)" ]

[ "$(sed -n 's/.* Attempt //p' printed)" = "$(seq 300; seq 100)" ]
