#!/bin/sh
# Runs README.md's program, with its later examples added to the end of `main`, and checks that it
# prints what README.md shows.
set -e
mkdir -p tmp
out=$(mktemp -d tmp/readme_XXXXXX)
trap 'rm -r "$out"' EXIT

blocks() { sed -n "/^\`\`\`$1\$/,/^\`\`\`\$/p" README.md | grep -v '^```'; }

blocks stet | awk '
  /^import / { sub("lockers/", "") }
  is_main_done { print "  " $0; next }
  /^}$/ { is_main_done = 1; next }
  { print }
  END { print "}" }
' > "$out/day.stet"

stet run "$out/day.stet" > "$out/printed"
blocks text | diff - "$out/printed"
