#!/bin/sh
# Runs the example that README.md shows, and compares what it prints with what's shown there.
set -eu

awk '/^    \$ / { found = 1 } found && !NF { exit } found { print substr($0, 5) }' \
  "$(dirname "$0")/../README.md" > shown
grep -q '^\$ ./mesh export' shown
ln -s "$PROGRAM" mesh

sed -n 's/^\$ //p' shown | while IFS= read -r command; do
  printf '$ %s\n' "$command"
  sh -ec "$command" < /dev/null
done > printed
diff shown printed
