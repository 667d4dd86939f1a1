#!/bin/sh
# Runs the backup recipe that README.md shows.
set -eu

awk '/^    flock air/ { found = 1 } found && !NF { exit } found' "$(dirname "$0")/../README.md" > recipe
test -s recipe
ln -s "$PROGRAM" mesh

change() { echo 'add 0 0 1' | "$PROGRAM" apply air; }
contents() { "$PROGRAM" status "$1" && "$PROGRAM" export "$1"; }

back_up() {
  sh recipe > /dev/null
  test "$(contents backup)" = "$(contents air)" || { echo "the backup is stale"; exit 1; }
}

"$PROGRAM" init air --base-level 5 --max-level 6 --total 16000
for round in 1 2 3; do
  change
  back_up
done
