#!/bin/sh
# Runs every command on a mesh of a million cells, which is more than the cache holds.
set -eu

"$PROGRAM" init m --base-level 10 --max-level 31 --total 1048576000

# The export is still being read while apply writes.
"$PROGRAM" export m | awk -F, 'NR > 1 { print "add", $1, $2, (NR % 1000 == 2 ? 300 : 1) }' |
  "$PROGRAM" apply m
total=$((1048576000 + 1048576 + 1049 * 299))

# Adapting the left half keeps every cell of the right.
right_half() { "$PROGRAM" export m | awk -F, '$1 >= 1073741824' | cksum; }
kept=$(right_half)
"$PROGRAM" adapt m --threshold 10 --batch 1000 --within 0,0,1073741824,2147483648 > report
grep -q '^splits for the size rule [1-9]' report
test "$(right_half)" = "$kept"

"$PROGRAM" adapt m --threshold 10 --batch 1000 > report
grep -q '^splits for the size rule [1-9]' report
"$PROGRAM" status m | grep -qx "total $total"
test "$("$PROGRAM" check m)" = ok
test "$("$PROGRAM" export m --format svg | tail -n 1)" = '</svg>'

"$PROGRAM" adapt m --threshold 1000 --batch 1000 > /dev/null
"$PROGRAM" export m | awk -F, -v total=$total '
  NR > 1 { sum += $5 }
  END { exit !(NR == 1048577 && sum == total) }'
