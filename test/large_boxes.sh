#!/bin/sh
# Fits a mesh to a field of a million large boxes.
set -eu

# Each of these boxes has some 10^12 points, and no two share a corner.
"$PROGRAM" init wide --base-level 6 --max-level 22
awk 'BEGIN { for (i = 0; i < 1000000; i++) print "box", i, i * 7919 % 1000000, 2000000, 1000000, 1 }' |
  "$PROGRAM" fit wide --threshold 100000000000000 --batch 10000 > report
grep -q '^splits for the threshold [1-9]' report
"$PROGRAM" status wide | grep -qx 'total 2000000000000000000'
test "$("$PROGRAM" check wide)" = ok
