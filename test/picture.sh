#!/bin/sh
# Fits a mesh to a picture of a million pixels.
set -eu

# A picture of noise is followed down to its pixels. It's loaded from a grid as README.md shows.
awk 'BEGIN {
  for (y = 0; y < 1024; y++) {
    for (x = 0; x < 1024; x++) printf "%d%s", rand() * 1000 + x % 2 * 2000, x < 1023 ? "," : "\n"
  }
}' > grid.csv
"$PROGRAM" init m --base-level 8 --max-level 10
awk -F, '{ for (i = 1; i <= NF; i++) print "box", i - 1, NR - 1, 1, 1, $i } END { print "end" }' grid.csv |
  "$PROGRAM" fit m --threshold 1 --batch 10000 --require-end > /dev/null
"$PROGRAM" export m | awk -F, '
  NR == FNR { for (i = 1; i <= NF; i++) value[(NR - 1) * 1024 + i - 1] = $i; next }
  FNR > 1 && $3 == 1 && $5 == value[$2 * 1024 + $1] { right++ }
  END { exit right != 1048576 }' grid.csv -
test "$("$PROGRAM" check m)" = ok
