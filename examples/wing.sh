#!/bin/sh
# Fits a mesh to a made-up field around a wing, and draws it in wing.svg.
# Usage: wing.sh PROGRAM
set -eu
mesh=$1

# Prints a box for each point of the field, and then `end`. The field is a thin, tilted wing with a
# boundary layer, and three vortices in its wake.
field() {
  awk 'BEGIN {
    for (row = 0; row < 1024; row++) for (column = 0; column < 1024; column++) {
      x = (column + 0.5) / 1024; y = (row + 0.5) / 1024
      along = (x - 0.32) * 0.9 + (y - 0.45) * 0.436
      across = (y - 0.45) * 0.9 - (x - 0.32) * 0.436 + 0.03 - along ^ 2
      r = sqrt((along / 0.2) ^ 2 + (across / 0.025) ^ 2)
      density = r < 1 ? 1000 : 400 * exp(2 * (1 - r))
      for (i = 1; i <= 3; i++) {
        d = (x - 0.48 - 0.13 * i) ^ 2 + (y - 0.58 + 0.09 * (i % 2)) ^ 2
        density += 700 / i * exp(-d / (0.0005 * i))
      }
      if (density >= 1) printf "box %d %d 1 1 %d\n", column, row, density
    }
    print "end"
  }'
}

# The fit is refused if the field is cut short, or if another writer has used the new mesh.
"$mesh" init wing --base-level 4 --max-level 10
field | "$mesh" fit wing --threshold 4000 --if-commit 1 --require-end > /dev/null

"$mesh" export wing --format svg > wing.svg
"$mesh" status wing
