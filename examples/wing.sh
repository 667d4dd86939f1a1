#!/bin/sh
# Fits a mesh to a made-up field around a wing, and draws it in wing.svg.
# Usage: wing.sh PROGRAM
set -eu
mesh=$1

# Turns an export into changes that set each cell from the field at its center. The field is a thin,
# tilted wing with a boundary layer, and three vortices in its wake. An `end` is passed on.
sample() {
  awk -F, '$0 == "end" { print; next } NR > 1 {
    x = ($1 + $3 / 2) / 1024; y = ($2 + $3 / 2) / 1024
    along = (x - 0.32) * 0.9 + (y - 0.45) * 0.436
    across = (y - 0.45) * 0.9 - (x - 0.32) * 0.436 + 0.03 - along ^ 2
    r = sqrt((along / 0.2) ^ 2 + (across / 0.025) ^ 2)
    density = r < 1 ? 1000 : 400 * exp(2 * (1 - r))
    for (i = 1; i <= 3; i++) {
      d = (x - 0.48 - 0.13 * i) ^ 2 + (y - 0.58 + 0.09 * (i % 2)) ^ 2
      density += 700 / i * exp(-d / (0.0005 * i))
    }
    printf "set %d %d %d\n", $1, $2, density * $3 * $3
  }'
}

"$mesh" init wing --base-level 4 --max-level 10
for round in 1 2 3 4 5; do
  # The count is read before the export, and `end` is sent only if the export finishes.
  commits=$("$mesh" status wing | sed -n 's/^commits //p')
  { "$mesh" export wing && echo end; } | sample |
    "$mesh" apply wing --if-commit "$commits" --require-end
  "$mesh" adapt wing --threshold 4000 > /dev/null
done

"$mesh" export wing --format svg > wing.svg
"$mesh" status wing
