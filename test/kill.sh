#!/bin/sh
# Kills real runs of adapt and fit, and exports the mesh as they write. Every export has to be a valid
# mesh, and the last has to equal that of a run that was left alone.
set -eu

# Checks an export without the program's help. The mesh is 1024 wide.
verify() {
  awk -F, -v total="$2" '
    function is_cell(x, y, side) { return (x - x % side "," y - y % side "," side) in cells }
    NR > 1 { cells[$1 "," $2 "," $3]++; area += $3 * $3; sum += $5 }
    END {
      if (area != 1024 * 1024 || sum != total) { print "wrong area or total"; exit 1 }
      for (key in cells) {
        split(key, cell, ","); x = cell[1]; y = cell[2]; side = cell[3]
        if (cells[key] > 1 || x % side || y % side) { print "bad cell " key; exit 1 }
        for (larger = 2 * side; larger <= 1024; larger *= 2) {
          if (is_cell(x, y, larger)) { print "overlap at " key; exit 1 }
          if (larger == 2 * side) continue
          for (i = 0; i < 4; i++) {
            near_x = i % 2 ? x + side : x - 1; near_y = i > 1 ? y + side : y - 1
            if (near_x >= 0 && near_y >= 0 && is_cell(near_x, near_y, larger)) {
              print "steep step at " key; exit 1
            }
          }
        }
      }
    }' "$1"
}

# Checks that each cell holds the sum of the boxes in the file `field`.
verify_sums() {
  awk -F '[ ,]' '
    function overlap(a, a_size, b, b_size) {
      size = (a + a_size < b + b_size ? a + a_size : b + b_size) - (a > b ? a : b)
      return size > 0 ? size : 0
    }
    $1 == "box" { n++; x[n] = $2; y[n] = $3; w[n] = $4; h[n] = $5; d[n] = $6; next }
    FNR > 1 {
      sum = 0
      for (i = 1; i <= n; i++) sum += overlap($1, $3, x[i], w[i]) * overlap($2, $3, y[i], h[i]) * d[i]
      if (sum != $5) { print "wrong sum in " $0; exit 1 }
    }' field "$1"
}

# Prints the cells that are outside the rectangle 100,100,200,500.
outside() {
  awk -F, 'NR > 1 && ($1 + $3 <= 100 || $1 >= 300 || $2 + $3 <= 100 || $2 >= 600)' "$1" | sort
}

# Usage: kill_and_finish CHECK COMMAND ARGUMENT...
# Runs the command on `calm`, and leaves what it printed in `report`. Then runs it on m, kills it ten
# times, and lets it finish. CHECK is given each export from during a run or after a kill.
kill_and_finish() {
  check=$1 command=$2
  shift 2
  "$PROGRAM" $command calm "$@" > report
  "$PROGRAM" export calm > expected

  commits=$("$PROGRAM" status m | grep '^commits')
  for round in 1 2 3 4 5 6 7 8 9 10; do
    "$PROGRAM" $command m "$@" --batch 1 > /dev/null &
    writer=$!

    # Until the first commit, a fit's mesh still has its old quantities.
    while kill -0 $writer && "$PROGRAM" status m | grep -qx "$commits"; do :; done
    sleep 0.02
    "$PROGRAM" export m > during
    kill -9 $writer 2> /dev/null || true  # It may have finished.
    wait $writer 2> /dev/null || test $? = 137
    "$PROGRAM" export m > after
    $check during
    $check after
  done

  "$PROGRAM" $command m "$@" > /dev/null
  "$PROGRAM" export m | cmp - expected
}

for folder in calm m; do
  "$PROGRAM" init $folder --base-level 4 --max-level 10 --total 1000
  printf 'add 300 300 90000\nadd 700 500 5000\n' | "$PROGRAM" apply $folder
done

check_adapt() { verify "$1" 96000; }
kill_and_finish check_adapt adapt --threshold 3

# One new spike is well inside the rectangle, one is by its edge, and one is outside.
for folder in calm m; do
  printf 'add 150 150 90000\nadd 290 300 90000\nadd 800 800 90000\n' | "$PROGRAM" apply $folder
done

"$PROGRAM" export m > before
outside before > kept
check_part() {
  verify "$1" 366000
  test -z "$(outside "$1" | comm -13 - kept)"
}
kill_and_finish check_part adapt --threshold 1 --within 100,100,200,500
grep -q '^splits for the size rule [1-9]' report

printf 'box 101 203 300 100 2\nbox 350 250 1 500 9\n' > field
check_fit() {
  verify "$1" 64500
  verify_sums "$1"
}
kill_and_finish check_fit fit field --threshold 3
