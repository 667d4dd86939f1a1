# Helpers for the scripts that time fit.

# Runs a command, and sets `spent` to the processor time that it took, in hundredths of a second.
measure() {
  spent=$( ("$@" > /dev/null && times) | awk -F '[ms]' 'NR == 2 { print int(6000 * $1 + 100 * $2) }')
  test -n "$spent"
}

# Loads the file `dots` into one new mesh by fit, and into another by apply and then adapt. Fit has to
# give the same mesh, in at most twice their time. The options are init's. Apply is given only the boxes
# of 1 by 1, which are the dots, so --total has to account for any other.
compare_fit_with_apply_and_adapt() {
  rm -rf fitted applied
  "$PROGRAM" init fitted "$@"
  cp -a fitted applied
  awk '$4 == 1 { print "add", $2, $3, $6 }' dots > changes

  measure "$PROGRAM" apply applied changes
  both=$spent
  measure "$PROGRAM" adapt applied --threshold 1000000000
  both=$((both + spent))
  measure "$PROGRAM" fit fitted dots --threshold 1000000000

  echo "fit took $spent, and apply and adapt $both"
  test "$("$PROGRAM" export fitted | cksum)" = "$("$PROGRAM" export applied | cksum)"
  test $spent -le $((2 * both))
}

# Prints $1 dots, scattered over an area that's 65536 wide.
particles() {
  awk -v count=$1 'BEGIN { s = 1; for (i = 0; i < count; i++) {
    s = s * 16807 % 2147483647; x = s % 65536
    s = s * 16807 % 2147483647; print "box", x, s % 65536, 1, 1, 1 } }'
}
