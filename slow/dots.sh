#!/bin/sh
# As test/dots.sh, with a million dots and 17 million cells. Run it in an empty folder, with the
# built program's path in PROGRAM.
set -eu
. "$(dirname "$0")/../test/timing"

particles 1000000 > dots
compare_fit_with_apply_and_adapt --base-level 12 --max-level 16
