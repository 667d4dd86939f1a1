#!/bin/sh
# A fit of scattered dots has to give the mesh that apply and adapt do, in about their time.
set -eu
. "$(dirname "$0")/timing"

particles 200000 > dots
compare_fit_with_apply_and_adapt --base-level 10 --max-level 16

# However they lie, and whatever they hold. This reshapes the particles by the awk statements in $1.
reshaped() { particles 200000 | awk "{ $1; printf \"box %d %d 1 1 %d\\n\", \$2, \$3, \$6 }"; }

reshaped '$3 = $2; $6 = NR % 1000' > dots  # Along a diagonal, some of them repeated.
compare_fit_with_apply_and_adapt --base-level 10 --max-level 16

reshaped '$2 = $2 % 2048 + NR % 16 * 4096; $3 = $3 % 2048 + NR * 7 % 16 * 4096' > dots  # In clouds.
compare_fit_with_apply_and_adapt --base-level 10 --max-level 16

reshaped '$2 = $2 * 32768 + NR % 32768; $3 = $3 * 32768 + NR % 9973' > dots  # In the widest mesh.
compare_fit_with_apply_and_adapt --base-level 10 --max-level 31

# On an even background, which puts every cell over the threshold, so that its quarters are summed.
{ echo 'box 0 0 65536 65536 1000000'; particles 200000; } > dots
compare_fit_with_apply_and_adapt --base-level 10 --max-level 16 --total $((65536 * 65536 * 1000000))
