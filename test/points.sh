#!/bin/sh
# A fit of scattered points has to give the mesh that apply and adapt do, in about their time.
set -eu
. "$(dirname "$0")/timing"

particles 200000 > points
compare --base-level 10 --max-level 16
