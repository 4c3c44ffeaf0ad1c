#!/bin/sh
# A seed gives the same routine on every run, on every machine, and on any number of cores.
set -eu

. "$(dirname "$0")/common.sh"

for size in 3 14 16; do "$PROGRAM" search $size > $size.h; done

"$PROGRAM" search 16 | cmp - 16.h
test "$(cksum < 3.h)" = "4294412144 558"
test "$(unguarded < 16.h | cksum)" = "4229451120 5452"
if command -v taskset > /dev/null; then
  core=$(taskset -cp $$ | sed 's/.*: //; s/[-,].*//')
  taskset -c "$core" "$PROGRAM" search 16 | cmp - 16.h
fi

# These answers are the plain versions', on enough walks to take turns in a team, and enough hands to
# meet draws that are in doubt.
for cores in 1 3; do
  STET_CORES=$cores "$PROGRAM" search 14 --budget 2034567 --seed 9 > found.h
  "$PROGRAM" check found.h
  test "$(unguarded < found.h | cksum)" = "1227647456 4639"
done
"$PROGRAM" trial 14.h --hands 50000000 | grep -F '(50,000,000 dealt, 31,373,443 with duplicates)'
