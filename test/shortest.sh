#!/bin/sh
# The default search matches the shortest networks known, and each routine sorts a million hands.
set -eu

. "$(dirname "$0")/common.sh"

size=0
for known in 0 1 3 5 9 12 16 19 25 29 35 39 45 51 56 60; do
  size=$((size + 1))
  timeout 20 "$PROGRAM" search $size > $size.h
  test "$(grep -c 'h\[.*= t;' $size.h)" = $known
  "$PROGRAM" check $size.h
  timeout 20 "$PROGRAM" trial $size.h > report
  grep -F 'matches insertion sort on every hand (1,000,000 dealt' report

  unguarded < $size.h > saved.h
  test "$("$PROGRAM" check saved.h)" = "$("$PROGRAM" check $size.h)"
done
