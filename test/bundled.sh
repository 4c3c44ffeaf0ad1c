#!/bin/sh
# Runs each command with the largest bundle, at its real size.
set -eu

. "$(dirname "$0")/common.sh"
need_gnu_time

# With the default options, a bundle's answers are those of its routines, one after another.
for size in $(seq 2 16); do
  "$PROGRAM" search "$size" > one.h 2>> summaries
  { cat one.h; echo; } >> routines
  "$PROGRAM" check one.h >> checks
  "$PROGRAM" trial one.h >> trials
done

timeout 60 "$PROGRAM" bundle 16 > bundle.h 2> errors
cmp errors summaries
sed '/^#ifndef SORTNET_HAND_UP_TO_16$/,$d' bundle.h | cmp - routines
"$PROGRAM" check bundle.h | cmp - checks
timeout 60 "$PROGRAM" trial bundle.h | cmp - trials

# Deals hands of mixed sizes, with many of the largest tile, and orders them by insertion sort.
awk 'BEGIN {
  srand(1)
  for (n = 0; n < 50000; n++) {
    size = int(rand() * 17)
    dealt = sorted = ""
    for (i = 0; i < size; i++) {
      tile = rand() < 0.1 ? 255 : int(rand() * 256)
      dealt = dealt (i ? " " : "") tile
      for (at = i; at > 0 && hand[at - 1] > tile; at--) hand[at] = hand[at - 1]
      hand[at] = tile
    }
    for (i = 0; i < size; i++) sorted = sorted (i ? " " : "") hand[i]
    print dealt > "dealt"
    print sorted > "sorted"
  }
}'
yes '' | head -n 50000 > blank

ten_million() {
  for _ in $(seq 1 200); do cat "$1"; done
}

# Each core has buffers of its own, so the limit on memory is for a fixed number of them.
expect_sorted() {
  ten_million "$1" \
    | STET_CORES=4 env time -f '%x %M' -o usage timeout 30 "$PROGRAM" sort bundle.h | cksum > sum
  ten_million "$2" | cksum | cmp - sum
  read -r code kilobytes < usage
  test "$code" = 0
  test "$kilobytes" -lt 10000
}

expect_sorted dealt sorted
expect_sorted blank blank
