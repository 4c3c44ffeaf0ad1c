#!/bin/sh
# Names huge files and pipes as the routine. Refusing one has to take only a few megabytes.
set -eu

. "$(dirname "$0")/common.sh"
need_gnu_time

expect_refused() {
  code=0
  env time -f %M -o kilobytes timeout 20 "$PROGRAM" $command "$1" > output 2> errors || code=$?
  cat errors kilobytes
  test $code = 1
  test ! -s output
  test "$(cat errors)" = "sortnet: $1: too large: a routine's file may have at most 1,048,576 bytes"
  test "$(tail -n 1 kilobytes)" -lt 10000
}

{ "$PROGRAM" search 3 --budget 0; yes //; } | head -c 1048574 > full.h
printf // >> full.h
truncate -s 200M zeros
mkfifo pipe

for command in check sort trial; do
  expect_refused zeros < /dev/null

  # This stands for an endless pipe, without filling the machine if the limit is ever lost.
  yes 3 2 1 | head -c 102000000 | expect_refused /dev/stdin

  # One byte too many is refused with the pipe still open.
  { cat full.h; echo; exec sleep 30; } > pipe &
  trap 'kill $!' EXIT
  expect_refused pipe < /dev/null
  trap - EXIT
  kill $!
  wait

  # A routine of just the limit passes through a pipe too.
  cat full.h > pipe &
  echo 3 2 1 | "$PROGRAM" $command pipe > output
  echo 3 2 1 | "$PROGRAM" $command full.h | cmp - output
  wait
done
