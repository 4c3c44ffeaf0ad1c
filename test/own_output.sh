#!/bin/sh
# Sends what `sort` prints to the end of the file that it's reading.
set -eu

# A run that never ends can't fill the disk.
ulimit -f 100000

"$PROGRAM" search 3 > 3.h 2> /dev/null
"$PROGRAM" bundle 16 --budget 0 > bundle.h 2> /dev/null

echo 3 2 1 > hands
"$PROGRAM" sort 3.h < hands >> hands
printf '3 2 1\n1 2 3\n' | cmp - hands

yes '9 255 9 0 12 11 10 64' | head -n 200000 > hands
{ cat hands; yes '0 9 9 10 11 12 64 255' | head -n 200000; } > expected
"$PROGRAM" sort bundle.h < hands >> hands
cmp expected hands

ln hands other_name
run() { "$PROGRAM" sort bundle.h 2> errors && echo 0 > code || echo $? > code; }

# The file gains just what its hands give through a pipe, whichever way the output gets there.
expect_sorted_once() {
  cat given > hands
  eval "$1"
  test "$(cat code errors)" = 0
  cat given sorted | cmp - hands
}

expect_refused() {
  cat given > hands
  eval "$1"
  test "$(cat code errors)" = '2
sortnet: standard input and output are the same file, so sort could read its own hands'
  cmp given hands
}

# The files are cut at any byte, and some end around the end of a piece.
awk 'BEGIN {
  srand(1)
  for (n = 0; n < 100000; n++) {
    for (left = int(rand() * 17); left > 0; left--) printf "%d ", int(rand() * 256)
    print ""
  }
}' > dealt

for size in 0 1 2 50 4096 65536 131071 131072 131073 262144 1000001 2500000; do
  echo "a file of $size bytes"
  head -c $size dealt > given
  cat given | "$PROGRAM" sort bundle.h > sorted
  expect_sorted_once 'run < hands >> hands'
  expect_sorted_once 'run < hands >> other_name'
  expect_sorted_once 'run < hands | cat >> hands'
  expect_sorted_once 'run < hands | tee -a hands > /dev/null'

  # When the file is open for writing too, or partly read, sort can't learn how much of it is left.
  expect_refused 'run <> hands >> hands'
  expect_refused 'run <> hands >&0'
  if [ $size -gt 0 ]; then
    expect_refused '{ read -r first || true; run; } < hands >> other_name'
  fi
done

# Such an input is still sorted into any other file, and a device may be both input and output.
printf 'a heading\n3 2 1\n' > hands
{ read -r first; "$PROGRAM" sort 3.h; } < hands > output
echo 1 2 3 | cmp - output
"$PROGRAM" sort 3.h <> output > hands
echo 1 2 3 | cmp - hands
"$PROGRAM" sort 3.h < /dev/null > /dev/null
