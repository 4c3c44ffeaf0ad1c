#!/bin/sh
# Runs `sort` on large files and on pipes.
set -eu

for size in 3 16; do "$PROGRAM" search $size > $size.h; done

# Hands come out in the order that they went in, though the cores share them.
awk 'BEGIN { for (n = 0; n < 1000000; n++) print 255, n % 251, 0 }' > numbered
awk '{ print 0, $2, 255 }' numbered > expected
"$PROGRAM" sort 3.h < numbered | cmp - expected

# A million hands go through a pipe.
yes '9 255 9 0 12 11 10 8 7 6 5 4 3 2 1 0' | head -n 1000000 | timeout 20 "$PROGRAM" sort 16.h > sorted
test "$(wc -l < sorted)" -eq 1000000
test "$(uniq sorted)" = '0 0 1 2 3 4 5 6 7 8 9 9 10 11 12 255'

# A hand is answered before the next one is sent, and a bad one ends the run with the input still open.
mkfifo requests replies
timeout 20 "$PROGRAM" sort 3.h < requests > replies &
exec 3> requests 4< replies
echo 3 2 1 >&3
read -r reply <&4
test "$reply" = '1 2 3'
echo oops >&3
code=0
wait $! || code=$?
test $code = 1
exec 3>&- 4<&-

# A reader that leaves early ends the run quietly.
{ "$PROGRAM" sort 16.h < sorted 2> errors || echo $? > code; } | head -n 1 > /dev/null
test "$(cat code errors)" = 141
