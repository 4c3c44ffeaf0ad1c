#!/bin/sh
# Sends what `sort` prints to the end of the file that it's reading.
set -eu

# A run that never ends can't fill the disk.
ulimit -f 100000

"$PROGRAM" search 3 > 3.h 2> /dev/null
"$PROGRAM" bundle 16 --budget 0 > bundle.h 2> /dev/null

echo 3 2 1 > hands
"$PROGRAM" sort 3.h < hands >> hands
printf '3 2 1\n1 2 3\n' | cmp - hands

yes '9 255 9 0 12 11 10 64' | head -n 200000 > hands
{ cat hands; yes '0 9 9 10 11 12 64 255' | head -n 200000; } > expected
"$PROGRAM" sort bundle.h < hands >> hands
cmp expected hands
