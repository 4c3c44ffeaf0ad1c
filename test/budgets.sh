#!/bin/sh
# A larger budget gives the same steps or fewer, starting from the standard network. These budgets
# lie on both sides of where a round, a walk and a team's seats run out.
set -eu

for size in 12 13 16; do
  for budget in 0 1 250 251 5000 49999 50000 50001 150000 800000 800001; do
    "$PROGRAM" search $size --budget $budget --seed 5 2> /dev/null | grep -v '^//' > more
    grep -qF "sort_hand_$size(" more
    if [ $budget != 0 ]; then
      cmp -s less more || test "$(wc -l < more)" -lt "$(wc -l < less)"
    fi
    mv more less
  done
done
