#!/bin/sh
# Runs the built program, $PROGRAM, at its real size. It starts in an empty folder.
set -eu

. "$(dirname "$0")/common.sh"

# The default search matches the shortest networks known, and each routine sorts a million hands.
size=0
for known in 0 1 3 5 9 12 16 19 25 29 35 39 45 51 56 60; do
  size=$((size + 1))
  timeout 20 "$PROGRAM" search $size > $size.h
  test "$(grep -c 'h\[.*= t;' $size.h)" = $known
  "$PROGRAM" check $size.h
  timeout 20 "$PROGRAM" trial $size.h > report
  grep -F 'matches insertion sort on every hand (1,000,000 dealt' report

  unguarded < $size.h > saved.h
  test "$("$PROGRAM" check saved.h)" = "$("$PROGRAM" check $size.h)"
done

# A seed gives the same routine on every run, on every machine, and on any number of cores.
"$PROGRAM" search 16 | cmp - 16.h
test "$(cksum < 3.h)" = "4294412144 558"
test "$(unguarded < 16.h | cksum)" = "4229451120 5452"
if command -v taskset > /dev/null; then
  core=$(taskset -cp $$ | sed 's/.*: //; s/[-,].*//')
  taskset -c "$core" "$PROGRAM" search 16 | cmp - 16.h
fi

# These answers are the plain versions', on enough walks to take turns in a team, and enough hands to
# meet draws that are in doubt.
for cores in 1 3; do
  STET_CORES=$cores "$PROGRAM" search 14 --budget 2034567 --seed 9 > found.h
  "$PROGRAM" check found.h
  test "$(unguarded < found.h | cksum)" = "1227647456 4639"
done
"$PROGRAM" trial 14.h --hands 50000000 | grep -F '(50,000,000 dealt, 31,373,443 with duplicates)'

# A larger budget gives the same steps or fewer, starting from the standard network. These budgets
# lie on both sides of where a round, a walk and a team's seats run out.
for size in 12 13 16; do
  for budget in 0 1 250 251 5000 49999 50000 50001 150000 800000 800001; do
    "$PROGRAM" search $size --budget $budget --seed 5 2> /dev/null | grep -v '^//' > more
    grep -qF "sort_hand_$size(" more
    if [ $budget != 0 ]; then
      cmp -s less more || test "$(wc -l < more)" -lt "$(wc -l < less)"
    fi
    mv more less
  done
done

# Hands come out in the order that they went in, though the cores share them.
awk 'BEGIN { for (n = 0; n < 1000000; n++) print 255, n % 251, 0 }' > numbered
awk '{ print 0, $2, 255 }' numbered > expected
"$PROGRAM" sort 3.h < numbered | cmp - expected

# A million hands go through a pipe.
yes '9 255 9 0 12 11 10 8 7 6 5 4 3 2 1 0' | head -n 1000000 | timeout 20 "$PROGRAM" sort 16.h > sorted
test "$(wc -l < sorted)" -eq 1000000
test "$(uniq sorted)" = '0 0 1 2 3 4 5 6 7 8 9 9 10 11 12 255'

# A hand is answered before the next one is sent, and a bad one ends the run with the input still open.
mkfifo requests replies
timeout 20 "$PROGRAM" sort 3.h < requests > replies &
exec 3> requests 4< replies
echo 3 2 1 >&3
read -r reply <&4
test "$reply" = '1 2 3'
echo oops >&3
code=0
wait $! || code=$?
test $code = 1
exec 3>&- 4<&-

# A reader that leaves early ends the run quietly.
{ "$PROGRAM" sort 16.h < sorted 2> errors || echo $? > code; } | head -n 1 > /dev/null
test "$(cat code errors)" = 141

# Output that's lost is reported, with the exit code for a file that can't be written.
if [ -w /dev/full ]; then
  for command in 'search 4' 'bundle 4' 'check 1.h' 'sort 1.h' 'trial 1.h'; do
    code=0
    echo 7 | "$PROGRAM" $command > /dev/full || code=$?
    test $code = 2
  done

  # That goes for the hands before a bad one too, since an exit code of 1 says that they were printed.
  code=0
  printf '7\noops\n' | "$PROGRAM" sort 1.h > /dev/full 2> errors || code=$?
  test "$code $(cat errors)" = '2 sortnet: "standard output": the disk is full'
fi
