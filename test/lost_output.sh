#!/bin/sh
# Output that's lost is reported, with the exit code for a file that can't be written.
set -eu

. "$(dirname "$0")/common.sh"
[ -w /dev/full ] || skip "there's no /dev/full"

"$PROGRAM" search 1 > 1.h

for command in 'search 4' 'bundle 4' 'check 1.h' 'sort 1.h' 'trial 1.h'; do
  code=0
  echo 7 | "$PROGRAM" $command > /dev/full || code=$?
  test $code = 2
done

# That goes for the hands before a bad one too, since an exit code of 1 says that they were printed.
code=0
printf '7\noops\n' | "$PROGRAM" sort 1.h > /dev/full 2> errors || code=$?
test "$code $(cat errors)" = '2 sortnet: "standard output": the disk is full'
