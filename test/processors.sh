#!/bin/sh
# The vector code has a version for each kind of processor, and a run uses only the widest that it
# can. So this builds the program as usual, without AVX-512, and with no vectors at all, and expects
# the same bytes from all three. The first two differ only on a machine that has AVX-512. It doesn't
# use $PROGRAM, which has no vectors unless the tests are run with --thorough.
set -eu

main=$(dirname "$0")/../src/main.stet
stet build "$main" -o usual
stet build "$main" --no-avx512 -o without_avx512
stet build "$main" --dev -o without_vectors

# Runs a command in each build, with a file as its input. It has to end with this exit code.
same() {
  expected_code=$1 input=$2
  shift 2
  for build in usual without_avx512 without_vectors; do
    code=0
    "./$build" "$@" < "$input" > output 2> errors || code=$?
    if [ $build = usual ]; then cp output first_output && cp errors first_errors; fi
    if [ $code != "$expected_code" ] || ! cmp output first_output || ! cmp errors first_errors; then
      echo "$build exits with $code or gives another answer for: $* < $input"
      exit 1
    fi
  done
}

# Most hands are as the tool prints them, and one in four has odd spaces, leading zeros and a Windows
# line end.
deal() {
  awk -v size="$1" 'BEGIN {
    srand(size)
    split(" |  |\t|\f", gaps, "|")
    for (n = 0; n < 20000; n++) {
      is_odd = rand() < 0.25
      least = rand() < 0.25 ? 100 : 0
      for (wire = 0; wire < size; wire++) {
        if (wire > 0) printf "%s", is_odd ? gaps[1 + int(rand() * 4)] : " "
        printf "%0" (is_odd ? 1 + int(rand() * 4) : 1) "d", least + int(rand() * (256 - least))
      }
      print is_odd ? "\r" : ""
    }
  }'
}

cr=$(printf '\r')
for size in $(seq 1 16); do
  same 0 /dev/null search "$size" --budget 20123 --seed "$size"
  cp output "$size.h"
  same 0 /dev/null check "$size.h"
  same 0 /dev/null trial "$size.h" --hands 90123 --seed "$size"

  deal "$size" > hands
  same 0 hands sort "$size.h"
  test "$(wc -l < output)" -eq 20000

  # The hands after the bad one let the fast reader see it.
  for slip in 256 1000 -1 '1 1' '' "${cr}1"; do
    { head -n 100 hands; sed -n "101s/[0-9][0-9]*/$slip/p" hands; head -n 100 hands; } > damaged
    same 1 damaged sort "$size.h"
    test "$(wc -l < output)" -eq 100
  done
done

# A bundle sorts hands of all those sizes, and of no tiles, taken in turn.
same 0 /dev/null bundle 16 --budget 1234
cp output bundle.h
for size in $(seq 0 16); do deal "$size" | head -n 2000 > "$size.hands"; done
paste -d '\n' ./*.hands > mixed
same 0 mixed sort bundle.h
test "$(wc -l < output)" -eq 34000

for slip in 256 1000 -1 "$(seq -s ' ' 1 17)" "2 1${cr}9 8"; do
  { head -n 100 mixed; echo "$slip"; head -n 100 mixed; } > damaged
  same 1 damaged sort bundle.h
  test "$(wc -l < output)" -eq 100
done

# One core has enough walks here to fill every seat of its team.
export STET_CORES=1
same 0 /dev/null search 13 --budget 850000 --seed 9
