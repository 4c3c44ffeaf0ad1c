#!/bin/sh
# Has a C compiler read the routines, as a simulator's would, and tests the code that it makes.
set -eu

. "$(dirname "$0")/common.sh"
need_compilers cc c++

# All sixteen routines go in one file, which also shows that they can be included together.
for size in $(seq 1 16); do
  "$PROGRAM" search "$size" --budget 50000 --seed "$size" > "$size.h"
  echo "#include \"$size.h\""
  echo "void sort_$size(unsigned char *h) { sort_hand_$size(h); }"
done > routines.c

cat > compare.c <<'END'
#include <stdlib.h>
#include <string.h>
#include "insertion_sort.h"

void SORT(unsigned char *h);

// Tries every zero-one input, and then random hands, half of them with many ties. The byte after
// the hand has to be left alone.
int main(void) {
  for (int n = 0; n < 200000; n++) {
    unsigned char hand[SIZE + 1] = {0}, expected[SIZE + 1];
    for (int i = 0; i < SIZE; i++) hand[i] = n < 1 << SIZE ? n >> i & 1 : rand() % (n % 2 ? 256 : 5);
    memcpy(expected, hand, sizeof hand);
    SORT(hand);
    insertion_sort(expected, SIZE);
    if (memcmp(hand, expected, sizeof hand) != 0) return 1;
  }
  return 0;
}
END

cc -std=c99 -O2 -Wall -Werror -S routines.c
for size in $(seq 1 16); do
  cc -std=c99 -O2 -I "$test_folder" -DSIZE="$size" -DSORT="sort_$size" compare.c routines.s -o compare
  ./compare
done

# The machine code has no conditional jump, as x86-64 and arm64 spell them.
for compiler in 'cc -std=c99' 'c++ -x c++'; do
  for level in -O1 -O2 -O3 -Os; do
    $compiler $level -S routines.c
    if grep -E '^[[:space:]]+(j[^m][a-z]*|b\.?(eq|ne|hi|ls|cs|cc|hs|lo|gt|ge|lt|le)|[ct]bn?z)[[:space:]]' routines.s; then
      echo "$compiler $level compiled a routine with a branch"
      exit 1
    fi
  done
done
