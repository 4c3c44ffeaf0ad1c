#!/bin/sh
# Compiles the chooser of each size, and calls it with hands of every size, and with wrong sizes.
set -eu

. "$(dirname "$0")/common.sh"
need_compilers cc

cat > compare.c <<'END'
#include <limits.h>
#include <stdlib.h>
#include <string.h>
#include <sys/mman.h>
#include <unistd.h>
#include "bundle.h"
#include "insertion_sort.h"

// Tries every zero-one input, and then random hands, half of them with many ties.
static int sorts_at(unsigned char *hand, int n) {
  for (int k = 0; k < (1 << n) + 2000; k++) {
    unsigned char expected[SIZE];
    for (int i = 0; i < n; i++) hand[i] = k < 1 << n ? k >> i & 1 : 255 - rand() % (k % 2 ? 256 : 5);
    memcpy(expected, hand, n);
    insertion_sort(expected, n);
    if (CHOOSER(hand, n) != 1 || memcmp(hand, expected, n) != 0) return 0;
  }
  return 1;
}

// A hand lies at each end of a page whose neighbors can't be read or written.
int main(void) {
  long page = sysconf(_SC_PAGESIZE);
  unsigned char *closed = mmap(0, 3 * page, PROT_NONE, MAP_PRIVATE | MAP_ANONYMOUS, -1, 0);
  if (closed == MAP_FAILED || mprotect(closed + page, page, PROT_READ | PROT_WRITE) != 0) return 2;
  for (int n = 0; n <= SIZE; n++) {
    if (!sorts_at(closed + page, n) || !sorts_at(closed + 2 * page - n, n)) return 1;
  }

  int wrong[] = {INT_MIN, -2, -1, SIZE + 1, 17, 256, 258, 65538, INT_MAX};
  for (size_t i = 0; i < sizeof wrong / sizeof *wrong; i++) {
    if (CHOOSER(closed, wrong[i]) != 0) return 1;
  }
  return 0;
}
END

for size in $(seq 2 16); do
  "$PROGRAM" bundle "$size" --budget 1000 --seed "$size" > bundle.h 2> /dev/null
  for level in -O0 -O2; do
    cc $level -I "$test_folder" -DSIZE="$size" -DCHOOSER="sort_hand_up_to_$size" compare.c -o compare
    ./compare
  done
done
