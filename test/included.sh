#!/bin/sh
# Includes routines and bundles in a simulator, which has to compile without a warning, and sort.
set -eu

. "$(dirname "$0")/common.sh"
need_compilers cc c++

for size in $(seq 1 16); do
  "$PROGRAM" search "$size" --budget 1000 > "$size.h" 2> /dev/null
  echo "#include \"$size.h\""
done > all.c

for size in $(seq 2 16); do
  "$PROGRAM" bundle "$size" --budget 500 --seed "$size" > "up_to_$size.h" 2> /dev/null
  echo "#include \"up_to_$size.h\""
done > bundles.c
cat bundles.c >> all.c

# This simulator includes a routine twice, and has constants of its own for the range of a tile.
cat > twice.c <<'END'
#define TILE_MIN 1
#define TILE_MAX 13
#include "3.h"
#include "3.h"

int main(void) {
  unsigned char hand[3] = {TILE_MAX, TILE_MIN, 7};
  sort_hand_3(hand);
  return !(hand[0] == 1 && hand[1] == 7 && hand[2] == 13);
}
END

cc -std=c99 -Wall -Wextra -pedantic -Werror twice.c -o twice
./twice

# A chooser calls the first routine for a size, even one that lacks its last step and fails `check`.
grep -v 'h\[1\] = t;' 3.h > wrong
cat > earlier.c <<'END'
#include "wrong"
#include "up_to_16.h"

int main(void) {
  unsigned char hand[16] = {1, 3, 2};
  return !(sort_hand_up_to_16(hand, 3) == 1 && hand[0] == 1 && hand[1] == 3 && hand[2] == 2);
}
END

cc -std=c99 -Wall -Wextra -pedantic -Werror earlier.c -o earlier
./earlier

# This one takes every word of the routines as a type and a variable of its own, apart from C's
# keywords and the names that are set aside for routines.
{
  cat all.c
  grep -hv '^//' ./*.h | grep -oE '[A-Za-z_][A-Za-z_0-9]*' | sort -u \
    | grep -vxE 'static|inline|void|unsigned|char|int|switch|case|default|return|(SORTNET_|sort_hand_).*' \
    | sed 's/.*/struct & { int own; } &;/'
} > names.c

# Prints a simulator that includes routines drawn at random, and sorts a hand with each of them.
# The second argument is the chance of a bundle before each routine.
draw_simulator() {
  awk -v count="$1" -v chance="$2" 'BEGIN {
    srand(count)
    for (n = 0; n < count; n++) {
      if (chance && rand() < chance) {
        printf "#include \"up_to_%d.h\"\n", most = 2 + int(rand() * 15)
        chosen[n] = int(rand() * (most + 1))
        printf "static void choose_%d(unsigned char *h) { sort_hand_up_to_%d(h, %d); }\n", n, most, chosen[n]
      }
      printf "#include \"%d.h\"\n", sizes[n] = 1 + int(rand() * 16)
    }
    print "static int sorts(void (*sort)(unsigned char *), int size) {"
    print "  unsigned char hand[16];"
    print "  for (int i = 0; i < size; i++) hand[i] = size - 1 - i;"
    print "  sort(hand);"
    print "  for (int i = 0; i < size; i++) if (hand[i] != i) return 0;"
    print "  return 1;"
    print "}"
    print "int main(void) {"
    for (n = 0; n < count; n++) printf "  if (!sorts(sort_hand_%d, %d)) return 1;\n", sizes[n], sizes[n]
    for (n in chosen) printf "  if (!sorts(choose_%d, %d)) return 1;\n", n, chosen[n]
    print "}"
  }'
}

: > empty.c
for compiler in 'cc -std=c99' 'c++ -x c++'; do
  $compiler -O2 -Wall -Wextra -pedantic -Werror -c bundles.c

  # The routine for one tile has no steps, so it doesn't use its parameter.
  compile="$compiler -Wall -Wextra -Wno-unused-parameter -pedantic -Werror"

  # The routines define and undefine no macros but their own.
  for file in empty all; do
    $compile -E -dD $file.c > expanded
    grep -E '^#(define|undef) ' expanded | grep -vE '^#[a-z]+ (SORTNET_|sort_hand_)' | sort -u > $file.macros
  done
  diff empty.macros all.macros
  $compile -fsyntax-only names.c

  for count in 1 2 3 5 8 13 21 34 55 144; do
    for chance in 0 0.6; do
      draw_simulator $count $chance > drawn.c
      $compile drawn.c -o drawn
      ./drawn
    done
  done
done
