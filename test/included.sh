#!/bin/sh
# Includes routines in a simulator's source, which has to compile without a warning, and sort.
set -eu

if ! command -v cc > /dev/null; then
  echo "there's no C compiler" > "$SKIP_FILE"
  exit 0
fi

"$PROGRAM" search 3 > 3.h

# This simulator includes a routine twice, and has constants of its own for the range of a tile.
cat > twice.c <<'END'
#define TILE_MIN 1
#define TILE_MAX 13
#include "3.h"
#include "3.h"

int main(void) {
  unsigned char hand[3] = {TILE_MAX, TILE_MIN, 7};
  sort_hand_3(hand);
  return !(hand[0] == 1 && hand[1] == 7 && hand[2] == 13);
}
END

cc -std=c99 -Wall -Wextra -pedantic -Werror twice.c -o twice
./twice
