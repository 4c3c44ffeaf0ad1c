#!/bin/sh
# Runs the built program, $PROGRAM, in an empty folder.
set -eu

cat > two.h <<'END'
#define TILE_MIN(a, b) ((a) < (b) ? (a) : (b))
#define TILE_MAX(a, b) ((a) > (b) ? (a) : (b))
static inline void sort_hand_2(unsigned char *h) {
  { unsigned char t = TILE_MIN(h[0], h[1]); h[1] = TILE_MAX(h[0], h[1]); h[0] = t; }
}
END
"$PROGRAM" check two.h
test "$(echo 9 4 | "$PROGRAM" sort two.h)" = "4 9"
