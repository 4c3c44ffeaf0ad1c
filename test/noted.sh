#!/bin/sh
# Gives the built program awkward notes. Each is either refused, or printed exactly in a bundle that
# passes `check`, compiles without a warning and sorts.
set -eu
export LC_ALL=C

. "$(dirname "$0")/common.sh"
need_compilers cc c++

cat > twice.c <<'END'
#include "noted.h"
#include "noted.h"

int main(void) {
  unsigned char hand[3] = {9, 1, 7};
  sort_hand_3(hand);
  return !(hand[0] == 1 && hand[1] == 7 && hand[2] == 9);
}
END

# Tries a note on a bundle of the given size, and sets `code` to the exit code.
try_note() {
  code=0
  "$PROGRAM" bundle "$1" --budget 0 --note "$2" > noted.h 2> errors || code=$?
  if [ $code = 2 ]; then
    test ! -s noted.h
    grep -q '^sortnet: --note ' errors
    return
  fi

  test $code = 0
  "$PROGRAM" bundle "$1" --budget 0 > plain.h 2> summaries
  cmp errors summaries
  printf '// %s\n' "$2" > line
  sed '\|^//|r line' plain.h | cmp - noted.h
  "$PROGRAM" check noted.h > /dev/null
  c++ -x c++ -Wall -Wextra -pedantic -Werror -fsyntax-only twice.c
  cc -std=c99 -Wall -Wextra -pedantic -Werror twice.c -o twice
  ./twice
}

# Every pair of these is tried. The last four open and close the two kinds of text direction.
set -- a ' ' '\\' '?' '?/' '/*' '\n' '\r' '\v' '\0303\0251' '\0351' '\0364\0217\0273\0251' \
  '\0342\0200\0256' '\0342\0200\0254' '\0342\0201\0250' '\0342\0201\0251'
printed=0
for first; do
  for second; do
    note=$(printf '%b%b.' "$first" "$second")
    try_note 3 "${note%.}"
    if [ $code = 0 ]; then printed=$((printed + 1)); fi
  done
done

# Eleven pieces are harmless before the end, and make 121 pairs. Of those, 11 end in a backslash, 2
# in a backslash and space, and 1 in the trigraph. Two other pairs close the direction that they open.
echo "$printed notes were printed"
test $printed = 109

# This bundle has 43,955 bytes, and each of its 15 notes takes 4 more than its text.
try_note 16 "$(printf '%066970d' 0)"
test $code = 0
try_note 16 "$(printf '%066971d' 0)"
test $code = 2
