#!/bin/sh
# Edits each line of a routine, in both forms, and of a bundle, in ways that C might read differently
# from this tool. Whatever `check` still passes has to compile, and sort.
set -eu

. "$(dirname "$0")/common.sh"
need_compilers cc

cat > zero_one.c <<'END'
#include "edited.h"

int main(void) {
  for (int n = 0; n < 8; n++) {
    unsigned char hand[3] = {n & 1, n >> 1 & 1, n >> 2};
    int ones = hand[0] + hand[1] + hand[2];
#ifdef IS_bundle
    if (sort_hand_up_to_3(0, 0) != 1 || sort_hand_up_to_3(0, 1) != 1) return 1;
    if (sort_hand_up_to_3(0, -1) != 0 || sort_hand_up_to_3(0, 4) != 0) return 1;
    if (sort_hand_up_to_3(hand, 2) != 1 || hand[0] > hand[1] || hand[2] != n >> 2) return 1;
    if (hand[0] + hand[1] + hand[2] != ones) return 1;
    hand[0] = n & 1;
    hand[1] = n >> 1 & 1;
    if (sort_hand_up_to_3(hand, 3) != 1) return 1;
#else
    sort_hand_3(hand);
#endif
    for (int i = 0; i < 3; i++) if (hand[i] != (i >= 3 - ones)) return 1;
  }
  return 0;
}
END

# Has awk take an action at one line of the routine, and tries the result.
try_edit() {
  TEXT=${2-} awk "BEGIN { text = ENVIRON[\"TEXT\"] } NR == $line { $1; next } 1" $form.h > edited.h
  code=0
  "$PROGRAM" check edited.h > /dev/null 2>&1 || code=$?
  if [ $code = 1 ]; then return; fi

  if [ $code != 0 ] || ! cc -std=c99 -DIS_$form zero_one.c -o zero_one || ! ./zero_one; then
    echo "check exits with $code for:"
    cat -v edited.h
    exit 1
  fi
  passed=$((passed + 1))
}

"$PROGRAM" search 3 --budget 0 > guarded.h
unguarded < guarded.h > unguarded.h
"$PROGRAM" bundle 3 --budget 0 > bundle.h

try_form() {
  mkdir $form
  cp $form.h zero_one.c $form
  cd $form
  for line in $(seq 1 "$(wc -l < $form.h)"); do
    passed=0
    try_edit ''
    try_edit 'print; print'
    try_edit 'getline following; print following; print'
    for escaped in '//' '// \\' '// \\ ' '// ??/' '// /*' '// \r#if 0' '/*' '\r' '\f' '\v' \
        '// \\.' '// ??/.' '// \\\v' '// \\\f' '// ??/\t' '// \\\0302\0240' \
        '\0357\0273\0277' '#endif' '#define SORTNET_HAND_3' 'return;'; do
      text=$(printf '%b' "$escaped")
      try_edit 'print text; print' "$text"
      try_edit 'print text $0' "$text"
      try_edit 'print $0 text' "$text"
    done
    test $passed -gt 0
  done
}

# The forms are tried side by side, each in its own folder.
jobs=
for form in guarded unguarded bundle; do
  try_form &
  jobs="$jobs $!"
done

failed=0
for job in $jobs; do wait "$job" || failed=1; done
exit $failed
