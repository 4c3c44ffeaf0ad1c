# Helpers for the scripts, which each start in an empty folder, with the built program in $PROGRAM.

test_folder=$(dirname "$0")

# Ends the script, as one that can't run on this machine.
skip() {
  echo "$1" > "$SKIP_FILE"
  exit 0
}

need_compilers() {
  for needed; do
    command -v "$needed" > /dev/null || skip "there's no compiler called $needed"
  done
}

need_gnu_time() {
  env time -f %M true 2> /dev/null || skip "there's no GNU time to measure memory with"
}

# Turns a printed routine into the unguarded form.
unguarded() {
  sed '/SORTNET_HAND/d; /^#endif/d; s/SORTNET_/TILE_/g'
}
