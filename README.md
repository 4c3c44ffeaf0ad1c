# sortnet
A tile-rummy simulator spends much of its time putting small hands in order. This tool searches for
a short sorting network for hands of 1 to 16 tiles, checks it on every hand of zeros and ones, and
prints it as a branch-free C function, called a routine. It doesn't claim that none is shorter.

## From a search to a simulator
Build the tool, search for a routine for 14 tiles, and call it from C:

```sh
stet build -o tmp/sortnet
cd tmp
./sortnet search 14 > sort14.h

cat > simulator.c <<'END'
#include <stdio.h>
#include "sort14.h"

int main(void) {
  unsigned char hand[14] = {9, 64, 9, 1, 12, 33, 50, 8, 7, 21, 5, 40, 3, 2};
  sort_hand_14(hand);
  for (int i = 0; i < 14; i++) printf(i < 13 ? "%d " : "%d\n", hand[i]);
}
END

cc -O2 simulator.c -o simulator
./simulator
```

The search reports on standard error, and the simulator prints its hand, which was sorted in place:

    14 tiles, 51 comparators: the shortest found with seed 1 and budget 1000000
    1 2 3 5 7 8 9 9 12 21 33 40 50 64

A tile is any byte. `--budget` sets how many candidates to try, and `--seed` chooses them. The
defaults take a fraction of a second, and match the shortest networks known at every size.
`--note TEXT` adds a line of your own, exactly as you typed it, below the routine's opening comment.

For hands that grow and shrink, `bundle SIZE` takes a size from 2 to 16, and the same options. It
prints what `search` would for each size from 2 to SIZE, and then a chooser, such as
`sort_hand_up_to_14(hand, n)`. That sorts the first n tiles and returns 1, or returns 0 if n isn't
from 0 to SIZE. You may replace a routine in a bundle with any other of its size that sorts and has
an include guard.

### Trying a routine
Three more commands read a routine or a bundle, and refuse it if it's malformed or doesn't sort:

    $ ./sortnet check sort14.h
    14 tiles, 51 comparators: sorts all 16,384 hands of zeros and ones
    $ ./sortnet trial sort14.h --hands 1000000 --seed 1
    14 tiles, 51 comparators: matches insertion sort on every hand (1,000,000 dealt, 627,288 with duplicates)
    $ echo 9 64 9 1 12 33 50 8 7 21 5 40 3 2 | ./sortnet sort sort14.h
    1 2 3 5 7 8 9 9 12 21 33 40 50 64

`check` and `trial` print a line for each routine. `trial` is shown with its defaults, and compares
a routine with insertion sort on hands from a rummy set of 106. There, a tile is 16 × color + rank,
with colors 0 to 3 and ranks 1 to 13, and a joker is 64.

`sort` takes a hand on each line, and stops at the first line that isn't one. A hand has exactly the
routine's size, or with a bundle, from 0 to SIZE tiles. Pipes and terminals are read until they end,
and answered as their lines arrive.

The exit code is 1 if a routine or a hand is wrong, and 2 for a wrong command line or a file that
can't be read or written. If its reader leaves early, as `head` does, `sort` ends quietly with 141.

## What's proved and what's only tested
**These are proved for every input:**
- The check passes a network exactly when it orders every hand of zeros and ones. Run by this tool,
  such a network orders every hand of bytes exactly as insertion sort does, and keeps every tile.
- `check`, `sort` and `trial` run a routine, or succeed, only once every network that was read from
  its file has passed. From a bundle, that's one for each size. Every read of a named file is given
  the limit on its size.
- When `search` or `bundle` succeeds, it has printed exactly one answer, for the sizes that you
  asked for. No network in it is longer than the standard one, where the search starts.
- The formula that shares the search among the cores takes each part once, and adding a comparator
  to a candidate never pushes another out.
- A note that's accepted is one line, and `search` adds just that line, unless it's empty, with no
  byte changed.
- `sort` cuts its input into pieces without losing a byte or splitting a line, apart from blanking a
  byte-order mark and ending the last line. Where the system gives a file's starting size, each
  piece counts what it reads against that, and never reads past it.
- For each line of a piece, up to the first that isn't a hand, `sort` prints one line with just that
  line's tiles, in order. It then fails if there was such a line, which it blames only once the
  piece's earlier hands are written. Sorting a piece always ends, and never panics.

**These are checked on every call,** before a routine is printed: that its network passes the check,
that its text reads back as that network, and that it's within the limit on a file's size. Some
indexes and conversions, such as those in the search, are also checked as they run.

**These are only tested:**
- A C compiler reads a routine as this tool does, even after edits that `check` passes. Compiled
  routines sort, have no branches, and can be included together, with no warning and with any note
  that's accepted. A compiled chooser touches only its n tiles.
- The search succeeds, repeats for a seed on any number of cores, and never does worse with a larger
  budget. A bundle has the routines that `search` prints. The standard network sorts.
- A note arrives from the command line as it was typed, reaches a bundle's routines, and is refused
  if it would spoil them.
- `sort` gets every byte from standard input, prints every piece once and in order, prints none
  after a bad line, and doesn't read its own output.
- The reading of a routine's text, a trial's dealing and counting, the messages and the exit codes
  are as described. So are speed and memory, and the answers are the same without AVX-512.

## Limits
**Compiling**
- Routines are written only in C, for C99 or later, and also compile as C++. Only GCC on x86-64 has
  been tried.
- "Branch-free" is promised of a routine's text, and of a build at `-O1` and up for a processor with
  conditional moves. At `-O0` and `-Og`, g++ turns a minimum into a branch.
- "No warning" means under `-Wall -Wextra -pedantic`. `-Wshadow` warns if a global `t`, `h` or `n`
  comes first. `-Wextra` warns that the routine for one tile, which has no steps, doesn't use its
  parameter, and GCC may warn about calling a chooser on an array of fewer than SIZE tiles.
- A simulator can't have a macro `h` or `t` where it includes a routine, nor `n` for a bundle.
- You can include routines and bundles in any order and any number of times, but the first routine
  for a size wins, even in a later bundle's chooser. So it has to pass `check` too. If it doesn't
  sort, the chooser still returns 1.
- The tool also reads an unguarded form of routine, with no include guard, whose macros are
  `TILE_MIN` and `TILE_MAX`. A file has to be wholly in one form. A simulator can include an
  unguarded routine only once, and not beside another for the same size.

**Files and notes**
- A routine's or a bundle's file may have at most 1,048,576 bytes. A longer one, even an endless
  pipe, is refused with exit code 1 in a few megabytes. Others take up to about 20 MB.
- A note is refused with exit code 2 if it has a line break, ends in a backslash or `??/`, leaves a
  Unicode text-direction control open, isn't UTF-8, or takes the output over that limit. `bundle 16`
  has room for a note of about 67,000 bytes.

**The input of `sort`**
- Windows line ends work, but a line with a tile after a carriage return isn't a hand.
- A line has no largest size, so memory may grow in step with the longest.
- The last line needs no newline, so a file that's cut short can end in a wrong hand. Appending to a
  file that lacks its last newline joins two hands on that line.
- With `< hands`, `sort` reads only what the file held at the start, so `< hands >> hands` adds each
  hand once. A file that's partly read already, or opened with `<>`, is read until it ends, and is
  refused with exit code 2, before anything is written, if the output goes straight to it.
- `sort` can't tell that it's reading its own output, and may fill the disk, in two cases. One is a
  pipe, as in `cat hands | ./sortnet sort sort14.h >> hands`. The other is a file that's partly read
  or opened with `<>`, if the output gets to it through another program, or if the system doesn't
  show the two streams as /dev/stdin and /dev/stdout.

**Speed**
- On four cores with AVX-512, 10 million candidates take about 0.4 s, a trial of 50 million hands
  0.16 s, and a sort of 10 million 0.12 s, each in under 5 MB. Without it, they take up to about
  twice as long.
- A line of over 64 bytes, or with a form feed or a tile of over three digits, is read more slowly.

## Changing the code
Start at src/main.stet. Each module begins by saying what it's for, and search.stet explains the
search. The fast code has to match the plain versions in the tests exactly, so a change to the
search has to be made in src/plain.tests too. The tests in src/commands/ run whole commands, and the
scripts in test/ run the built tool and a C compiler. Before you commit, run `stet prove --thorough`
and `stet test --thorough --scripts`.
