# sortnet
Searches for a short sorting network for hands of 1 to 16 tiles, checks it on every hand of zeros
and ones, and prints it as a branch-free C function. It doesn't claim that no network is shorter.
The promises about compiling have [limits](#limits), and only GCC on x86-64 has been tried.

## Running it
    $ stet build -o tmp/sortnet

    $ tmp/sortnet search 16 --budget 1000000 --seed 1 > tmp/sort16.h
    16 tiles, 60 comparators: the shortest found with seed 1 and budget 1000000

    $ tmp/sortnet check tmp/sort16.h
    16 tiles, 60 comparators: sorts all 65,536 hands of zeros and ones

    $ tmp/sortnet trial tmp/sort16.h --hands 1000000 --seed 1
    16 tiles, 60 comparators: matches insertion sort on every hand (1,000,000 dealt, 736,402 with duplicates)

    $ echo 9 64 9 1 12 11 10 8 7 6 5 4 3 2 1 33 | tmp/sortnet sort tmp/sort16.h
    1 1 2 3 4 5 6 7 8 9 9 10 11 12 33 64

The options shown are the defaults, and the budget is the number of candidates to try. On four
cores, that search takes about 0.06 s and that trial 0.01 s. The exit code is 1 if a routine or a
hand is wrong, and 2 for a wrong command line or a file that can't be read or written. If the
reader of its output leaves early, as with `| head`, `sort` ends quietly with 141.

A tile is any byte. `trial` deals from a rummy set of 106, where a tile is 16 × color + rank, with
colors 0 to 3 and ranks 1 to 13, and a joker is 64.

A routine is a header for a simulator to include. It sorts the hand in place, smallest tile first:

    $ tmp/sortnet search 3
    // 3 tiles, 3 comparators: the shortest found with seed 1 and budget 1000000.
    #ifndef SORTNET_HAND_3
    #define SORTNET_HAND_3
    #define SORTNET_MIN(a, b) ((a) < (b) ? (a) : (b))
    #define SORTNET_MAX(a, b) ((a) > (b) ? (a) : (b))

    static inline void sort_hand_3(unsigned char *h) {
      { unsigned char t = SORTNET_MIN(h[0], h[1]); h[1] = SORTNET_MAX(h[0], h[1]); h[0] = t; }
      { unsigned char t = SORTNET_MIN(h[0], h[2]); h[2] = SORTNET_MAX(h[0], h[2]); h[0] = t; }
      { unsigned char t = SORTNET_MIN(h[1], h[2]); h[2] = SORTNET_MAX(h[1], h[2]); h[1] = t; }
    }
    #endif
    3 tiles, 3 comparators: the shortest found with seed 1 and budget 1000000

The last line goes to standard error. Routines of any sizes can be included from C (C99 or later) or
C++, in any order and any number of times. Of two for the same size, the first is used. Outside its
function, a routine defines only names that begin with `SORTNET_` or `sort_hand_`.

`check`, `sort` and `trial` also read saved routines in the unguarded form, which has no include
guard and calls its macros `TILE_MIN` and `TILE_MAX`. A file has to be wholly in one form. A
simulator can include an unguarded routine only once, and not beside another for the same size.

## The input of `sort`
Each line is a hand. A carriage return after a line's last tile, or in a line with no tiles, is
space, so Windows line ends work. A line with a tile after one isn't a hand, and stops `sort`.

The last line needs no newline. So a file that's cut short can end in a wrong hand: with a bundle,
`9 8 255 7` cut after six bytes prints `8 9 25`.

With `< hands`, `sort` reads only what the file held at the start, whoever adds to it later. So
`sort hands.h < hands >> hands` adds each hand once. Pipes and terminals are read until they end,
and answered as their lines arrive.

A file that's partly read already, or opened with `<>`, is read until it ends too. If the output
goes straight to that same file, `sort` refuses with exit code 2, before it writes anything.

## Bundles
For hands that grow and shrink, `bundle SIZE` takes a size from 2 to 16, and the options of `search`.
It prints what `search` would for each size from 2 to SIZE, and then a chooser:

    $ tmp/sortnet bundle 3 > tmp/hands.h
    2 tiles, 1 comparator: the shortest found with seed 1 and budget 1000000
    3 tiles, 3 comparators: the shortest found with seed 1 and budget 1000000

    $ tail -n 11 tmp/hands.h
    #ifndef SORTNET_HAND_UP_TO_3
    #define SORTNET_HAND_UP_TO_3
    static inline int sort_hand_up_to_3(unsigned char *h, int n) {
      switch (n) {
        case 0: case 1: return 1;
        case 2: sort_hand_2(h); return 1;
        case 3: sort_hand_3(h); return 1;
        default: return 0;
      }
    }
    #endif

Bundles and guarded routines can be included together, in any order and any number of times. You
may replace a routine in a bundle with any guarded one of that size that sorts.

The first routine for a size wins. So a chooser calls any routine of that size that was included
earlier, in place of its bundle's own, and that one has to pass `check` too. If it doesn't sort, the
chooser still returns 1.

`check` and `trial` print a line for each routine of a bundle. `sort` takes lines of 0 to SIZE tiles
in any mix, and prints an empty line for a hand with no tiles. All three refuse a bundle whose form
is broken, or that has any routine that doesn't sort.

## Notes
`search` and `bundle` take `--note TEXT`, which goes just below each routine's opening comment,
exactly as you typed it. An empty note adds no line, and the chooser and the summaries have none.

    $ tmp/sortnet search 3 --note "for the club simulator" 2> /dev/null | head -n 3
    // 3 tiles, 3 comparators: the shortest found with seed 1 and budget 1000000.
    // for the club simulator
    #ifndef SORTNET_HAND_3

A note that would spoil the routine is refused with exit code 2. That's one that has a line break,
ends in a backslash or `??/`, leaves a Unicode text-direction control open, isn't UTF-8, or makes
the output too large to read back. `C:\sims\club` is fine, and `bundle 16` has room for a note of
about 67,000 bytes.

## Limits
- Routines are written only in C, which also compiles as C++. The oldest standard is that of 1999
  (C99), and `-std=c89` refuses them. Only GCC on x86-64 has been tried.
- "No warning" means under `-Wall -Wextra -pedantic`. Other flags may give some, as `-Wshadow` does
  if a global `t`, `h` or `n` is declared first. The routine for a single tile has no steps, so
  `-Wextra` warns that its parameter is unused.
- A simulator can't have defined a macro `h` or `t` where it includes a routine, nor `n` where it
  includes a bundle. GCC may warn about a call of a chooser on an array of fewer than SIZE tiles.
- "Branch-free" is promised of a routine's text, and of an optimized build for a processor with
  conditional moves. "Optimized" means `-O1` and up. Another build may turn a minimum into a branch,
  as g++ does at `-O0` and `-Og`.
- The file of a routine or a bundle may have at most 1,048,576 bytes. `check`, `sort` and `trial`
  refuse a longer one with exit code 1, using a few megabytes, even if it's a pipe that never ends.
  A file within the limit takes up to about 20 MB, if it has a million blank lines.
- A line of hands has no largest size, so `sort` may use memory in step with its longest line.
- `sort` can't tell that it's reading its own output, and may fill the disk, in these cases:
  - The file reaches it through a pipe, as in `cat hands | sort hands.h >> hands`.
  - The file is partly read already or opened with `<>`, and either the output gets to it through
    another program, or the system doesn't show the two streams as /dev/stdin and /dev/stdout.

## The search
It starts from the standard pairwise network. A candidate keeps the head of the current network and
mutates its tail. The head's zero-one inputs are run once, and each tail is run on the distinct
patterns that come out, 64 to a word. A failure is mended by adding a comparator, and the candidate
is dropped at the first one that there's no room to mend. Comparators that never swap are pruned.

| Tiles | 9 | 10 | 11 | 12 | 13 | 14 | 15 | 16 |
|-|-|-|-|-|-|-|-|-|
| Comparators in the standard network | 26 | 31 | 37 | 41 | 48 | 53 | 59 | 63 |
| With the default budget | 25 | 29 | 35 | 39 | 45 | 51 | 56 | 60 |

Those match the shortest known, and each of the seeds 0 to 99 reached them. A budget of 50,000
usually comes within one. Up to 8 tiles, the standard network can't be beaten.

## Speed
| On four cores with AVX-512 | Time | Memory |
|-|-|-|
| A search of 10 million candidates, for 13 to 16 tiles | 0.3 to 0.4 s | up to 4.2 MB |
| A trial of 50 million 14-tile hands | 0.16 s | 2 MB |
| A sort of 10 million 14-tile hands (400 MB), from a file to a file | 0.11 s | 4.5 MB |
| A bundle for up to 16 tiles, with the default budget | 1 s | 4.7 MB |
| A sort of 10 million hands of 0 to 16 tiles (230 MB) with it | 0.12 s | 4.5 MB |

Without AVX-512, the answers are the same, and take up to about twice as long.

- `search` runs up to sixteen independent walks in step on each core (src/team.stet). A candidate
  with more misplaced wires than its mends could fix is dropped without trying them.
- `trial` and `sort` put 64 hands through the network at once (src/columns.stet).
- With a bundle, `sort` pads each hand with tiles of 255, runs only the largest routine, and prints
  as many tiles as the hand had. `check` and `trial` run every routine.
- `sort` shares its input among the cores in pieces, and reads a usual line in one step. A line of
  over 64 bytes, or with a tile of over three digits, is read in a slower way.

The tests keep a plain version of each, which the fast one has to match exactly, down to the random
numbers that it uses. A change to the search has to be made in src/plain.tests too.

## What's proved
**The check**
- The zero-one check passes a network exactly when it orders every hand of zeros and ones.
- A network that passes, run by this tool, orders every hand of bytes exactly as insertion sort
  does, and keeps every tile, including duplicates. That's proved of the code that runs 64 hands at
  once, and of the insertion sort that `trial` compares it with.
- `check`, `sort` and `trial` run a routine, or succeed, only once every network that was read from
  its file has passed. From a bundle, that's one for each size from 2 to the largest. Reading the
  text of a routine or a chooser, and the exit code for a failure, are only tested.
- Every read of a named file is given the limit of 1,048,576 bytes. The message for a longer one,
  and the memory that refusing it takes, are only tested.

**`search` and `bundle`**
- You get the sizes that you asked for: one network from `search`, and one for each size from 2 to
  SIZE from `bundle`. None is longer than the standard network.
- A routine or a bundle is printed only if its networks have passed the check, it reads back as
  those networks, and it has at most 1,048,576 bytes. Those three are checked on every call.
- A command that succeeds has printed exactly one routine or bundle. That it does succeed, and that
  a bundle's routines are the ones `search` prints, are only tested.
- Adding a comparator to a candidate never pushes another out. Its tail has room for 64, and never
  has more than 48.
- The formula that shares the search among the cores leaves no part out and takes none twice. That
  any number of cores then gives the same network is only tested.

**Notes**
- A note that's accepted is one line, with no line feed or carriage return.
- `search` prints its opening comment, then the note's line unless the note is empty, and then code
  that depends only on the network. It changes no byte of the note that it has read.
- The rest is only tested: that the note is read from the command line exactly as you typed it, that
  a bundle's routines carry it, that the output is otherwise the same as without it, and which other
  notes are refused.

**`sort`** cuts its input into pieces of whole lines, and the proofs are about one piece at a time.
Reading the bytes from standard input, and printing every piece once and in order, are only tested.
- Cutting a piece loses no byte and splits no line, wherever the reads end. It changes only a
  byte-order mark at the start, and adds a newline to a last line that lacks one.
- Where the system gives a file's size at the start, each piece counts what it reads against that
  size, and never reads past it.
- For each line of a piece, up to the first that isn't a hand, `sort` prints one line with just that
  line's tiles, in order. It prints nothing else. That holds however long the line is, and for any
  mix of sizes with a bundle. A line with a tile after a carriage return is never taken for a hand.
- A piece is cut short only at a line that isn't a hand, and printing it then ends in a failure.
  That line is reported only once the piece's earlier hands have been written.
- Sorting a piece always ends, and never panics.

## What's checked at run time
- The search's winner is put through the zero-one check.
- Before a routine or a bundle is printed, it's read back, and has to give what was checked.

If either ever failed, the program would panic and print no routine. Some indexes and conversions
are also checked as they run, such as those in the search.

## What's only tested
- That the text means the same to a C compiler as to this tool. Routines of every size are compiled
  and compared with insertion sort, and their machine code is searched for branches, as C and C++ at
  `-O1`, `-O2`, `-O3` and `-Os`.
- That a compiled chooser sorts the first n tiles, touches no others, and refuses any other n.
  test/chooser.sh tries every size, with each hand next to memory that can't be read or written.
- That an edited routine or bundle that `check` passes still sorts when it's compiled.
  test/edited.sh tries about 3,500 edits, of both forms of routine and of a bundle.
- That a bundle with a note compiles without a warning under `-Wall -Wextra -pedantic`, and sorts.
  test/noted.sh tries about 250 awkward notes.
- That routines and bundles fit into a simulator. test/included.sh includes random mixes of them
  from C and C++, looks at the names that they define, and sees which routine a chooser calls.
- That ten million hands of mixed sizes take seconds, and a few megabytes (test/bundled.sh).
- The search: that it takes the plain version's steps, that its winner sorts, that a seed repeats on
  any number of cores, that a larger budget never does worse, and how short and fast its results
  are. Also that the standard network sorts, and is as short as Batcher's.
- That `sort` prints every piece once, in the order of the input, and prints none after a bad line.
- That `sort` adds each hand to its own file once, or else refuses (test/own_output.sh).
- That the answers are the same without AVX-512. test/processors.sh builds the program with it,
  without it and with no vectors at all, and compares every command's output at every hand size. On
  a machine that lacks AVX-512, the first two run the same code.
- Reading routines, the messages and exit codes, dealing, and a trial's comparing and counting.
