# Notes

## Open questions
None.

## Rules that must always hold
1. No routine is emitted until it has put every hand of zeros and ones in order, and no part of a
   bundle until all of its routines have.
2. The routine that I'm given, read back and run, orders every hand exactly as insertion sort does.
3. No tile is lost or made up, and duplicates are kept.
4. A routine is a straight run of minimum and maximum steps, with no branch or loop. That holds of
   its text, and of an optimized build, which means `-O1` and up, for a processor with conditional
   moves. A bundle's only branch is its chooser's choice by the number of tiles.
5. The same size, seed and budget always give me the same network, on any number of cores.
6. I get a routine for the size that I asked for. It's never longer than the standard network, or
   longer for a larger budget.
7. Tens of thousands of candidates and a million hands take seconds. So do ten million hands of
   mixed sizes, and `sort`'s memory doesn't grow with the number of lines.
8. I can include bundles and guarded routines of any sizes together, in any order and any number of
   times, from C or C++. The oldest standard is that of 1999 (C99). They define no name outside a
   function but those that begin with `SORTNET_` or `sort_hand_`. Including a bundle causes no
   warning under `-Wall -Wextra -pedantic`. For this rule and rule 4, only GCC on x86-64 has been
   tried.
9. A routine that I saved in the unguarded form keeps giving the same answers, if its file is within
   the size limit.
10. Any file that `check` passes, in either form, sorts every hand when it's compiled, unless a
    routine of the same size that doesn't sort was included before it.
11. In any bundle that `check` passes, the compiled chooser orders the first n tiles as insertion
    sort does and returns 1, for each n from 0 to the bundle's size. It reads and writes nothing
    beyond them. For any other n it returns 0 and touches nothing. A chooser calls any routine of
    that size that was included earlier, so that one has to pass `check` too.
12. With a bundle, `sort` prints each hand's own tiles, in order, on that hand's own line, whatever
    the sizes of the hands around it.
13. A bundle is never used if any of its routines doesn't sort, even one that my input doesn't need.
14. A note adds only its own line to each routine. With those lines taken out, what's printed is
    byte for byte what the same command prints without the note.
15. With a file as its input, `sort` never takes its own output for more hands, within the limit
    that README.md gives.
16. Tiles on the two sides of a carriage return are never printed as one hand.

## Other rules
- A hand size of 0 is refused. A size of 1 gives a function with no steps.
- A budget of 0 gives the standard network. A candidate counts against the budget whether it's kept
  or dropped, and the whole budget is spent even where nothing shorter exists.
- Shorter means fewer comparators. The number of layers isn't considered.
- A note is refused, with exit code 2 and nothing on standard output, if:
  - it has a line feed or a carriage return, which would make the rest of it code (rules 2 and 14).
  - it ends in a backslash or `??/`, even with space after that, which would pull the include guard
    into the comment (rules 2 and 8).
  - it leaves a Unicode text-direction control open, such as U+202A, which GCC warns of (rule 8).
  - it isn't UTF-8, or it makes the output longer than a routine's file may be, so that the output
    couldn't be read back (rule 2). The length is known only after the search.
- `bundle` with no size says what `search` does, "too few arguments for SIZE: expected 1". Any size
  that's given and wrong is told "SIZE must be 2 to 16".
- The argument after `--note` is the note, even if it starts with a dash. A note of only spaces isn't
  empty, so it gets its line. Of two notes, the last is used, as with any option.
- A routine that's read back may differ from its form only in its steps, `//` comments on lines of
  their own, blank lines and the space around lines. Each step names the lower position first. A
  comment is refused if it has a carriage return inside it, or ends in a backslash or `??/`, even
  with space or NUL bytes after that, since C could read it differently.
- A routine is refused, at the first line that doesn't fit, if it mixes the two forms, if its
  guard's two lines and its function don't have the same size, if its guard has no `#endif`, or if
  code follows that. A line that's missing at the end has the number after the file's last line.
- A bundle is a guarded routine for each size from 2 up, in order, and then the chooser for the last
  one. A broken form is reported before a routine that doesn't sort, and of those, the smallest.
- The first line that doesn't fit is the first at which the file can be neither a routine nor a
  bundle. So a bundle that doesn't start at 2 is refused at the line of code after its first routine.
- `bundle` prints its summaries once the whole bundle has been written.
- A routine's file that's too large is refused as that, whatever else is wrong with it. One within
  the limit that isn't UTF-8 counts as a file that can't be read, with exit code 2.
- `sort` stops at the first line that isn't a hand, after printing the hands before it. If those
  can't be written, it reports that instead.
- With a single routine, a hand has exactly its size, so a blank line is refused. With a bundle, a
  line of only space is a hand of no tiles, even if it's the last and has no newline.
- In `sort`'s input, tiles are decimal numbers that may have zeros in front, with spaces, tabs or
  form feeds between them. A byte-order mark at the start is skipped.
- A seed gives the same network on every machine, for as long as the search itself isn't changed.
