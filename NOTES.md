# Notes

## Open questions
- Should the routine for one tile be free of warnings under `-Wextra` too? It has no steps, so GCC
  warns there that `h` is unused. A line `(void)h;` would quiet that, but the form that was asked
  for has no such line, so it isn't printed.

## Rules that must always hold
1. No routine is emitted until it has put every hand of zeros and ones in order.
2. The routine that I'm given, read back and run, orders every hand exactly as insertion sort does.
3. No tile is lost or made up, and duplicates are kept.
4. A routine is a straight run of minimum and maximum steps, with no branch or loop. That holds of
   its text, and of an optimized build for a processor with conditional moves.
5. The same size, seed and budget always give me the same network, on any number of cores.
6. I get a routine for the size that I asked for. It's never longer than the standard network, or
   longer for a larger budget.
7. Tens of thousands of candidates and a million hands take seconds.
8. I can include newly printed routines of any sizes, in any order and any number of times, from C
   or C++. They define no name outside a function but those that begin with `SORTNET_` or
   `sort_hand_`.
9. A routine that I saved in the unguarded form keeps giving the same answers, if its file is within
   the size limit.
10. Any file that `check` passes, in either form, sorts every hand when it's compiled.

## Other rules
- A hand size of 0 is refused. A size of 1 gives a function with no steps.
- A budget of 0 gives the standard network. A candidate counts against the budget whether it's kept
  or dropped, and the whole budget is spent even where nothing shorter exists.
- Shorter means fewer comparators. The number of layers isn't considered.
- A routine that's read back may differ from its form only in its steps, `//` comments on lines of
  their own, blank lines and the space around lines. Each step names the lower position first. A
  comment with a backslash, `??/` or a carriage return inside it is refused, since C could read it
  differently.
- A routine is refused, at the first line that doesn't fit, if it mixes the two forms, if its
  guard's two lines and its function don't have the same size, if its guard has no `#endif`, or if
  code follows that. A line that's missing at the end has the number after the file's last line.
- A routine's file that's too large is refused as that, whatever else is wrong with it. One within
  the limit that isn't UTF-8 counts as a file that can't be read, with exit code 2.
- `sort` stops at the first line that isn't a whole hand, even a blank one, after printing the
  hands before it. If those can't be written, it reports that instead.
- In `sort`'s input, tiles are decimal numbers that may have zeros in front, with spaces, tabs,
  carriage returns or form feeds between them. A byte-order mark at the start is skipped, and the
  last line needs no newline.
- A seed gives the same network on every machine, for as long as the search itself isn't changed.
