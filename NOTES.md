# Notes

## Open questions
- SPEC.md doesn't say what language the simulator is written in. Routines are written in C, which
  most languages can call.

## Rules that must always hold
1. No routine is emitted until it has put every hand of zeros and ones in order.
2. The routine that I'm given, read back and run, orders every hand exactly as insertion sort does.
3. No tile is lost or made up, and duplicates are kept.
4. A routine is a straight run of minimum and maximum steps, with no branch or loop.
5. The same size, seed and budget always give me the same network, on any number of cores.
6. I get a routine for the size that I asked for. It's never longer than the standard network, or
   longer for a larger budget.
7. Tens of thousands of candidates and a million hands take seconds.

## Other rules
- A hand size of 0 is refused. A size of 1 gives a function with no steps.
- A budget of 0 gives the standard network. A candidate counts against the budget whether it's kept
  or dropped, and the whole budget is spent even where nothing shorter exists.
- Shorter means fewer comparators. The number of layers isn't considered.
- A routine that's read back may differ from a printed one only in its steps, `//` comments, blank
  lines and the space around lines. Each step names the lower position first. A comment with a
  backslash, `??/` or a carriage return inside it is refused, since C could read it differently.
- `sort` stops at the first line that isn't a whole hand, even a blank one, after printing the
  hands before it.
- In `sort`'s input, tiles are decimal numbers that may have zeros in front, with spaces, tabs,
  carriage returns or form feeds between them. A byte-order mark at the start is skipped, and the
  last line needs no newline.
- A seed gives the same network on every machine, for as long as the search itself isn't changed.
