# Notes

## Open questions
None.

## Rules that must always hold
These hold within the limits that README.md lists.

1. No routine is printed or used until it has put every hand of zeros and ones in order. No part of
   a bundle is until all of its routines have, even one that my input doesn't need.
2. Whatever `search` or `bundle` prints, and any other file that `check` passes, in either form,
   orders every hand exactly as insertion sort does. No tile is lost or made up, and duplicates are
   kept. That holds when it's compiled, and when `sort` runs it, which prints each hand's own tiles
   on that hand's own line, whatever the sizes of the hands around it.
3. In any bundle that `check` passes, the compiled chooser orders the first n tiles in that way and
   returns 1, for each n from 0 to the bundle's size. It reads and writes nothing beyond them. For
   any other n it returns 0 and touches nothing.
4. A routine is a straight run of minimum and maximum steps, with no branch or loop. A bundle's only
   branch is its chooser's choice by the number of tiles.
5. I get a routine for the size that I asked for. It's never longer than the standard network, or
   longer for a larger budget.
6. The same size, seed and budget always give me the same network, on every machine and any number
   of cores, for as long as the search itself isn't changed.
7. Tens of thousands of candidates and a million hands take seconds. So do ten million hands of
   mixed sizes, and `sort`'s memory doesn't grow with the number of lines.
8. I can include bundles and guarded routines of any sizes together, in any order and any number of
   times, from C or C++. They define no name outside a function but those that begin with `SORTNET_`
   or `sort_hand_`, and including a bundle causes no warning.
9. A note adds only its own line to each routine. With those lines taken out, what's printed is
   byte for byte what the same command prints without the note.
10. `sort` prints only hands that I gave it. It never takes the tiles on the two sides of a carriage
    return for one hand, or, with a file as its input, its own output for more hands.

## Other rules
**Searching**
- A budget of 0 gives the standard network. A candidate counts against the budget whether it's kept
  or dropped, and the whole budget is spent even where nothing shorter exists.
- Shorter means fewer comparators. The number of layers isn't considered.
- `bundle` prints its summaries once the whole bundle has been written.
- A bundle's size that's given and wrong is told "SIZE must be 2 to 16". A missing one is told "too
  few arguments for SIZE: expected 1".

**Notes**
- The argument after `--note` is the note, even if it starts with a dash. Of two notes, the last is
  used, as with any option.
- An empty note adds no line, but a note of only spaces does. The chooser and the summaries have no
  note.
- A refused note prints nothing on standard output. A carriage return counts as a line break, and
  space after a final backslash or `??/` doesn't save a note. One that's too long is refused only
  after the search.

**Reading a routine**
- A routine may differ from its form only in its steps, `//` comments on lines of their own, blank
  lines, the space around lines and a byte-order mark at the start. Each step names the lower
  position first.
- A comment is refused if it has a carriage return inside it, or ends in a backslash or `??/`, even
  with space or NUL bytes after that, since C could read it differently.
- A guard's two lines and its function have the same size. The guard ends with `#endif`, and no code
  follows a single routine or a chooser.
- A bundle is a guarded routine for each size from 2 up, in order, and then the chooser for the last
  one.
- A file is refused at the first line at which it can be neither a routine nor a bundle. So a bundle
  that doesn't start at 2 is refused at the line of code after its first routine. A line that's
  missing at the end has the number after the file's last line.
- Of several faults, a file that's too large is reported first, then a broken form, and then the
  smallest routine that doesn't sort.
- A file within the limit that isn't UTF-8 counts as one that can't be read, with exit code 2.

**The input of `sort`**
- Tiles are decimal numbers that may have zeros in front, with spaces, tabs or form feeds between
  them. A byte-order mark at the start is skipped.
- A carriage return with no tile after it on its line is space.
- With a single routine, a blank line is refused. With a bundle, a line of only space is a hand of
  no tiles, and prints an empty line, even if it's the last and has no newline.
- `sort` prints the hands before a bad line, and then reports that line. If those hands can't be
  written, it reports that instead.
