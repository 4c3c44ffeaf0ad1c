# Reviews

## 2027-01-06, at 8b711ea
No bug found. All of this was on x86-64 with AVX-512, and the only compiler was GCC 12.

### What I tried
- **Notes:** nearly every Unicode character, 1,500 mixes of backslashes, trigraphs, C and direction
  controls, notes that look like options, and both sides of the size limit. Each accepted character
  and mix added just its own line, read back, and compiled as C and C++ with no warning.
- **Search:** every size with 8 seeds and 12 budgets, from 0 to 3,200,001. Each network passed my own
  zero-one check, was the same on fewer cores, and was no longer for a larger budget. Also 200
  million candidates for each size from 2, and README.md's table on seeds 0 to 99.
- **Routine files:** 6,000 edits of a bundle, of which the 2,003 that `check` passed all sorted when
  compiled. Also a bundle cut at every byte, a routine twice, a link, a pipe, an endless file, CR LF,
  a byte-order mark, and a routine of 11,261 steps.
- **`sort`:** 1,200 inputs against my own model, with ties, tiles of 255, odd spacing and bad lines.
  Also ten million hands piped through it twice, a bad line after them, one line at a time, a
  terminal, and pipes that don't block.
- **The rest:** `trial`'s duplicates against the exact odds for sizes 2 to 16, about 60 odd command
  lines, a full or closed output, and branches in the machine code from -O0 to -O3, inlined or not.

### For the owner to decide
These follow from what README.md or NOTES.md says, but could hurt a user.
1. **Should a carriage return in the middle of a line be refused?** It counts as a space, so hands
   with old Mac line ends are merged if they fit in one. With a bundle for 16, `3 2 1\r9 8 7\r` prints
   `1 2 3 7 8 9`, with exit code 0.
2. **Should a note that's spelled like an option be refused?** If an empty shell variable leaves
   `search 3 --note --seed=4`, the search uses seed 1 and succeeds, and the routine is labeled
   `// --seed=4`. `search 3 --note --seed 4` is refused.
3. **Is -Og an "optimized build"?** `g++ -Og` turns every minimum and maximum into a branch, six for
   `search 3`. I took it as a debugging build, like -O0. From -O1 up there were none, nor in C at any
   level.

Refusing the note `C:\sims\` is already an open question in NOTES.md. I also saw the limits that the
owner has accepted: the warnings for one tile and for a short array, a clash with a macro `t`, and
`sort`'s memory on one very long line (1.1 GB).
