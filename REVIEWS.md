# Reviews

## 2027-01-06, at 8b711ea
No bug found. All of this was on x86-64 with AVX-512, and the only compiler was GCC 12.

### What I tried
- **Notes:** nearly every Unicode character, 1,500 mixes of backslashes, trigraphs, C and direction
  controls, notes that look like options, and both sides of the size limit. Each accepted character
  and mix added just its own line, read back, and compiled as C and C++ with no warning.
- **Search:** every size with 8 seeds and 12 budgets, from 0 to 3,200,001. Each network passed my own
  zero-one check, was the same on fewer cores, and was no longer for a larger budget. Also 200
  million candidates for each size from 2, and README.md's table on seeds 0 to 99.
- **Routine files:** 6,000 edits of a bundle, of which the 2,003 that `check` passed all sorted when
  compiled. Also a bundle cut at every byte, a routine twice, a link, a pipe, an endless file, CR LF,
  a byte-order mark, and a routine of 11,261 steps.
- **`sort`:** 1,200 inputs against my own model, with ties, tiles of 255, odd spacing and bad lines.
  Also ten million hands piped through it twice, a bad line after them, one line at a time, a
  terminal, and pipes that don't block.
- **The rest:** `trial`'s duplicates against the exact odds for sizes 2 to 16, about 60 odd command
  lines, a full or closed output, and branches in the machine code from -O0 to -O3, inlined or not.

### For the owner to decide
These follow from what README.md or NOTES.md says, but could hurt a user.
1. **Should a carriage return in the middle of a line be refused?** It counts as a space, so hands
   with old Mac line ends are merged if they fit in one. With a bundle for 16, `3 2 1\r9 8 7\r` prints
   `1 2 3 7 8 9`, with exit code 0.
2. **Should a note that's spelled like an option be refused?** If an empty shell variable leaves
   `search 3 --note --seed=4`, the search uses seed 1 and succeeds, and the routine is labeled
   `// --seed=4`. `search 3 --note --seed 4` is refused.
3. **Is -Og an "optimized build"?** `g++ -Og` turns every minimum and maximum into a branch, six for
   `search 3`. I took it as a debugging build, like -O0. From -O1 up there were none, nor in C at any
   level.

Refusing the note `C:\sims\` is already an open question in NOTES.md. I also saw the limits that the
owner has accepted: the warnings for one tile and for a short array, a clash with a macro `t`, and
`sort`'s memory on one very long line (1.1 GB).

## 2027-01-06, at a039c15
No bug found. This review looked where the one above didn't. It too had only x86-64 and GCC 12, and
the toolchain here couldn't build for arm64.

### What I tried
- **Without AVX-512:** 15,000 searches with random 64-bit seeds and budgets, and a trial of 4.3
  billion hands, gave the same bytes with it and without. Valgrind found nothing in `bundle`, `trial`
  or `sort`.
- **Bundles:** 30 of them, with notes and seeds up to 2^64 - 1, were exactly what `search` prints,
  and their trials exactly those of each routine alone, with `STET_CORES` from 1 to 256.
- **Refusals:** 9,000 edits of bundles and of both forms of routine, including one pasted inside
  another, against my own reader. Every verdict and line number agreed, and every hand that was
  reported as unsorted really was.
- **`sort` while it runs:** a bad line with the input held open, 12,000 bursts that each wait for
  their answers, a stalled reader, stopping and continuing, the routine replaced, a socket reset in
  mid-line, a byte-order mark split across reads, and output to the input's own file. Time grew in
  step with a line's length, up to 1.6 GB.
- **Limits and signals:** an output file that hits its size limit, little address space or stack, and
  interrupting `sort`, `bundle`, and the largest search and trial. `sort` works with a limit of 16
  open files, and stops with the runtime's message at 8.
- **Arguments:** 20,000 notes that mix broken UTF-8, private-use characters and text like escapes.
  Also odd file names, a loop of links, a slow named pipe and a sparse file of a terabyte.
- **The C:** no branches, in C or C++, with -Os, -Oz, -Ofast, -m32, five choices of -march or
  profile-guided optimization. A bundle gave no warning under -Wconversion, -Wshadow and the like as
  C2x, C++98 or C++23. It doesn't compile as C89, which README.md doesn't mention.

### For the owner to decide
The three questions above are still open. I count none of these as a bug, but each could hurt a user.

4. **Should `sort` refuse to append to the file that it's reading?** It reads its own output back.
   With one hand in the file, `sort 3.h < hands >> hands` left from 4 to 28 lines in six runs, where a
   user would expect 2, each time with exit code 0. With a bundle, a file of 5 MB reached my cap of
   200 MB in 0.1 s, so it could fill a disk. I didn't count it as a bug, since `sed` also runs away
   on that file, though `cat` refuses.
5. **Should `sort` warn of a last line with no newline?** NOTES.md allows one, so a file that's cut
   short gives a hand that nobody held. With a bundle, `9 8 255 7` cut after six bytes prints
   `8 9 25`, with exit code 0.
6. **Should README.md say that a chooser may call a routine from outside its bundle?** It says only
   that the first of two routines for a size is used. I deleted the last step of `search 3`'s routine,
   which `check` then refuses, and included it before a good `bundle 16`. That compiled with no
   warning, and the chooser left `1 3 2` as it was and returned 1. So rule 11 in NOTES.md holds only
   if the routines that were included earlier sort too.

## 2027-01-07, at b3fd927
No bug found. This review looked where the two above didn't, again with only x86-64 and GCC 12.

### What I tried
- **Older versions:** I built five earlier commits, three of which write the unguarded form, and
  today's release. In 480 searches, each found the same networks as today's build. Their files, half
  of them edited, gave the same output and exit code under today's `check`, `sort` and `trial`.
- **Inside a simulator:** 22 kinds of caller, such as a loop over players, a fixed joker and a count
  of duplicates, in 1,220 builds as C and C++. The only jumps among the steps came from vectorizing
  the caller's loop at -O3, and under Valgrind their number didn't depend on the tiles.
- **Other ways to compile:** bundles with 13 awkward notes sorted after a precompiled header,
  `-fdirectives-only` and `-E -CC`. One also did inside a namespace or `extern "C"`, with sanitizers
  and with -flto. Of GCC's on-or-off warnings, only `-Wtraditional` and `-Wc90-c99-compat` object to
  a bundle by itself.
- **`sort` for a long time:** two million hands, each waiting for its answer, stayed at 3 MB, and it
  used no CPU while idle. A bad line after 4,294,967,300 others got the right number. 6,000 runs on
  overloaded cores, with up to 20 bad lines each, all stopped at the first, or finished if none.
- **`sort` at its slowest:** ten million hands took 1.7 s in lines too long or too padded for the
  fast reader, and 2.5 s with a bundle that fills the file limit.
- **Shared streams:** several commands writing to one file, input that's partly read already, closed
  or a folder, a full or closed standard error, a routine from `/dev/stdin` or `<(…)`, a note printed
  to a terminal, and a reader that leaves a large bundle waiting.
- **The search on new seeds:** sizes 9 to 16 with seeds 100 to 599, at budgets of 50,000 and the
  default. All 8,000 networks passed my own check, and none had a comparator that never swaps. The
  default missed README.md's table once, with 46 for `search 13 --seed 401`. A budget of 50,000 came
  within one 73% of the time for 13 tiles, and over 99% for the others. README.md allows both.

### For the owner to decide
The six questions above are still open. I count neither of these as a bug.

7. **Does "including a bundle causes no warning" cover `-Wshadow`?** If a simulator declares a global
   `t`, `h` or `n` and then includes `bundle 16`, that flag gives 405, 16 or 1 warnings, in C and in
   C++, which would stop a build with `-Werror`. There are none with `-Wall -Wextra`, or if the bundle
   comes first. README.md's limits mention only macros with those names.
8. **Should the message name `--note` when it has swallowed the size?** If an empty shell variable
   leaves `bundle --note 3`, the 3 is the note, as NOTES.md says. The command is rightly refused, but
   with "SIZE must be 2 to 16", though the user typed a size in that range. This goes with question 2.
