# Notes

## Open questions
- SPEC.md doesn't say what language the simulator is written in. Routines are written in C, which
  most languages can call.

## Rules that must always hold
1. No routine is emitted until it has put every hand of zeros and ones in order.
2. The routine that I'm given, read back and run, orders every hand exactly as insertion sort does.
3. No tile is lost or made up, and duplicates are kept.
4. A routine is a straight run of minimum and maximum steps, with no branch or loop.
5. The same size, seed and budget always give me the same network, on any number of cores.
6. I never get a longer network than the standard one, or a longer one for a larger budget.
7. Tens of thousands of candidates and a million hands take seconds.
