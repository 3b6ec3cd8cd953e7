# Notes

## Open questions
- **What is "capped at their width"?** It's read here as the rank, so with `w` remaining bits a rank is at most `w`. Textbook HyperLogLog caps the zeros instead, and allows `w + 1`. The two differ only for a hash whose remaining bits are all zero.
- **What does a log file look like?** SPEC.md doesn't say. Columns between blanks, columns between tabs, CSV and JSON Lines are the formats chosen.

## Rules that must always hold
1. A key that has been seen before never changes the count, whichever file, thread or run it comes from.
2. A key's register and rank come from its keyed hash alone.
3. Registers only rise.
4. When a key raises a register, the count grows by one over the chance that a fresh key would have raised any register just before. Nothing else changes the count.
5. Threads give a result that feeding the same keys one at a time, in some order, would give.
6. A resumed sketch carries on exactly where it stopped, and a failed, killed or simultaneous run never loses what was saved.
7. A count never looks complete when some of the input couldn't be read.
