# Notes

## Rules that must always hold
1. A key that has been seen before never changes the count, whichever file, thread or run it comes from, and whether logs are joined, rotated or given apart. A key that a group has seen changes nothing when it comes in that group again.
2. A key's register and rank come from its keyed hash alone.
3. Registers only rise.
4. When a key raises a register, the count grows by one over the chance that a fresh key would have raised any register just before. Nothing else changes the count.
5. Threads give the total and the groups that feeding the same records one at a time, in one order, would give.
6. A resumed sketch carries on exactly where it stopped, and a failed, killed or simultaneous run never loses what was saved. A refused input, or any other failure before the save, leaves a saved sketch as it was. A run that fails only because it can't print its count keeps its save.
7. A count never looks complete when some of the input couldn't be read.
8. Memory grows with the groups, and never with the number of records.
9. A group's count and error are exactly what its records alone would give, with the same secret and order. The total is exactly what it would be without `--by`.
10. With `--ignore-case`, keys that differ only in the case of A to Z count as one, in the total and in each group. No others are merged by it.
11. `--ignore-case` never changes a group's name, or which records are skipped.
12. A log that has only grown is never refused as changed, unless an append stalls for more than 3 s between setting the log's time and its size. That counts as a rewrite, and so does `touch`.

## Other rules
- It's the rank that's capped at the width, so with `w` remaining bits a rank is at most `w`.
- Keys are compared byte for byte, with no trimming, and unless the sketch ignores case, no change of case. CSV quotes and JSON escapes are undone first, and a CR LF inside a CSV cell is read as LF.
- `--ignore-case` takes A to Z for a to z in every key, so `true` and `"TRUE"` are one JSON key, as are `1E3` and `1e3`. The names of fields, and those of a repeated CSV header, still have to match exactly.
- Whether a sketch ignores case is fixed when it's made, even if it's empty. One that does carries on doing so, with or without the option. One that doesn't refuses `--ignore-case`, even with no log.
- A line ends with LF or CR LF, and a last line with no ending is a record too. A log that's all one line and has a CR in it is refused, since its lines must end with CR alone. In a longer log in `words` or `tsv`, a line is malformed if anything but white space (a space, tab, CR or form feed) follows a CR in it. Any other CR is a blank in `words`, and part of its field in `tsv`.
- A byte-order mark at the start of any line is dropped, so that logs can be joined. In CSV that's at the start of any row, and a mark inside a quoted cell is kept.
- A hole is a run of NULs at the very start of an input, as rotation can leave. The input is read, or refused, as if it weren't there. One to three NULs before other bytes aren't a hole.
- Past the first 4,096 bytes after that hole, a run of NULs of any length at the start of a line is a hole too, even inside a quoted cell. It has to be the very first thing in its line, so NULs after a byte-order mark are kept.
- A CSV row whose cells are exactly the header's names, in any order, is a new header. It gives no key and no warning, and later rows follow its order. Only the empty name can be repeated in a header, and a new one has to have it as many times.
- A JSON number is a key as it's written, so `42` and `"42"` are one key, and `42.0` is another. `true` and `false` are keys too. If a record repeats a name, its last value is used. Half a surrogate pair reads as U+FFFD.
- A JSON path is first tried as one name, and then with every dot dividing two. Failing both, each dot may divide names or be part of one, and the reading with the longest first name wins, then the longest second, and so on. Any member counts as found, even a null.
- A field that's missing or empty, or is a JSON null, list or object, is no key. That's reported, but the exit code stays 0. A line with nothing but blanks and tabs is ignored, even in `tsv` and `csv`, where it could have been read as a key of spaces.
- In `jsonl` and `csv`, a line is malformed if it isn't a JSON object, or if it's in a CSV row that's invalid or has the wrong number of cells. Both formats have to be UTF-8. The sketch is still saved.
- If a CSV row that spans lines has invalid quoting, or is still open at the end of the input or of its 10,000th line, only its first line is malformed, and reading begins again at its second. A quote is invalid inside an unquoted cell, or if it closes a cell and anything but a comma or the line's ending follows it. A row with valid quoting and another fault is skipped whole. Warnings give the input's own line numbers.
- A run fails, and saves nothing, if any input can't be read, begins as a compressed file, UTF-16, UTF-32 or a saved sketch does, is binary, or is CSV whose first header is invalid or lacks the field of `--field` or `--by`.
- A log's file is read up to the size that it has when its turn comes. If it's emptied or rewritten between the start of the run and the end of that reading, the run fails as changed, even if there's another reason to refuse the log. What happens to it afterward doesn't matter.
- At its turn, a log's name has to lead to the same file as at the start. A copy with the same bytes is another file, and a file that has gone or has appeared has changed too. A log that's named twice has two turns.
- Standard input that's redirected from a file is checked as a named log is, if the user may open that file.
- A pipe can be named only once, by whatever name, so `- /dev/stdin` is refused. A file can be named any number of times.
- The compressed files that are recognized are those of gzip, compress, Zstandard, LZ4, xz, lzma, bzip2 and zip. Any other input is binary if it has a NUL in its first 4,096 bytes after any hole. A later NUL that isn't in a hole is a byte like any other.
- UTF-16 and UTF-32 are recognized by a byte-order mark, or by a mix of NULs and other bytes in the first four after any hole. So UTF-16 that has no mark, and begins with two characters beyond Latin-1, is usually refused as binary.
- A line has no size limit, except that the JSON parser can't take a line of 1 GiB or more, which is reported as malformed. Each thread holds one record in memory, or after an open CSV quote, up to 10,000 lines. To ignore case, it holds a copy of the key too.
- No option may be given twice, by either name, even a flag or with the same value.
- `--save` never replaces a file, and `--resume` never starts a new sketch. They can't be given together.
- A sketch keeps its secret and its precision, and only its owner may read its file. It doesn't keep the fields or the format, since those may change from one log to the next.
- If two runs add to one sketch at once, the one that finishes second fails and has to be run again, because running counts can't be merged.
- The sketch is saved before the count is printed. Repeating a run is always safe.

### Groups
- A group's value is read and compared as a key is, except that its case always matters. A record with a key and no such value is in the group with the empty name, with no warning. A keyless or malformed record makes no group.
- `--prefix N` keeps a value's first N characters, each a code point or a byte that isn't part of valid UTF-8. It always needs `--by`, even with no log, and never cuts a key. A name has no size limit.
- Groups are reported in the order of their names' bytes, before escaping. A backslash is written `\\`. Each byte of a control character (U+0000 to U+001F, U+007F to U+009F), and each byte that isn't part of valid UTF-8, is written `\x` and two lowercase hex digits.
- A sketch at precision N holds at most 2^(28 − N) groups, and never more than 65,536, counting saved groups and the empty name. One more fails the run, and nothing is saved.
- Whether a sketch is grouped, and its prefix, are fixed when it's made, even if it has no groups yet. Adding logs to a grouped one needs `--by`. An ungrouped one refuses `--by`, even with no log.
