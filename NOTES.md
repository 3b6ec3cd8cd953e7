# Notes

## Rules that must always hold
1. A key that has been seen before never changes the count, whichever file, thread or run it comes from, and whether logs are joined, rotated or given apart. A key that a group has seen changes nothing when it comes in that group again.
2. A key's register and rank come from its keyed hash alone.
3. Registers only rise.
4. When a key raises a register, the count grows by one over the chance that a fresh key would have raised any register just before. Nothing else changes the count.
5. Threads give the total and the groups that feeding the same records one at a time, in one order, would give.
6. A resumed sketch carries on exactly where it stopped, and a failed, killed or simultaneous run never loses what was saved. A refused input, or any other failure before the save, leaves a saved sketch as it was. The save comes before the count is printed, so a run that fails only because it can't print keeps its save.
7. A count never looks complete when some of the input couldn't be read.
8. Memory grows with the groups, and never with the number of records.
9. A group's count and error are exactly what its records alone would give, with the same secret and order. The total is exactly what it would be without `--by`.
10. With `--ignore-case`, keys that differ only in the case of A to Z count as one, in the total and in each group. It merges no others, and never changes a group's name, or which records are skipped.
11. A log that has only grown is never refused as changed, unless an append stalls for more than 3 s between setting the log's time and its size. That counts as a rewrite, and so does `touch`.

## Other rules
These are the ones that neither SPEC.md nor README.md gives.

### Keys and groups
- It's the rank that's capped at the width, so with `w` remaining bits a rank is at most `w`.
- Keys are compared byte for byte, with no trimming. CSV quotes and JSON escapes are undone first, and a CR LF inside a CSV cell is read as LF.
- A JSON number, `true` or `false` is a key as it's written, so `42` and `"42"` are one key, and `42.0` is another. With `--ignore-case`, `true` and `"TRUE"` are one key, as are `1E3` and `1e3`. Half a surrogate pair reads as U+FFFD.
- A field that's missing or empty, or is a JSON null, list or object, is no key. A line with nothing but blanks and tabs is ignored, even in `tsv` and `csv`, where it could have been read as a key of spaces.
- A JSON path is first tried as one name, and then with every dot dividing two. Failing both, each dot may divide names or be part of one, and the reading with the longest first name wins, then the longest second, and so on. Any member counts as found, even a null. If a record repeats a name, its last value is used.
- A group's value is read as a key is, and a missing one gives no warning. A keyless or malformed record makes no group. The limit on groups counts saved groups and the empty name, and a run that passes it saves nothing.
- `--prefix` counts characters, each a code point or a byte that isn't part of valid UTF-8. It never cuts a key.
- Groups are sorted before their names are escaped. The control characters are U+0000 to U+001F and U+007F to U+009F, and the hex digits are lowercase.

### Lines and rows
- A last line with no ending is a record too.
- A log that's all one line and has a CR in it is refused, since its lines must end with CR alone. In a longer log in `words` or `tsv`, the white space that may follow a CR is a space, tab, CR or form feed. Such a CR is a blank in `words`, and part of its field in `tsv`.
- A byte-order mark at the start of any line is dropped, so that logs can be joined. In CSV that's at the start of any row, and a mark inside a quoted cell is kept.
- In `jsonl` and `csv`, a line is malformed if it isn't a JSON object, or if it's in a CSV row that's invalid or has the wrong number of cells. Both formats have to be UTF-8.
- A CSV row whose cells are exactly the header's names, in the same case and in any order, is a new header. It gives no key and no warning, and later rows follow its order. Only the empty name can be repeated in a header, and a new one has to have it as many times.
- If a CSV row that spans lines has invalid quoting, or is still open at the end of the input or of its 10,000th line, only its first line is malformed, and reading begins again at its second. A quote is invalid inside an unquoted cell, or if it closes a cell and anything but a comma or the line's ending follows it. A row with valid quoting and another fault is skipped whole. Warnings give the input's own line numbers.
- A line or a group's name has no size limit, except that the JSON parser can't take a line of 1 GiB or more, which is reported as malformed. Each thread holds one record in memory, or after an open CSV quote, up to 10,000 lines. To ignore case, it holds a copy of the key too.

### Inputs
- An input is refused if it begins as one of these does:
  - a file of gzip, compress, Zstandard, LZ4, xz, lzma, bzip2 or zip
  - a saved sketch
  - UTF-16 or UTF-32, which is known by a byte-order mark, or by a mix of NULs and other bytes in the first four. So UTF-16 that has no mark, and begins with two characters beyond Latin-1, is usually refused as binary.
  - in `csv`, a header that's invalid, or lacks the field of `--field` or `--by`
- An input with a hole is read, or refused, as if the hole weren't there, and its first 4,096 bytes are counted from the hole's end. At the very start, one to three NULs before other bytes aren't a hole. A later hole may be any length, and may be inside a quoted cell, but it has to be the very first thing in its line, even before a byte-order mark. Any other NUL past those 4,096 bytes is a byte like any other.
- A log has changed if it's emptied or rewritten at any time from the start of the run, or if by its turn it has gone, has appeared, or has been replaced, even by a copy with the same bytes. That's the failure that's reported, even if there's another reason to refuse the log. What happens after its reading doesn't matter, but a log that's named twice has two turns. Standard input that's redirected from a file is checked in the same way, if the user may open that file.
- A pipe can be named only once, by whatever name, so `- /dev/stdin` is refused.

### Options and saved sketches
- An option counts as given twice by either of its names, even if it's a flag or has the same value.
- `--resume` never starts a new sketch, and can't be given with `--save`. `--prefix` always needs `--by`, even with no log.
- A sketch's grouping, prefix and case are fixed even if it's empty, and an option that doesn't suit them is refused even with no log. It keeps its secret too, but not the fields or the format, since those may change from one log to the next.
- If two runs add to one sketch at once, the one that finishes second fails and has to be run again, because running counts can't be merged. Repeating any run is safe.
