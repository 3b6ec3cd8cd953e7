# Reviews

## 2027-01-07, at d9bd3ae
One bug was found. Nothing was wrong with `--ignore-case`.

### Bug: a log that's rotated while it's being read can give a short count, with no warning
The rotation is the kind that leaves a hole: the log is emptied in place, and its logger, which doesn't append, writes on at its old offset. In an empty folder, with the built program as `uniques`:

    exec 3> live.log
    seq -f 'customer%09.0f' 20000000 >&3
    uniques -f 1 --save s live.log & run=$!
    sleep 0.2; kill -STOP $run; sleep 0.05        # stands for a busy machine
    : > live.log; echo customer000000001 >&3      # the rotation, and the logger's next line
    kill -CONT $run; wait $run

- **The right answer** is exit code 2, no count and no sketch, since most of the log was gone before it was read. Rule 7 of NOTES.md says that a count never looks complete when some of the input couldn't be read. That's also what happens if the logger appends, or hasn't yet written again ("it's busy").
- **The program** printed `count: 4241246` and `standard error: 27466.3` for these 20,000,000 keys. It gave no warning, exited with 0 and saved the sketch.
- **It can save a false key too.** With 20,000,000 lines of `customer000000001`, and `-p 20`, the same steps gave `count: 2`, though no other key was ever written.
- **Its memory** reached about 290 MB, where it's usually under 3 MB for this log.
- **The signals aren't needed.** With the program and the rotation on one core, and 2,000,000 keys, 10 runs of 10 exited with 0 and counts from 231,771 to 435,390. With idle cores to spare, all 17 runs failed as they should.

### For the owner to decide
README.md or NOTES.md already gives each of these, apart from the last two. All were seen, and in each the program exits with 0 and doesn't warn.
- **Joined CSV files with a renamed column.** `id,page⏎ann,/a⏎page,user⏎/b,ann⏎/c,ann⏎` with `-f id` counts 4 for one customer, because pages are taken for keys.
- **Two stray quotes hide the rows between them.** `id,size⏎ann,"5⏎bob,6⏎cy,7"⏎` counts 1 of 3.
- **A log with no last line ending.** `ann⏎bob`, joined before `ann⏎bob⏎`, counts 3. So does a live log that ends in half a key, `ann⏎bob⏎an`.
- **Only an input's start is judged.** The numbers 1 to 2,000, joined before themselves in UTF-16, count 4,000. A gzip file in that place adds false keys too, and a binary file with no NUL is counted.
- **Lines that end with CR alone** are refused only if the log is all one line. With a blank line before them, three such records count 1.
- **Halves of surrogate pairs in JSON are all one character.** So `"\udce8"` and `"\udce9"`, as Python writes bytes that aren't UTF-8, are one key.
- **A pipe that's cut short looks complete.** `zcat` of a cut file, piped in, counted 233,132 of 1,000,000 keys, and only `zcat` complained. The program can't tell, but README.md could advise `set -o pipefail`.
- **`--ignore-case` can merge other letters in an encoding such as Shift JIS,** where ア is the bytes `83 41` and ヂ is `83 61`. That's what the ticket's rule on bytes asks for.

### What else was tried
- 3,600 random runs against an exact model, which all matched. They mixed the four formats, `--ignore-case`, groups, prefixes, marks, holes and odd text, and resumed each sketch in other formats.
- 1,500 runs on four overlapping logs, at each of precisions 4, 10 and 14. The mean was right, and the standard error matched the spread.
- Sketches that were cut short, linked, piped or named as logs, and 90 resumes, six at a time, under two names. Every run that succeeded had its key saved.
- Signals, closed and full streams, folders, names that aren't UTF-8, a failure beside a blocked pipe, and logs that grew or were renamed during the run.
- The largest inputs: 65,536 groups and one more, a key of 1.1 GB, a hole of 5 GB, 30,000 files, 200,000 CSV columns, JSON nested 3,000,000 deep, and millions of stray quotes. None was slow.

### What's called proved
On a copy, every claim was still proved after two slips: threads hashed keys of over three bytes without regard to `--ignore-case`, and the report printed the variance as the standard error. README.md called the first proved, and seemed to cover the second, so it's corrected.
