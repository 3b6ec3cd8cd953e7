# Reviews

## 2027-01-07, at d9bd3ae
One bug was found. Nothing was wrong with `--ignore-case`.

### Bug: a log that's rotated while it's being read can give a short count, with no warning
The rotation is the kind that leaves a hole: the log is emptied in place, and its logger, which doesn't append, writes on at its old offset. In an empty folder, with the built program as `uniques`:

    exec 3> live.log
    seq -f 'customer%09.0f' 20000000 >&3
    uniques -f 1 --save s live.log & run=$!
    sleep 0.2; kill -STOP $run; sleep 0.05        # stands for a busy machine
    : > live.log; echo customer000000001 >&3      # the rotation, and the logger's next line
    kill -CONT $run; wait $run

- **The right answer** is exit code 2, no count and no sketch, since most of the log was gone before it was read. Rule 7 of NOTES.md says that a count never looks complete when some of the input couldn't be read. That's also what happens if the logger appends, or hasn't yet written again ("it's busy").
- **The program** printed `count: 4241246` and `standard error: 27466.3` for these 20,000,000 keys. It gave no warning, exited with 0 and saved the sketch.
- **It can save a false key too.** With 20,000,000 lines of `customer000000001`, and `-p 20`, the same steps gave `count: 2`, though no other key was ever written.
- **Its memory** reached about 290 MB, where it's usually under 3 MB for this log.
- **The signals aren't needed.** With the program and the rotation on one core, and 2,000,000 keys, 10 runs of 10 exited with 0 and counts from 231,771 to 435,390. With idle cores to spare, all 17 runs failed as they should.

### For the owner to decide
README.md or NOTES.md already gives each of these, apart from the last two. All were seen, and in each the program exits with 0 and doesn't warn.
- **Joined CSV files with a renamed column.** `id,page⏎ann,/a⏎page,user⏎/b,ann⏎/c,ann⏎` with `-f id` counts 4 for one customer, because pages are taken for keys.
- **Two stray quotes hide the rows between them.** `id,size⏎ann,"5⏎bob,6⏎cy,7"⏎` counts 1 of 3.
- **A log with no last line ending.** `ann⏎bob`, joined before `ann⏎bob⏎`, counts 3. So does a live log that ends in half a key, `ann⏎bob⏎an`.
- **Only an input's start is judged.** The numbers 1 to 2,000, joined before themselves in UTF-16, count 4,000. A gzip file in that place adds false keys too, and a binary file with no NUL is counted.
- **Lines that end with CR alone** are refused only if the log is all one line. With a blank line before them, three such records count 1.
- **Halves of surrogate pairs in JSON are all one character.** So `"\udce8"` and `"\udce9"`, as Python writes bytes that aren't UTF-8, are one key.
- **A pipe that's cut short looks complete.** `zcat` of a cut file, piped in, counted 233,132 of 1,000,000 keys, and only `zcat` complained. The program can't tell, but README.md could advise `set -o pipefail`.
- **`--ignore-case` can merge other letters in an encoding such as Shift JIS,** where ア is the bytes `83 41` and ヂ is `83 61`. That's what the ticket's rule on bytes asks for.

### What else was tried
- 3,600 random runs against an exact model, which all matched. They mixed the four formats, `--ignore-case`, groups, prefixes, marks, holes and odd text, and resumed each sketch in other formats.
- 1,500 runs on four overlapping logs, at each of precisions 4, 10 and 14. The mean was right, and the standard error matched the spread.
- Sketches that were cut short, linked, piped or named as logs, and 90 resumes, six at a time, under two names. Every run that succeeded had its key saved.
- Signals, closed and full streams, folders, names that aren't UTF-8, a failure beside a blocked pipe, and logs that grew or were renamed during the run.
- The largest inputs: 65,536 groups and one more, a key of 1.1 GB, a hole of 5 GB, 30,000 files, 200,000 CSV columns, JSON nested 3,000,000 deep, and millions of stray quotes. None was slow.

### What's called proved
On a copy, every claim was still proved after two slips: threads hashed keys of over three bytes without regard to `--ignore-case`, and the report printed the variance as the standard error. README.md called the first proved, and seemed to cover the second, so it's corrected.

## 2027-01-07, a second look, at 1c6c228
One more bug was found. The one above hasn't been fixed.

### Bug: one stray quote in CSV can still lose every row after it
It takes a later, valid cell that begins with a line break, as typed comments and scraped text can. These are 50,000 good rows, and one in 100 has a note that begins and ends with a line break:

    rows() { seq 50000 | awk '{ print "user" $1 "," ($1 % 100 ? "ok" : "\"\nthanks\n\"") }'; }
    { echo id,note; echo 'ann,"red shoes'; rows; } | uniques --format csv -f id -p 24 --save s -

- **The right answer** is a count near 50,000, with one malformed line, at line 2. README.md says that "a stray quote costs only its own line". Its limits allow hidden rows only between two stray quotes, and here there's one. Without line 2, the program counts 50,004.
- **The program** printed `count: 1`, and saved the sketch. It exited with 1, and said `skipped 50,900 malformed lines, starting at line 103`, which is 101 lines past the bad one.
- **The warning can hide the loss.** `id,note⏎ann,"red shoes⏎bob,ok⏎cy,"⏎thanks"⏎` counts only `ann`, and not `bob` or `cy`. With 5,000 rows in place of bob's, the count is still 1, and the warning is just `skipped 1 malformed line, starting at line 5004`.
- **It can add a false key.** `id,note⏎ann,"red shoes⏎bob,ok⏎cy,"⏎thanks, bye⏎"⏎` counts `ann` and `thanks`, as `--by id` shows. Cy's cell isn't broken.
- **NOTES.md's rule for invalid quoting gives these answers,** so it and README.md disagree. The rule comes from the ticket at 455a78b, whose aim was to stop this very fault: "One stray quote loses the rows after it".

### For the owner to decide
All were seen, and in each the program exits with 0 and doesn't warn. README.md and NOTES.md don't spell any of them out.
- **A log that's renamed while it waits its turn is missed.** With 20,000,000 keys in each, `-j 1 app.log.1 app.log` counted 19,992,916 of 40,000,000, when both were moved up by one during the run and a new `app.log` was made. Any log can be waiting if there are more logs than threads.
- **The rotation that leaves a hole can also split a key,** if the logger buffers its output. One customer, logged through C's `fputs`, counted 3 over the two logs: `cust`, `omer000000001` and the whole key. Joined, they counted 2. Such a hole is then in the middle of a line, and one of 1 GB took 980 MB of memory.
- **A JSON path can't lead to an inner name that has a dot.** With `{"id":1,"attributes":{"http.route":"/a"}}`, `--by attributes.http.route` puts the record in the group with the empty name. As a `--field`, such a path does give a warning.
- **Of a repeated option, only the last is used.** `--resume a --resume b` prints b's count, which could be taken for that of both. `--by a --by b` groups by b alone.
- **Resuming as root takes the sketch from its owner.** It ends up as root's, with mode 600, so that owner's next run couldn't read it.

### What else was tried
- Each group's count and error over 1,000 runs at each of precisions 4 and 8, with overlapping logs, `--ignore-case` and a resume. The means were right, and the errors matched the spread.
- 120 runs of the release build, with SIGKILL at random moments of a resume or a save of 84 MB. Each left the old sketch or the new one, and the next run cleared the hidden file. Also a limit on file size, a limit of 64 open files, and sketches with 255-byte names.
- A sketch of 2.2 GB, which was saved and resumed with the same report.
- Standard input as a socket, a terminal, a pipe that doesn't block, and a file that's partly read or is cut short during the run. Pipes in and out that stall for 130 s, and 180 signals to a whole pipeline, none of which left a sketch.
- CRs, form feeds and Unicode spaces in the formats, empty CSV names, JSON names that are escaped or repeated, and options that are empty or as large as an integer can be.
- A JSON object of 3,000,000 members, a 1 GB line through a pipe, 5,000,000 CSV headers, 20,000,000 holes, and millions of short records after a huge one. None took over 2 s.
