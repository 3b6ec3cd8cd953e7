#!/bin/sh
# Runs the built program, $PROGRAM, on real threads, pipes and files. It starts in an empty folder.
set -eu
. "$(dirname "$0")/helpers.sh"

# Checks the report in the file out against the true count, and its relative standard error against
# a ceiling. The secret is random, but six standard errors are exceeded twice in a billion runs.
expect_near() {
  awk -v truth="$1" -v ceiling="$2" '
    /^count: / { count = $2 }
    /^standard error: / { error = $3 }
    END { exit !(error > 0 && error < ceiling * truth && (count - truth) ^ 2 < (6 * error) ^ 2) }
  ' out || fail "expected a count near $1, but got: $(cat out)"
}

# Eight logs of a million lines, each of which shares half of its keys with the next.
for day in 0 1 2 3 4 5 6 7; do
  seq $((day * 500000)) $((day * 500000 + 999999)) | sed 's/^/GET user/' > "$day.log"
done

"$PROGRAM" -f 2 ./*.log > out
expect_near 4500000 0.007

# The largest sketch, begun from a pipe and a file.
cat 0.log 1.log | "$PROGRAM" -f 2 -p 24 --save sketch - 2.log > out
expect_near 2000000 0.0002
expect_private sketch
"$PROGRAM" -f 2 --resume sketch ./*.log > out
expect_near 4500000 0.0002
expect_private sketch

# Keys that have been seen change nothing, down to the last bit.
cp sketch before
"$PROGRAM" -f 2 --resume sketch 7.log 3.log 0.log 5.log > again
cmp out again
cmp before sketch

# A month has 396,989 customers, and 580,368 spellings of them. A third spelling changes nothing.
seq 396989 | sed 's/.*/GET user&@example.com/' > lower
seq 183379 | sed 's/.*/GET User&@Example.com/' > mixed
tr a-z A-Z < lower > upper
"$PROGRAM" -f 2 lower mixed > out
expect_near 580368 0.007
"$PROGRAM" -f 2 --ignore-case --save caseless lower mixed > out
expect_near 396989 0.007
expect_private caseless
cp caseless before
"$PROGRAM" -f 2 --ignore-case --resume caseless upper mixed > again
cmp out again
cmp before caseless

# A large log is named as a sketch by mistake.
cat 0.log 1.log 2.log > large
for logs in "" 0.log; do
  capture "$PROGRAM" -f 2 --resume large $logs
  expect_refused "a log that was named as a sketch" "isn't a sketch"
done

# Records have no size limit. These three keys are 8 MB each, and differ only in their last byte.
long_keys() {
  for last in a b a B; do
    printf %s "$1"
    head -c 8000000 /dev/zero | tr '\0' k
    printf '%s\n' "$last$2"
  done
}

long_keys '' '' > long.words
long_keys '' '' > long.tsv
{ echo 1; long_keys '"' '"'; } > long.csv
long_keys '{"1":"' '"}' > long.jsonl
for format in words tsv csv jsonl; do
  capture "$PROGRAM" -f 1 -p 24 --format $format long.$format
  expect_count "three long keys in $format" 3
  capture "$PROGRAM" -f 1 -p 24 --format $format --ignore-case long.$format
  expect_count "three long keys in $format, ignoring case" 2
done
