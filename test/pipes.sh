#!/bin/sh
# Checks that the built program, $PROGRAM, never divides one pipe among threads. Each would get
# parts of lines, and count them as keys.
set -eu
. "$(dirname "$0")/helpers.sh"

one_customer() { yes customer-0123456789 | head -n 200000; }

# Runs the program on these logs, with a pipe as its standard input.
run() { one_customer | capture timeout 20 "$PROGRAM" -f 1 -p 24 "$@"; }

expect_repeated_pipe() {
  run "$@"
  expect_refused "$*" "can only be read once"
}

one_customer > log
mkfifo named
ln -s named link
ln named hard

# Every pair of names for one pipe is refused, even with other logs between them.
for names in "- /dev/stdin /dev/fd/0" "named ./named link hard"; do
  for first in $names; do
    for second in $names; do
      expect_repeated_pipe "$first" "$second"
      expect_repeated_pipe --threads 1 log "$first" log "$second"
    done
  done
done

# The message has the pipe's second name, unless that's the dash.
run named link
expect_refused "named link" "^uniques: link: it's a pipe"
run /dev/stdin -
expect_refused "/dev/stdin -" "^uniques: /dev/stdin: it's a pipe"

# Pipes that differ are read, and so is anything else that's named twice.
for name in - /dev/stdin; do
  timeout 20 cp log named &
  run "$name" named log log /dev/null /dev/null
  expect_count "$name beside a named pipe" 1
  wait
done

capture "$PROGRAM" -f 1 - /dev/stdin log < log
expect_count "a file as standard input, by two names" 1

# A file that has been partly read is read on from there.
printf 'ann\nbob\n' > two
{ read -r _; capture "$PROGRAM" -f 1 -p 24 -; } < two
expect_count "a file that was partly read" 1
