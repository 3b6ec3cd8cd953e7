#!/bin/sh
# Checks that the built program, $PROGRAM, never divides one pipe among threads. Each would get
# parts of lines, and count them as keys.
set -eu

fail() {
  echo "$1"
  exit 1
}

one_customer() { yes customer-0123456789 | head -n 200000; }

# Runs the program on these logs, with a pipe as its standard input.
run() {
  code=0
  one_customer | timeout 20 "$PROGRAM" -f 1 -p 24 "$@" > out 2> err || code=$?
}

expect_refused() {
  run "$@"
  [ "$code" = 2 ] && [ ! -s out ] && grep -q "can only be read once" err \
    || fail "'$*' exited with $code, and printed: $(cat out err)"
}

expect_one_key() {
  run "$@"
  [ "$code" = 0 ] && grep -qx "count: 1" out \
    || fail "'$*' exited with $code, and printed: $(cat out err)"
}

one_customer > log
mkfifo named
ln -s named link
ln named hard

# Every pair of names for one pipe is refused, even with other logs between them.
for names in "- /dev/stdin /dev/fd/0" "named ./named link hard"; do
  for first in $names; do
    for second in $names; do
      expect_refused "$first" "$second"
      expect_refused --threads 1 log "$first" log "$second"
    done
  done
done

# Pipes that differ are read, and so is anything else that's named twice.
for name in - /dev/stdin; do
  timeout 20 cp log named &
  expect_one_key "$name" named log log /dev/null /dev/null
  wait
done

"$PROGRAM" -f 1 - /dev/stdin log < log | grep -qx "count: 1" || fail "a file was taken for a pipe"

# A file that has been partly read is read on from there.
printf 'ann\nbob\n' > two
{ read -r _; "$PROGRAM" -f 1 -p 24 -; } < two | grep -qx "count: 1" || fail "a file was read again"
