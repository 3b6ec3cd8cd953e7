#!/bin/sh
# Rotates real logs under the built program, $PROGRAM.
set -eu
. "$(dirname "$0")/helpers.sh"

run=''
trap '[ -z "$run" ] || kill -KILL $run' EXIT

finish() {
  keep_exit_code wait $run
  run=''
}

# Stops the run once it has read 1 MB, and fails if it has got past 40 MB by then.
pause() {
  while bytes=$(sed -n 's/^rchar: //p' /proc/$run/io) && [ "$bytes" -lt 1000000 ]; do
    grep -q '^State:.Z' /proc/$run/status && return 1
  done

  kill -STOP $run || return 1
  until grep -q '^State:.[TZ]' /proc/$run/status; do [ -e /proc/$run ] || return 1; done
  [ "$(sed -n 's/^rchar: //p' /proc/$run/io)" -lt 40000000 ]
}

# Writes 5,000,000 keys to live.log, as a logger that doesn't append and keeps it open as 3. Then
# leaves a run paused partway through the log, which it knows by the name $1.
start_paused() {
  exec 3> live.log
  seq 10000000 14999999 | sed 's/^/customer/' >&3
  for _ in $(seq 20); do
    rm -f s
    "$PROGRAM" -f 1 --save s "$1" < live.log > out 2> err &
    run=$!
    if pause; then return; fi
    kill -CONT $run || true
    finish
  done

  fail_run "the run couldn't be paused in time"
}

# The run that $2 describes found that the log $1 had changed, and saved nothing.
expect_changed() {
  expect_refused "$2" "^uniques: $1: .*changed"
  [ ! -e s ] || fail "$2, a sketch was saved"
}

# The logger writes on at its old offset, so the log is no shorter for having been emptied.
for name in live.log -; do
  start_paused $name
  : > live.log
  echo customer1 >&3
  kill -CONT $run
  finish
  expect_changed $name "when $name was emptied as it was read"
done

start_paused live.log
: > live.log
kill -CONT $run
finish
expect_changed live.log "when the log stayed empty"

start_paused live.log
echo customer1 >&3
mv live.log live.log.1
echo customer2 > live.log
kill -CONT $run
finish
expect_count_above "when the log grew and was renamed" 4500000 0

# Leaves a run reading a pipe, while app.log.1 and app.log wait their turns.
start_waiting() {
  rm -f s pipe
  mkfifo pipe
  echo ann > app.log.1
  echo bob > app.log
  "$PROGRAM" -j 1 -f 1 -p 24 --save s pipe app.log.1 app.log > out 2> err &
  run=$!
  exec 4> pipe
}

finish_waiting() {
  exec 4>&-
  finish
}

start_waiting
mv app.log.1 app.log.2
mv app.log app.log.1
: > app.log
finish_waiting
expect_changed app.log.1 "when the logs were moved up as they waited"

start_waiting
: > app.log
finish_waiting
expect_changed app.log "when a log was emptied as it waited"

start_waiting
echo cy >> app.log
finish_waiting
expect_count "when a log grew as it waited" 3

# A run may have far more logs than it may have open files, so none is kept open while it waits.
mkdir many
for number in $(seq 30000); do echo "user$number" > many/$number; done
(ulimit -n 64 && capture env STET_CORES=4 "$PROGRAM" -f 1 -p 24 many/*)
expect_count "30,000 logs" "(299|300).."
