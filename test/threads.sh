#!/bin/sh
# Checks how many files the built program, $PROGRAM, reads at once. The files are named pipes, and a
# write to one only goes through once the program has opened it.
set -eu
. "$(dirname "$0")/helpers.sh"

# The program takes this for the number of cores, so the machine's own doesn't matter.
export STET_CORES=3

# Writes a pipe's name to it as a key, and gives up after some seconds if nobody is reading it.
write_key() { timeout "$2" sh -c 'echo "$0" > "$0"' "$1"; }

# Runs the program with these options on four pipes, and checks that it reads just $1 at once.
expect_at_once() {
  threads=$1
  shift
  rm -f 1 2 3 4
  mkfifo 1 2 3 4
  timeout 100 "$PROGRAM" -f 1 -p 24 "$@" 1 2 3 4 > out 2> err &
  program=$!
  trap 'kill $program 2> /dev/null' EXIT

  # While no pipe has ended, each thread is held up by one, and the next pipe has no reader.
  if write_key $((threads + 1)) 2; then fail "with '$*', it read more than $threads at once"; fi

  # The last thread's pipe has a reader, though the ones before it are still waiting.
  for pipe in $(seq "$threads" 4) $(seq 1 $((threads - 1))); do
    write_key "$pipe" 30 || fail "with '$*', it read fewer than $threads at once"
  done

  keep_exit_code wait $program
  trap - EXIT
  expect_count "with '$*'" 4
}

expect_at_once 3
expect_at_once 1 --threads 1
expect_at_once 2 --threads 2
expect_at_once 3 --threads 9
