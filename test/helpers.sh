# What the scripts in this folder share. The latest run's standard output, standard error and exit
# code are kept in the files out, err and exit_code, so that a run may be the end of a pipeline.

fail() {
  echo "$1"
  exit 1
}

# Runs a command that may fail, and keeps its exit code.
keep_exit_code() {
  status=0
  "$@" || status=$?
  echo $status > exit_code
}

# Runs a command that may fail, and keeps what it printed too.
capture() { keep_exit_code "$@" > out 2> err; }

printed_count() { sed -n 's/^count: //p' out; }

exited_with() { [ "$(cat exit_code)" = "$1" ]; }

expect_private() {
  [ "$(ls -l "$1" | cut -c 1-10)" = "-rw-------" ] || fail "others can read the secret in $1"
}

# Each of the rest is about the latest run, which $1 describes.

fail_run() { fail "$1: it exited with $(cat exit_code), and printed: $(cat out err)"; }

# The run succeeded, with a count that matches the pattern $2.
expect_count() { exited_with 0 && printed_count | grep -Eqx "$2" || fail_run "$1"; }

# The run printed a count above $2, and exited with $3.
expect_count_above() { exited_with "$3" && [ "$(printed_count)" -gt "$2" ] || fail_run "$1"; }

# The run failed, with no count, and with a message that matches the pattern $2.
expect_refused() { exited_with 2 && [ ! -s out ] && grep -q "$2" err || fail_run "$1"; }
