#!/bin/sh
# Checks that the memory of the built program, $PROGRAM, doesn't grow with the length of a log. It
# compares the peak resident memory of two runs, so what the machine adds to both doesn't matter.
set -eu
. "$(dirname "$0")/helpers.sh"

short=50000
long=3000000
options=''
allowed_kb=2048  # That's less than a byte for each key of the long log.

# Prints a header, and then a template once for each key, with the key in place of each &.
repeat() {
  printf "$1"
  seq "$keys" | sed "s|.*|$2|"
}

# Gives the program the log that $3 prints, as a file and as a pipe, and sets peak_kb. It has to exit
# with $2 and count the keys, since a run that gave up early would take little memory too.
measure() {
  "$3" > log
  cat log | capture env time -q -f %M -o peak "$PROGRAM" -f 1 $options --format "$1" log -
  expect_count_above "$3 ($1) with $keys keys" $((keys * 9 / 10)) "$2"
  peak_kb=$(cat peak)
}

expect_no_growth() {
  keys=$short
  measure "$@"
  short_kb=$peak_kb
  keys=$long
  measure "$@"
  [ $((peak_kb - short_kb)) -le $allowed_kb ] \
    || fail "$3 ($1) took $short_kb KB when it was short, but $peak_kb KB when it was long"
}

# Beside each key, these have a line of each kind that the format skips.
words() { repeat '' '& x\n'; }
tsv() { repeat '' '&\tx\n\t&\n'; }
jsonl() { repeat '' '{"1":&}\n{"n":&}\n&\n'; }
csv() { repeat '1,n\n' '&,x\n,&\n&\n'; }
csv_with_line_breaks() { repeat '1,n\n' '&,"x\n&"'; }
joined_csv() { repeat '1,n\n' '&,x\nn,1\n1,n'; }
after_stray_quote() { repeat '1,n\nann,"red shoes\n' '&,x'; }
many_stray_quotes() { repeat '1,n\n' '&,"x\n&,x'; }

expect_no_growth words 0 words
expect_no_growth tsv 0 tsv
expect_no_growth jsonl 1 jsonl
expect_no_growth csv 1 csv
expect_no_growth csv 0 csv_with_line_breaks
expect_no_growth csv 0 joined_csv
expect_no_growth csv 1 after_stray_quote
expect_no_growth csv 1 many_stray_quotes

# With groups, it's the same. The key is the group's value too, so a prefix makes nine groups.
options='--by 1 --prefix 1'
for format in words tsv; do expect_no_growth $format 0 $format; done
for format in jsonl csv; do expect_no_growth $format 1 $format; done

# Nor is a long name held once for each of its records, of which the long log has 180.
long_names() {
  repeat '' '&'
  name=$(head -c 100000 /dev/zero | tr '\0' n)
  for key in $(seq $((keys / short))); do for _ in 1 2 3; do echo "$key $name"; done; done
}

options='--by 2'
expect_no_growth words 0 long_names

# Nor is a key kept once it's been lowered.
capitals() { repeat '' 'User&'; }

options='--ignore-case'
expect_no_growth words 0 capitals
options=''

# Here it's the hole that grows, to 60 MB. The log that $after_hole prints stays short.
hole() {
  head -c $((keys * 20)) /dev/zero
  keys=$short
  $after_hole
}

for after_hole in words tsv; do expect_no_growth $after_hole 0 hole; done
for after_hole in jsonl csv; do expect_no_growth $after_hole 1 hole; done

# So does one that joining has put in the middle, here inside a quoted cell if it's CSV.
later_hole() {
  hole_size=$((keys * 20))
  keys=$short
  $around_hole
  printf 'ann,"x\n'
  head -c $hole_size /dev/zero
  printf 'y"\n'
}

for around_hole in words tsv; do expect_no_growth $around_hole 0 later_hole; done
for around_hole in jsonl csv; do expect_no_growth $around_hole 1 later_hole; done

# A log that's named as a sketch by mistake isn't read in whole.
for logs in "" /dev/null; do
  seq $long > log
  capture env time -q -f %M -o peak "$PROGRAM" -f 1 --resume log $logs
  expect_refused "a log that was named as a sketch" "isn't a sketch"
  [ "$(cat peak)" -le $((short_kb + allowed_kb)) ] \
    || fail "a log that was named as a sketch took $(cat peak) KB"
done
