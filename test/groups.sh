#!/bin/sh
# Runs the built program, $PROGRAM, with groups, on real threads and up to the limit on groups.
set -eu
. "$(dirname "$0")/helpers.sh"

# Four logs each have all 30 days. Day d has the 1,000 d customers from 1 up, four times over.
for log in 1 2 3 4; do
  awk -v hour=$log 'BEGIN {
    for (key = 1; key <= 30000; key++)
      for (day = 30; day * 1000 >= key; day--) printf "user%d 2026-06-%02dT0%d\n", key, day, hour
  }' > $log.log
done

# The secret is random, but each count is out by six standard errors only twice in a billion runs.
"$PROGRAM" -f 1 --by 2 --prefix 10 --save days ./*.log > out
awk -F '\t' '
  NR > 2 {
    day = NR - 2
    if ($1 != sprintf("2026-06-%02d", day) || $3 > 7 * day) exit 1
    if (($2 - 1000 * day) ^ 2 > (6 * $3 + 1) ^ 2) exit 1
  }
  END { if (NR != 32) exit 1 }
' out || fail "the daily counts were: $(cat out)"
expect_private days
[ "$(wc -c < days)" -le $((31 * (16384 + 100))) ] || fail "30 groups took $(wc -c < days) bytes"

# Records that have been seen change nothing, down to the last bit.
cp days before
"$PROGRAM" -f 1 --by 2 --resume days 3.log 1.log 4.log > again
cmp out again
cmp before days
cat days | "$PROGRAM" --resume /dev/stdin | cmp out

# Fills a sketch of precision $1 to its limit of $2 groups, over two runs, and then tries one more.
expect_limit() {
  rm -f full
  seq 2 "$2" | sed 's/^/ann /' > most
  "$PROGRAM" -f 1 --by 2 -p "$1" --save full most most > out
  echo ann | "$PROGRAM" -f 1 --by 2 --resume full - most > report
  [ "$(cut -f 2,3 report | grep -c '^1.0\.0$')" = "$2" ] || fail "$2 groups gave: $(head report)"

  saved=$(cksum < full)
  echo ann 1 | capture "$PROGRAM" -f 1 --by 2 --resume full -
  expect_refused "one more than $2 groups" "more than $2 groups"
  [ "$(cksum < full)" = "$saved" ] || fail "one more than $2 groups changed the sketch"
  "$PROGRAM" --resume full | cmp report
}

expect_limit 12 65536
expect_limit 24 16

# Names have no size limit. These two are 20 MB each, and differ only in their last byte.
for last in a b a; do
  printf 'ann '
  head -c 20000000 /dev/zero | tr '\0' n
  echo $last
done > long
"$PROGRAM" -f 1 --by 2 --save named long > out
[ "$(wc -l < out)" = 4 ] || fail "two long names gave $(wc -l < out) lines"
"$PROGRAM" -f 1 --by 2 --resume named long | cmp out
