#!/bin/sh
# Has the built program, $PROGRAM, judge scripts whose tables are far larger than their queries need.
set -eu

# Prints a table named $1, with $2 rows.
table() {
  awk -v name="$1" -v rows="$2" 'BEGIN {
    printf "table %s (id, n) values (1, 0)", name
    for (i = 2; i <= rows; i++) printf ", (%d, 0)", i
    print ""
  }'
}

# The largest of these takes a few seconds, and many minutes if each order goes through every row.
judge() {
  timeout 60 "$PROGRAM" - --anomalies > out || { echo "judging failed, or took over a minute"; exit 1; }
}

expect_all_serializable() {
  diff - out <<END
Serializable: $1. Anomalies: 0. Not judged: 0.
Enumerated 1,000 schedules, and stopped at the limit with more to run: $1 outcomes so far.
END
}

# A table that no statement uses is declared first.
for rows in 1000 10000; do
  {
    table other "$rows"
    table t 1
    for s in 1 2 3 4 5 6 7; do
      echo "session s$s snapshot per statement { a$s: update t set n = n * 10 + $s; commit }"
    done
  } | judge
  expect_all_serializable 1,000
done
