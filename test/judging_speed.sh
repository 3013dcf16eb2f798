#!/bin/sh
# Has the built program, $PROGRAM, judge scripts whose tables are far larger than their queries need.
set -eu
. "$(dirname "$0")/pieces.sh"

# The largest of these takes a few seconds, and many minutes if each order goes through every row.
judge() {
  timeout 60 "$PROGRAM" - --anomalies > out || { echo "judging failed, or took over a minute"; exit 1; }
}

expect_all_serializable() {
  diff - out <<END
Serializable: $1. Anomalies: 0. Not judged: 0.
Enumerated 1,000 schedules, and stopped at the limit with more to run: $1 outcomes so far.
END
}

# A table that no statement uses is declared first.
for rows in 1000 10000; do
  {
    table 'other (id, n)' 1 "$rows"
    table 't (id, n)' 1 1
    seven_sessions
  } | judge
  expect_all_serializable 1,000
done

# Two sessions each run nine transactions on one key.
for rows in 1000 3000; do
  {
    table 't (id, n)' 1 "$rows"
    echo 'session a snapshot per statement {'
    for i in 1 2 3 4 5 6 7 8 9; do echo "a$i: update t set n = n + 1 where id = 1; commit"; done
    echo '} session b snapshot per statement {'
    for i in 1 2 3 4 5 6 7 8 9; do echo "b$i: update t set n = n * 2 where id = 1; commit"; done
    echo '}'
  } | judge
  expect_all_serializable 504
done

# In one listed schedule, six sessions set row 1, and two more lose an update to row 2.
{
  table 't (id, n)' 1 100000
  for s in 1 2 3 4 5 6; do
    echo "session w$s snapshot per statement { a$s: update t set n = $s where id = 1; commit }"
  done
  for s in 7 8; do
    echo "session w$s snapshot per statement { a$s: select n into @n from t where id = 2"
    echo "b$s: update t set n = @n + 1 where id = 2; commit }"
  done
  echo 'schedule a1 a2 a3 a4 a5 a6 a7 a8 b7 b8'
} | judge
grep -xF '  which gives: a8 select n into @n from t where id = 2 -> read (1)' out
