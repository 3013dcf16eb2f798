#!/bin/sh
# Runs scripts that are large in each direction through the built program, $PROGRAM.
set -eu
. "$(dirname "$0")/pieces.sh"

expect_text() {
  grep -qF -- "$1" out || { echo "expected '$1', but the report ends: $(tail -n 3 out | cut -c 1-200)"; exit 1; }
}

# Many schedules: three sessions of four steps that never wait have 12! / (4! 4! 4!) orders.
awk 'BEGIN {
  print "table t (id, n) values (1, 0), (2, 0), (3, 0)"
  for (s = 1; s <= 3; s++) {
    printf "session s%d snapshot per statement {\n", s
    printf "s%d_1: select sum(n) from t  s%d_2: update t set n = 1 where id = %d\n", s, s, s
    printf "s%d_3: select sum(n) from t  s%d_4: commit }\n", s, s
  }
}' > schedules
"$PROGRAM" schedules --limit 1000000 > out
expect_text 'Enumerated 34,650 schedules, which is all of them'
[ "$(grep '^  Schedule' out | cut -d: -f2 | sort -u | wc -l)" -eq 34650 ]

# Many rows.
{
  table 't (id, n)' 0 99999
  echo 'session a snapshot per statement { a1: update t set n = n + 1  a2: commit }'
  echo 'session b snapshot per statement { b1: update t set n = n + 1  b2: select sum(n) from t }'
} > rows
"$PROGRAM" rows > out
expect_text 'b2 read (200000)'

# Many steps.
awk 'BEGIN {
  print "table t (id, n) values (1, 0) session a snapshot per transaction {"
  for (i = 0; i < 50000; i++) printf "a%d: savepoint s; update t set n = n + 1; commit\n", i
  print "}"
}' > steps
"$PROGRAM" steps > out
expect_text 'final t: (1, 50000)'

# Many savepoints in one transaction, which are then released one at a time.
awk 'BEGIN {
  print "table t (id, n) session a snapshot per transaction { a1:"
  for (i = 0; i < 50000; i++) printf "insert into t values (%d, 0); savepoint s\n", i
  for (i = 2; i < 50000; i++) print "release s"
  print "rollback to s; commit }"
}' > savepoints
"$PROGRAM" savepoints > out
[ "$(grep -c 'final t: (0, 0), (1, 0)$' out)" -eq 2 ]

# Many sessions, in one circle.
table 't (id, n)' 0 499 > circle
awk 'BEGIN {
  n = 500
  for (i = 0; i < n; i++) {
    printf "\nsession s%d snapshot per statement { a%d: update t set n = 1 where id = %d", i, i, i
    printf " b%d: update t set n = 1 where id = %d; commit }", i, (i + 1) % n
  }
  printf "\nschedule"
  for (i = 0; i < n; i++) printf " a%d", i
  for (i = 0; i < n; i++) printf " b%d", i
}' >> circle
"$PROGRAM" circle > out
[ "$(grep -c -- '-> error: deadlock' out)" -eq 1 ]
[ "$(grep -c -- '-> committed' out)" -eq 499 ]

# Many sessions in one line, each of which frees the row and at once needs it again.
awk 'BEGIN {
  n = 1000
  print "table t (id, n) values (1, 0)"
  print "session holder snapshot per statement { hold: update t set n = 0  free: commit }"
  for (i = 0; i < n; i++) {
    printf "session s%d snapshot per statement { a%d:\n", i, i
    for (round = 0; round < 50; round++) print "update t set n = n + 1; commit"
    print "}"
  }
  printf "schedule hold"
  for (i = 0; i < n; i++) printf " a%d", i
  print " free"
}' > line
"$PROGRAM" line > out
expect_text 'final t: (1, 50000)'
[ "$(grep -c -- '-> gives way' out)" -eq 49000 ]

# The same scripts, judged.
"$PROGRAM" schedules --limit 1000000 --serial > out
expect_text 'Not judged: 0.'
"$PROGRAM" rows --serial > out
expect_text 'Serializable: 2. Anomalies: 0. Not judged: 0.'
for script in steps savepoints; do
  "$PROGRAM" "$script" --serial > out
  expect_text 'Serializable: 1. Anomalies: 0. Not judged: 0.'
done
for script in circle line; do
  "$PROGRAM" "$script" --serial > out
  expect_text 'Serializable: 0. Anomalies: 0. Not judged: 1.'
done

# Many orders: b loses the last update of a, whose $1 transactions also insert a row each.
judge_lost_update() {
  awk -v n="$1" 'BEGIN {
    print "table t (id, n) values (1, 0) table log (id) session a snapshot per statement { a1:"
    for (i = 1; i < n; i++) printf "insert into log values (%d); commit\n", i
    print "insert into log values (0); update t set n = n + 5; commit }"
    print "session b snapshot per statement { b1: select n into @n from t  b2: update t set n = @n + 1; commit }"
    print "schedule b1 a1 b2"
  }' | "$PROGRAM" - --serial --transcripts off > out
}
judge_lost_update 99999
expect_text 'which gives: final t: (1, 6)'
judge_lost_update 100000
expect_text 'not judged: more than 100,000 orders'

# Many outcomes: each order of seven sessions leaves another value.
{ table 't (id, n)' 1 1; seven_sessions; } > outcomes
"$PROGRAM" outcomes --anomalies > out
expect_text 'Serializable: 1,000. Anomalies: 0. Not judged: 0.'
sed 's/+ 7; commit/&; select * from t/' outcomes | "$PROGRAM" - --anomalies > out
expect_text 'Left open, and not counted, in 1,000 outcomes not shown: s7.'

# A long queue: each of 1,000 workers takes a job, and skips those of the workers before it.
table 'jobs (id, done)' 0 999 > queue
awk 'BEGIN {
  n = 1000
  for (i = 0; i < n; i++) {
    printf "\nsession s%d snapshot per statement {", i
    printf " a%d: select id into @job from jobs where done = 0 for update skip locked limit 1", i
    printf " b%d: update jobs set done = %d where id = @job; commit }", i, i + 1
  }
  printf "\nschedule"
  for (i = 0; i < n; i++) printf " a%d", i
  for (i = 0; i < n; i++) printf " b%d", i
}' >> queue
"$PROGRAM" queue > out
expect_text 'read (999); skips locked jobs[0], jobs[1], '
expect_text '(998, 999), (999, 1000)'
[ "$(grep -c -- '-> committed' out)" -eq 1000 ]

# Many rows, half of which are skipped.
{
  table 't (id, n)' 0 99999
  echo 'session a snapshot per statement { a1: select count(*) from t for update skip locked limit 50000 }'
  echo 'session b snapshot per transaction { b1: select count(*), sum(id) from t for update skip locked; commit }'
  echo 'schedule a1 b1'
} | "$PROGRAM" - --serial > out
expect_text 'b1 read (50000, 3749975000)'
expect_text 't[49998], t[49999]'
expect_text 'skip locked -> read (100000, 4999950000)'
