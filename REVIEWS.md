# Reviews

## 2027-01-08, after `skip locked`
I found no wrong answer and no panic, and one bug of speed. Times are for `stet build`'s program.

### Tried
- A new model of README.md's rules, in Python and not committed, on about 48,000 random scripts of two to five sessions and one table. Transcripts, outcomes, verdicts and enumeration all matched. About 1,100 had a `skip locked` that gave way, 3,300 a deadlock and 7,400 an anomaly. I wrote it after reading the code, and ran no real database.
- About 30 spellings of `limit`, `limit` on other statements, `skip` and `limit` as steps, the ends of 64 bits, deep nesting, control characters, CR LF and a byte order mark.
- A script cut short at every byte, given twice, or read through a link or a pipe; the report as a script; a full disk; bad options.
- Queues of up to 100,000 jobs, 1,000 waiters, and 20,000 transactions in a session.

### Bug: judging one outcome can take many minutes on a large table
This is one listed schedule. Six sessions set row 1, and two more lose an update to row 2.

```sh
awk -v rows=100000 'BEGIN {
  printf "table t (id, n) values (1, 0)"
  for (i = 2; i <= rows; i++) printf ", (%d, 0)", i
  for (s = 1; s <= 8; s++) {
    printf "\nsession w%d snapshot per statement { a%d: ", s, s
    if (s <= 6) printf "update t set n = %d where id = 1; commit }", s
    else printf "select n into @n from t where id = 2  b%d: update t set n = @n + 1 where id = 2; commit }", s
  }
  print "\nschedule a1 a2 a3 a4 a5 a6 a7 a8 b7 b8"
}' | tmp/main - --serial
```

- **Right:** `anomaly`, in seconds. README.md puts eight transactions within the limit, and only warns of thousands of outcomes. test/large.sh judges a table of this size, and these sessions change just two of its rows.
- **Seen:** it had printed nothing when I stopped it after 9 minutes. Without `--serial` it takes 0.2 s. With `rows=10000` the right verdict takes 37 s, and with `rows=2` under 0.1 s, so small tables aren't hurt.

### For the owner to decide
README.md or NOTES.md describes each of these. I ran them all, and each could hurt a user.

1. **`skip locked` doesn't take a free row "there and then" if someone is in line for it,** as TICKET.md asks. This is the open question in NOTES.md. Giving way can also make the select fail:
   ```
   table jobs (id, done) values (1, 0), (2, 0)
   session ann snapshot per transaction {
     a1: select * from jobs where id = 1 for update
     a2: commit; select id from jobs where done = 0 for update skip locked limit 1
   }
   session bob snapshot per statement { b1: update jobs set done = 1 where id = 1; commit }
   schedule a1 b1 a2
   ```
   Ann gives way, Bob commits, and Ann gets `error: write conflict on jobs[1]`. By the ticket she'd read `(1)`, and by skipping at once `(2)`. A select that has given way can also end with `read no rows; ... skips locked t[1]` after t[1]'s holder has committed, and left it free.
2. **Judging many outcomes can take far longer than README.md's half a minute.** Eight sessions that each run `update t set n = n * 10 + K; commit` on one row, for K from 1 to 8, hadn't finished `--serial --limit 50000` after 9 minutes. They take 0.8 s unjudged. Two sessions of nine transactions each, one adding 1 to a row and the other doubling it, take 134 s at the default limit if the table has 1,000 rows, and 1.1 s unjudged.
3. **An insert goes on waiting after the pending write is undone, if a lock is left, and that can deadlock.** A locks t[1], sets a savepoint and deletes t[1]. B updates t[2], and waits to insert key 1. A goes back to the savepoint and updates t[2], and is aborted for a deadlock. Had B come to key 1 after the `rollback to`, it would have failed at once as a duplicate, and A would have gone on.
4. **A deadlock's victim that retries within its step can get the survivor aborted too,** by retaking a row that the survivor needs next. There are two circles, so SPEC.md's "exactly one" holds for each.
5. **Reused keys give results that PostgreSQL is understood not to,** with no warning in the report. A waiting update changes a row that was deleted and inserted again, and inserting a key that was deleted after the snapshot is a write conflict.
6. **In a file whose lines end in CR alone, the first comment silently hides the rest.** A script with a comment between its two sessions ran as one session, said "which is all of them", and exited with 0.

## 2027-01-08, second review: several tables, odd keys and other sizes
I found no wrong answer and no panic, and two more bugs of speed. Times are for `stet build`'s program, and a release is as slow in both.

### Tried
- About 32,000 random scripts of two or three sessions and three tables, with negative and extreme keys, updates of several columns, and mixed operators without parentheses. For 12 schedules of each, I replayed the transcript's transactions on SQLite, order by order. All 390,000 verdicts matched, including 37,000 anomalies, and schedules that weren't their outcome's first. That checks queries, savepoints and judging, but not waits or snapshots.
- The same scripts with comments and odd spacing between words, without `;`, with `limit`, `skip`, `count` and the like as names, and with `--anomalies`. About 24,000 were also enumerated with their sessions and tables declared in reverse, and with `--limit` at and just below their number of schedules.
- About 30 odd statements, mostly SQL that the language lacks, and the deepest branches around deep parentheses.
- 5,000 tables, 1,600 columns, 10,000 `or`s, 2,000 waiters, 200,000 listed schedules and 3 million enumerated ones. Each took about half a minute or less.
- Not PostgreSQL, which wouldn't start here.

### Bug 1: a table that no statement uses can make judging take minutes
Seven sessions update the one row of `t`. Nothing reads or writes `other`.

```sh
awk -v rows=10000 -v first=1 'BEGIN {
  other = "table other (id, n) values (1, 0)"
  for (i = 2; i <= rows; i++) other = other ", (" i ", 0)"
  if (first) print other
  print "table t (id, n) values (1, 0)"
  if (!first) print other
  for (s = 1; s <= 7; s++)
    printf "session s%d snapshot per statement { a%d: update t set n = n * 10 + %d; commit }\n", s, s, s
}' | tmp/main - --serial | tail -n 2
```

- **Right:** `Serializable: 1,000.`, in seconds. With `first=0`, which only swaps the two `table` lines, that takes 11 s. Unjudged it takes 2.6 s.
- **Seen:** the right count, after 380 s. With `rows=1000` it's 18 s against 1.8 s. Unlike in the first review's bug, no query touches a large table.

### Bug 2: deleted rows go on slowing every query of their table
One session puts jobs through a queue that never has more than one row. This takes a long, generated script.

```sh
awk -v jobs=100000 'BEGIN {
  print "table jobs (id) session a snapshot per statement { a1:"
  for (i = 1; i <= jobs; i++) printf "insert into jobs values (%d); commit; delete from jobs; commit\n", i
  print "}"
}' | tmp/main - | tail -n 1
```

- **Right:** one outcome, in seconds. NOTES.md only says that a query's time grows with its table. If every job has the key 1, it takes 0.9 s.
- **Seen:** one outcome, after 105 s. 50,000 jobs take 21 s, and 10,000 take 0.7 s.

### For the owner to decide
README.md describes each of these. I ran them all, and each could hurt a user.

1. **`--anomalies` can hide a forgotten `commit` altogether.** The ticket that added it says "A forgotten `commit` mustn't pass unnoticed", but it also leaves out serializable outcomes, and their `left open` lines go with them.
   ```
   table t (id, n) values (1, 10)
   session a snapshot per statement { a1: select n into @n from t  a2: update t set n = @n + 1; commit }
   session b snapshot per statement { b1: select n into @n from t  b2: update t set n = @n + 1 }
   ```
   The whole report is `Serializable: 3. Anomalies: 0. Not judged: 0.` and `Enumerated 6 schedules, which is all of them: 3 outcomes.` Yet b is left open in all six, and a is left waiting in three. With b's `commit`, the lost update is reported.
2. **The default limit can be spent before the first two sessions ever overlap.** Declare two sessions that can lose an update, and then two that only read, with three steps each. `--anomalies` says `Anomalies: 0`, though its last line does say that it stopped at the limit. With a limit that covers all 258,720 schedules, it finds the anomaly.
3. **A reader that ends with `rollback` is never judged, and nothing says so in the report.** One that reads an account before a transfer, and the other after it, sees 35 where the total is always 30. `--anomalies` says `Anomalies: 0`.
4. **A row that's passed over isn't locked.** If `select ... where n = 10 for update` waits, and then finds that n is 11, another session can update that row at once. I understand PostgreSQL to keep that lock, but couldn't run it. README.md lists only reused keys as differing.
