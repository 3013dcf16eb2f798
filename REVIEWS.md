# Reviews

## 2027-01-08, after `skip locked`
I found no wrong answer and no panic, and one bug of speed. Times are for `stet build`'s program.

### Tried
- A new model of README.md's rules, in Python and not committed, on about 48,000 random scripts of two to five sessions and one table. Transcripts, outcomes, verdicts and enumeration all matched. About 1,100 had a `skip locked` that gave way, 3,300 a deadlock and 7,400 an anomaly. I wrote it after reading the code, and ran no real database.
- About 30 spellings of `limit`, `limit` on other statements, `skip` and `limit` as steps, the ends of 64 bits, deep nesting, control characters, CR LF and a byte order mark.
- A script cut short at every byte, given twice, or read through a link or a pipe; the report as a script; a full disk; bad options.
- Queues of up to 100,000 jobs, 1,000 waiters, and 20,000 transactions in a session.

### Bug: judging one outcome can take many minutes on a large table
This is one listed schedule. Six sessions set row 1, and two more lose an update to row 2.

```sh
awk -v rows=100000 'BEGIN {
  printf "table t (id, n) values (1, 0)"
  for (i = 2; i <= rows; i++) printf ", (%d, 0)", i
  for (s = 1; s <= 8; s++) {
    printf "\nsession w%d snapshot per statement { a%d: ", s, s
    if (s <= 6) printf "update t set n = %d where id = 1; commit }", s
    else printf "select n into @n from t where id = 2  b%d: update t set n = @n + 1 where id = 2; commit }", s
  }
  print "\nschedule a1 a2 a3 a4 a5 a6 a7 a8 b7 b8"
}' | tmp/main - --serial
```

- **Right:** `anomaly`, in seconds. README.md puts eight transactions within the limit, and only warns of thousands of outcomes. test/large.sh judges a table of this size, and these sessions change just two of its rows.
- **Seen:** it had printed nothing when I stopped it after 9 minutes. Without `--serial` it takes 0.2 s. With `rows=10000` the right verdict takes 37 s, and with `rows=2` under 0.1 s, so small tables aren't hurt.

### For the owner to decide
README.md or NOTES.md describes each of these. I ran them all, and each could hurt a user.

1. **`skip locked` doesn't take a free row "there and then" if someone is in line for it,** as TICKET.md asks. This is the open question in NOTES.md. Giving way can also make the select fail:
   ```
   table jobs (id, done) values (1, 0), (2, 0)
   session ann snapshot per transaction {
     a1: select * from jobs where id = 1 for update
     a2: commit; select id from jobs where done = 0 for update skip locked limit 1
   }
   session bob snapshot per statement { b1: update jobs set done = 1 where id = 1; commit }
   schedule a1 b1 a2
   ```
   Ann gives way, Bob commits, and Ann gets `error: write conflict on jobs[1]`. By the ticket she'd read `(1)`, and by skipping at once `(2)`. A select that has given way can also end with `read no rows; ... skips locked t[1]` after t[1]'s holder has committed, and left it free.
2. **Judging many outcomes can take far longer than README.md's half a minute.** Eight sessions that each run `update t set n = n * 10 + K; commit` on one row, for K from 1 to 8, hadn't finished `--serial --limit 50000` after 9 minutes. They take 0.8 s unjudged. Two sessions of nine transactions each, one adding 1 to a row and the other doubling it, take 134 s at the default limit if the table has 1,000 rows, and 1.1 s unjudged.
3. **An insert goes on waiting after the pending write is undone, if a lock is left, and that can deadlock.** A locks t[1], sets a savepoint and deletes t[1]. B updates t[2], and waits to insert key 1. A goes back to the savepoint and updates t[2], and is aborted for a deadlock. Had B come to key 1 after the `rollback to`, it would have failed at once as a duplicate, and A would have gone on.
4. **A deadlock's victim that retries within its step can get the survivor aborted too,** by retaking a row that the survivor needs next. There are two circles, so SPEC.md's "exactly one" holds for each.
5. **Reused keys give results that PostgreSQL is understood not to,** with no warning in the report. A waiting update changes a row that was deleted and inserted again, and inserting a key that was deleted after the snapshot is a write conflict.
6. **In a file whose lines end in CR alone, the first comment silently hides the rest.** A script with a comment between its two sessions ran as one session, said "which is all of them", and exited with 0.
