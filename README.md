# interleave

`interleave` gives the expected results for tests in which database transactions overlap. It's for people who build a database engine, and need to know what each session should read, wait for or lose.

You write a script with some setup rows and a few sessions. A schedule is one way to interleave the sessions' steps. `interleave` runs the schedules that the script lists, or else enumerates them up to a limit, on its own model of row versions. It prints their transcripts and groups them by outcome, and it can say which outcomes are anomalies. The same script always gives the same report. Before you rely on one, read [the limits](#limits-that-can-mislead).

## An example
This script is examples/withdrawals.txs. It has two sessions, and lists two schedules.

```
# Two withdrawals from one account, which can't afford both.
table accounts (id, balance) values (1, 100)

session ann snapshot per statement {
  a1: select balance into @seen from accounts where id = 1
  a2: if @seen >= 70 { update accounts set balance = @seen - 70 where id = 1 }
  a3: commit
}

session bob snapshot per transaction {
  b1: update accounts set balance = balance - 50 where id = 1 and balance >= 50
  b2: commit
}

schedule a1 b1 a2 b2 a3
schedule a1 a2 b1 a3 b2
```

Build the program, and run the script:

    stet release -o out/interleave
    out/interleave examples/withdrawals.txs

The report shows Ann overwriting Bob's withdrawal in the first schedule, and Bob being refused in the second:

```
Schedule 1: a1 b1 a2 b2 a3
  a1  ann  select balance into @seen from accounts where id = 1 -> read (100)
  b1  bob  update accounts set balance = balance - 50 where id = 1 and balance >= 50 -> updated 1 row
  a2  ann  if @seen >= 70 -> true
  a2  ann  update accounts set balance = @seen - 70 where id = 1 -> waits for bob on accounts[1]
  b2  bob  commit -> committed
  a2  ann  (resumed) update accounts set balance = @seen - 70 where id = 1 -> updated 1 row
  a3  ann  commit -> committed
  final accounts: (1, 30)

Schedule 2: a1 a2 b1 a3 b2
  a1  ann  select balance into @seen from accounts where id = 1 -> read (100)
  a2  ann  if @seen >= 70 -> true
  a2  ann  update accounts set balance = @seen - 70 where id = 1 -> updated 1 row
  b1  bob  update accounts set balance = balance - 50 where id = 1 and balance >= 50 -> waits for ann on accounts[1]
  a3  ann  commit -> committed
  b1  bob  (resumed) update accounts set balance = balance - 50 where id = 1 and balance >= 50 -> error: write conflict on accounts[1]
  b2  bob  commit -> rolled back
  final accounts: (1, 30)

Outcome 1, from 1 schedule
  ann: a1 read (100); a2 updated 1 row; a3 committed
  bob: b1 updated 1 row; b2 committed
  final accounts: (1, 30)
  Schedule 1: a1 b1 a2 b2 a3

Outcome 2, from 1 schedule
  ann: a1 read (100); a2 updated 1 row; a3 committed
  bob: b1 error: write conflict on accounts[1]; b2 rolled back
  final accounts: (1, 30)
  Schedule 2: a1 a2 b1 a3 b2

Listed 2 schedules: 2 outcomes.
```

### Finding an anomaly
An outcome is an anomaly if it couldn't happen with its transactions run one at a time. This command tries every schedule of the same script, and shows just the anomalies:

    out/interleave examples/withdrawals.txs --enumerate --anomalies --transcripts off

```
Outcome 3, from 4 schedules
  ann: a1 read (100); a2 updated 1 row; a3 committed
  bob: b1 updated 1 row; b2 committed
  final accounts: (1, 30)
  anomaly, closest to: ann (a3), bob (b2)
  which gives: b1 update accounts set balance = balance - 50 where id = 1 and balance >= 50 -> updated 0 rows
  Schedule 3: a1 b1 a2 b2 a3
  Schedule 4: a1 b1 b2 a2 a3
  Schedule 5: b1 a1 a2 b2 a3
  Schedule 6: b1 a1 b2 a2 a3

Serializable: 3. Anomalies: 1. Not judged: 0.
Enumerated 7 schedules, which is all of them: 4 outcomes.
```

In four of the seven schedules, both withdrawals commit, though the account can't afford them. Had Ann's transaction run first and then Bob's, his update would have found no row to change. The section on [anomalies](#anomalies) explains each verdict.

A second script, examples/bookings.txs, uses a savepoint and a branch, and lists no schedules.

## Options
| Argument | What it does |
|-|-|
| `SCRIPT` | Read the script from this file, or from standard input if it's `-`. |
| `--enumerate` | Enumerate, even though the script lists schedules. |
| `--limit N` | Enumerate at most N schedules, 1000 by default. Earlier sessions are tried first. The last line says whether any were left. |
| `--transcripts all\|first\|off` | Choose which schedules get a transcript. The default is `all` for listed schedules, and for enumerated ones the `first` of each outcome. |
| `--serial` | Say of each outcome whether it's serializable or an [anomaly](#anomalies). |
| `--anomalies` | Judge as `--serial` does, but leave out the serializable outcomes and their schedules' transcripts, whatever `--transcripts` says. Impossible schedules still print. Schedules and outcomes keep their numbers, and the last two lines and `--limit` count them all. |

The program exits with 1 if a listed schedule is impossible, 2 for a mistake in the script or the command line, and 3 if output was lost. A session's errors and anomalies are results, so they exit with 0.

## Scripts
Declare each table and step before it's used. Keywords can be in any case, but names are case-sensitive. Line breaks and the `;` after a statement are optional, except that a `savepoint` right after a `rollback` needs a `;` or a line break before it, so `rollback savepoint s` is refused as a `rollback to` that lacks its `to`. A comment starts with `#`. LF, CR LF and a CR alone each count as one line break, even mixed in one script.

    table NAME (KEY, COLUMN, ...) [values (1, 2, ...), ...]
    session NAME snapshot per statement|transaction { STEP: STATEMENT... STEP: ... }
    schedule STEP STEP ...

A schedule takes each session's steps in order, and may leave out its last ones. The statements are:

    select *|VALUE, ... [into @VARIABLE, ...] from TABLE [where CONDITION] [for update [skip locked [limit N]]]
    insert into TABLE values (VALUE, ...), ...
    update TABLE set COLUMN = VALUE, ... [where CONDITION]
    delete from TABLE [where CONDITION]
    if CONDITION { STATEMENT... } [else if ...] [else { STATEMENT... }]
    savepoint NAME
    rollback to [savepoint] NAME
    release [savepoint] NAME
    commit
    rollback

- Values are 64-bit integers, with `+ - * / %` and no null. A select can list `count(*)` and `sum(VALUE)` instead of values. Rows come in the order of their keys, and a key can't be updated.
- Conditions use `= <> != < <= > >=`, `and`, `or` and `not`. In an `if`, `failed` says whether the transaction has failed.
- A `limit` is a number that's written out, and at least 1. Only a select with `skip locked` can have one.
- `into` needs exactly one row. Variables belong to their session, and outlast a rollback. Using one that no earlier select of the session sets is a mistake in the script.

## The model
The model follows PostgreSQL's read committed and repeatable read, as far as a small model can.

- **Transactions.** There's no `begin` and no autocommit. A transaction runs from a session's first statement to its `commit` or `rollback`, and then another starts. A snapshot per transaction is taken at its first select, insert, update or delete.
- **Locks.** Writes and `for update` lock their rows one at a time, in key order or as an insert lists them, until the transaction ends or goes back to an earlier savepoint. A plain select never waits.
- **Steps.** A step runs until it ends, or has to wait or give way. Then the sessions that it released go on with their steps, in the order that they were released, and for one row in the order of its line.
- **Lines.** A session is in line for a row from when it first waits or gives way for it, until its statement takes that row, passes over it, skips it or fails. Being released keeps its place, and a newcomer is last.
- **Giving way.** A write or a `for update` that comes to a free row gives way if another session is ahead of it in line. The transcript names the first in line, as in `-> gives way to ann on t[2]`. The statement keeps its snapshot and its rows, and goes to the back of the released sessions. It resumes at that row before the schedule's next step, and may then pass over the row or have to wait. A write conflict or a duplicate key is reported at once, without giving way. Giving way isn't a wait, and closes no circle.
- **Skipping locked rows.** `for update skip locked` goes through its matching rows in key order. It skips one that another session holds, by a write or a lock, and locks any other as `for update` does. So it never waits, though it does give way at a free row, and then skips that row if it's held when it resumes. With a snapshot per transaction, coming to a row that changed after the snapshot is a write conflict, even if it's held. `into`, `count` and `sum` use just the rows taken. The transcript ends a result, but not an error, with the others, as in `-> read (3); skips locked jobs[1], jobs[2]`.
- **Limiting the rows.** With `limit N`, it stops once it has taken N rows, and skipped ones don't count. Later rows aren't locked, skipped or checked for conflicts, though the `where` is still tested on all of them.
- **A row that changed after the snapshot.** With a snapshot per statement, a write or a lock takes the newest version, or passes over the row if that's deleted or no longer matches. With a snapshot per transaction, it's a write conflict. A commit doesn't change a key that has no committed row either before or after it.
- **A row is known by its key,** so a statement that waits goes on with one that was deleted and inserted again.
- **Inserts** wait for a session that has a pending write to the key, until it has none, even if a `rollback to` or an error leaves it with a lock. They then check the key afresh, and keep their place in line if they have to wait again. With no such write, they fail at once if the key is in use, even if it's locked or their snapshot doesn't show it. Updates, deletes and `for update` wait until the row is let go.
- **Errors** undo the work since the latest savepoint, or all of it if there's none, and leave the transaction failed. Statements are then skipped, apart from `if`, `rollback`, `rollback to`, which recovers, and `commit`, which rolls back.
- **Lost writes.** "Loses its writes to" leaves out a row whose pending write is as it was at the savepoint. It names any other row that was written since, even with its committed values.
- **Deadlocks.** The session whose wait would close a circle is aborted. It loses all its work and its savepoints, and the others go on.
- **Endings.** A listed schedule that gives a step to a blocked session stops there, as impossible. An enumerated one ends when no session can take a step. The report says who still holds or waits for a row, and the final rows are the committed ones.
- **Outcomes.** An outcome is what each session got back, how it was left, and the committed rows. Waits, giving way and skipped rows are in the transcript, but don't split outcomes.

## Anomalies
With `--serial` or `--anomalies`, each outcome is judged, and a verdict follows its final rows.

- **What counts.** A query is a select, an insert, an update or a delete that wasn't skipped. A transaction counts if it committed and had a query, even if it only read. It's named by its session and the step that committed it.
- **Orders.** An order runs the counted transactions one at a time from the setup rows, keeping each session's own in sequence. Where two orders first differ, the one whose session is declared earlier comes first. A transaction starts with the variables that it really started with, and repeats its statements, savepoints included. A `skip locked` keeps its limit and has nothing to skip.
- **Agreeing.** An order agrees if each query gets the result or the error that the outcome shows, even one that a `rollback to` later undid, and the final rows are the outcome's. A query that had a write conflict just fails again, and counts as agreeing.

| Verdict | What it means |
|-|-|
| `serializable: ORDER` | This is the first order that agrees. It's `no transactions` if nothing counts. |
| `anomaly, closest to: ORDER` | No order agrees. This is the first of those in which most queries agree before the first difference. `which gives:` shows that query's result or, if every query agrees, the rows of the first declared table that differs. |
| `not judged: more than 100,000 orders` | There are too many orders to search, even if the first order would agree. Eight sessions with a transaction each are within it, and nine aren't. |

If sessions end inside a transaction that has begun a query, even a failed or waiting one, the verdict is followed by `left open, and not counted: ann, cy`. The line before the report's last counts the verdicts. An impossible schedule gets none.

If any outcomes that `--anomalies` leaves out have a `left open` line, one line sums them up, just before the count of verdicts. It counts just those outcomes, and names each of their open sessions once, in declared order:

    Left open, and not counted, in 3 outcomes not shown: ann, cy.

## Limits that can mislead
**The model isn't PostgreSQL.** Nothing has been compared with a running database. The model is understood to differ from PostgreSQL in these ways, though none was run on it:
- With a snapshot per statement, a statement that waits while its row is deleted and inserted again goes on with the new row. PostgreSQL would pass over it.
- With a snapshot per transaction, inserting a key whose committed row was deleted after the snapshot is a write conflict. PostgreSQL would allow the insert.
- A row that a statement passes over isn't locked, so another session can write it at once. PostgreSQL would keep it locked.

**`Anomalies: 0` doesn't mean that a script is safe.**
- It only covers the schedules that ran. Enumeration takes the first schedules and not a fair sample, so the default limit can be spent before the first two sessions ever overlap. If the last line says that it stopped at the limit, raise `--limit`.
- Only committed transactions are judged. A reader that ends in `rollback` can see rows that no order would show it, and the report doesn't say that it was left out. End it with `commit` to have it judged.
- An outcome with more than 100,000 orders is counted as not judged, and not as an anomaly.
- Only results are compared, so an order can agree by coincidence.

**Some results look like faults, and aren't.**
- `skip locked` can make an anomaly, since an order has no locked rows to skip.
- A deadlock's survivor can be aborted by a second deadlock. A victim that retries may retake a row that nobody is in line for, and another member that goes on to need that row can then close a new circle.

**Some scripts are slow.**
- Judging grows steeply when every order leaves different rows, since each outcome is searched separately. The 5,040 outcomes of seven such transactions take about half a minute, and in a review, eight hadn't finished after nine minutes.
- Judging leaves out the tables that no counted query uses, and the setup rows that none can reach. It goes through a table's other rows at each turn of an order, so one query that matches most of a large table makes it slow.
- A select, an update or a delete reads its whole table, even for one key, so its time grows with the table.
- Deleted rows go on slowing their table's queries. Putting 50,000 keys through a table that never has more than one row takes about 20 seconds.

## What's proved, and what's tested
The rules below are proved for every parsed script, of runs that end without a panic. `stet prove --list-claims` prints the claims. Two gaps are shared by the rules about queries and rollbacks:
- They cover one statement as it's performed. That its result then reaches the report is only tested.
- They don't say that a query succeeds when it should. That it gets no error without cause is only tested, apart from what's said below of deadlocks and duplicate keys.

**What a session sees**
- A scan gives a table's rows once each, in key order: the session's own writes, and otherwise what had been committed at the snapshot. The final rows are just the committed ones.
- A select, an update or a delete starts from such a scan, at the newest snapshot or, with one per transaction, at the one that its first query took. A plain select's reply is made from that scan alone, and it never waits.
- A write changes nothing that another session reads. Only a commit publishes anything, and it publishes just its own session's writes. It changes nothing that an older snapshot shows. It marks a key as changed just if the session wrote it, and it has a committed row before or after.
- A row is only written or locked if nobody else holds it and, with a snapshot per transaction, that snapshot shows it as it's now committed. Two sessions never hold the same row.
- The check that's made of an insert's key has it wait just for another session's pending write. If there's none, it reports a duplicate just if the key is in use, whoever has locked it.

Filters, arithmetic, totals and the values that an update or an insert writes are only tested. It's also only tested that each matching row gets one turn, under the right key, that only a row that's deleted or no longer matches is passed over, and that a duplicate key or a write conflict comes before giving way.

**Rollbacks**
- A commit or a rollback leaves the session with no write, lock or savepoint. `rollback to` restores the writes and locks of the newest savepoint with that name. An error other than a deadlock restores those of the latest savepoint, or none. Either kind of rollback recovers a failed transaction. No rollback or error touches committed rows or another session's work.
- The rows that are reported as lost are just those whose pending write is gone or changed.

Which savepoints a `savepoint` or a `release` statement leaves set is only tested.

**Waits**
- A blocked session's step is refused and changes nothing, and any other session's is taken.
- During another session's step, a blocked one keeps its place in its step and in line, and its variables, snapshot, writes, locks and wait, and adds nothing to the transcript, unless the session that it waits for commits, rolls back or fails.
- After each statement, the sessions that are released are just those whose row was let go, and those whose insert's key has lost its pending write. Each wait that's left is for the row's real holder, and an insert's is for one with a pending write to its key. When a step ends, every session has finished its own or is blocked.
- No statement takes a row while another session is ahead of it in line for that row. One that waits or gives way joins the back of that row's line, unless it has a place there already. Any other result takes it out of line, and no statement moves anyone else.
- A query only gives way at a free row, and to a session that's ahead of it in line. Giving way adds no wait.

It's only tested that the session that's named is the first in line, that sessions run in the right order once they're released or have given way, and that a step's statements run in order.

**Skipping locked rows**
- A select with `skip locked` never leaves its session blocked, and never gets a deadlock.
- Its reply is made from the rows that it took, each at its newest version as it was locked. Its session, and so no other, then holds them all, including those that it took before giving way.
- With `limit N` it takes at most N rows. With or without one, a select that doesn't fail locks no row that it doesn't take. One that fails is undone like any other error.
- It only skips a row as locked if another session holds it. Unless it fails, it only finishes before its last matching row if it has taken N.

That it does take the free rows that match, in key order, is only tested: a select that took no rows could meet those rules. It's also only tested that a select with the clause is recognized as one, that its N is read as written, that it goes no further once it has N, that a write conflict comes before skipping, and that the transcript lists the skipped rows.

**Deadlocks**
- Sessions never wait in a circle. A deadlock is only reported when a query needs a row whose holder is waiting for the query's session, directly or through others.
- That statement's session is left with no write, lock or savepoint, and a failed transaction reads and writes nothing. Every other session keeps its work and its place, and the member that waited for the victim is released. It may then fail, or close a new circle, by a statement of its own.

**Schedules**
- Each schedule in the report, listed or enumerated, ends exactly as a new run does that takes just its steps. A new run has the setup rows, and no lock, wait, variable or snapshot.
- A listed schedule gives its turns to the listed sessions, and only stops early at a blocked one.

It's only tested that enumeration finds each schedule once, and says when it stopped at the limit.

**Verdicts**
- The search for an order leaves out some tables and rows, and what's proved is about those that it keeps. An outcome is only called serializable if the named order agrees when it's replayed, and only an anomaly if no order does. The closest order gives the difference that's reported, and no order has more queries that agree. An order gives each session a turn for each of its counted transactions.
- A replayed transaction agrees just if each of its queries gets the recorded result, and a whole order only if it also leaves each table's recorded rows.
- A table is only left out if no counted query uses it. A row is only left out of the other tables if it's a setup row that the outcome left as it was, no counted insert names its key, and each other counted query of its table rejects it or fails on an earlier row. No other row or transaction is left out.
- With or without judging, each schedule is a new run of just its steps, as above.

So it's proved that the search misses no order. It isn't proved that an order is replayed correctly, since the claims use the same code for that. These are only tested:
- The search gives the same order and difference with and without the tables and rows that are left out, and `which gives:` puts those rows back.
- The right transactions count or are left open, and their queries and inserted keys are recorded and listed correctly.
- An outcome's first schedule, which is the one that's judged, stands for its others.
- A replay takes the transactions in sequence from the setup rows, and gives the right results, rows and count of queries.
- The named order is the first of its kind, and orders are counted correctly for the limit.
- A schedule without overlapping transactions is never an anomaly.

**Parsing, grouping and all of the report's wording are only tested.**

### How it's tested
`stet prove --thorough` checks the proofs, and `stet test --thorough --scripts` runs the tests.

- **Worked examples** fix the results of short scripts, and many fix the whole report. A rule's examples are in a file of src/ that's named for it, such as lines.tests, inserts.tests, skip_locked.tests or verdict.tests. The textbook anomalies are compared with their known results in outcome.tests.
- **A second, plain model** of this page's rules shares no code with the program, and judges by running every order in full. Random scripts are run on both, and their transcripts, verdicts, whole reports and exit codes have to match. Some of those scripts are made to crowd the same rows, skip locked rows, undo writes that inserts wait for, or have filters that fail. The tests also check that such rare cases were really reached. Both models follow this page, so a mistake here would be in both.
- **Some rules are checked directly** on random scripts. Nobody loses a place in line, a `skip locked` has its answer before the next step, a judged report names every session that's left open, and the kind of line break makes no difference. In narrowing.tests, each search is also made with nothing left out, and has to give the same answer.
- **Large scripts** are run through the built program by the shell scripts in test/, with many rows, sessions, schedules and orders.
