# interleave

Gives the expected results for tests in which database transactions overlap. A script has setup rows and a few sessions. `interleave` steps the sessions through the schedules that the script lists, or through all of them, on its own model of row versions. It prints what each session reads, waits for or loses, and groups the schedules by outcome. The same script always gives the same report.

    stet release -o out/interleave
    out/interleave examples/withdrawals.txs
    out/interleave examples/bookings.txs --transcripts off

The first of those scripts is:

```
# Two withdrawals from one account, which can't afford both.
table accounts (id, balance) values (1, 100)

session ann snapshot per statement {
  a1: select balance into @seen from accounts where id = 1
  a2: if @seen >= 70 { update accounts set balance = @seen - 70 where id = 1 }
  a3: commit
}

session bob snapshot per transaction {
  b1: update accounts set balance = balance - 50 where id = 1 and balance >= 50
  b2: commit
}

schedule a1 b1 a2 b2 a3
schedule a1 a2 b1 a3 b2
```

Its report, without the second transcript, shows Ann overwriting Bob's withdrawal in one schedule, and Bob being refused in the other:

```
Schedule 1: a1 b1 a2 b2 a3
  a1  ann  select balance into @seen from accounts where id = 1 -> read (100)
  b1  bob  update accounts set balance = balance - 50 where id = 1 and balance >= 50 -> updated 1 row
  a2  ann  if @seen >= 70 -> true
  a2  ann  update accounts set balance = @seen - 70 where id = 1 -> waits for bob on accounts[1]
  b2  bob  commit -> committed
  a2  ann  (resumed) update accounts set balance = @seen - 70 where id = 1 -> updated 1 row
  a3  ann  commit -> committed
  final accounts: (1, 30)

Outcome 1, from 1 schedule
  ann: a1 read (100); a2 updated 1 row; a3 committed
  bob: b1 updated 1 row; b2 committed
  final accounts: (1, 30)
  Schedule 1: a1 b1 a2 b2 a3

Outcome 2, from 1 schedule
  ann: a1 read (100); a2 updated 1 row; a3 committed
  bob: b1 error: write conflict on accounts[1]; b2 rolled back
  final accounts: (1, 30)
  Schedule 2: a1 a2 b1 a3 b2

Listed 2 schedules: 2 outcomes.
```

## Options
| | |
|-|-|
| `SCRIPT` | A file, or `-` for standard input. |
| `--enumerate` | Enumerate, even though the script lists schedules. |
| `--limit N` | Enumerate at most N schedules, 1000 by default. Earlier sessions are tried first, so these are the first N and not a fair sample. The last line says whether any were left. |
| `--transcripts all\|first\|off` | The default is `all` for listed schedules, and for enumerated ones the `first` of each outcome. |

It exits with 1 if a listed schedule is impossible, 2 for a mistake in the script or the command line, and 3 if output was lost. A session's errors are results, so they exit with 0.

## Scripts
Declare each table and step before it's used. Keywords can be in any case, line breaks and the `;` after a statement are optional, and `#` starts a comment.

    table NAME (KEY, COLUMN, ...) [values (1, 2, ...), ...]
    session NAME snapshot per statement|transaction { STEP: STATEMENT... STEP: ... }
    schedule STEP STEP ...

A schedule takes each session's steps in order, and may leave out its last ones. The statements are:

    select *|VALUE, ... [into @VARIABLE, ...] from TABLE [where CONDITION] [for update]
    insert into TABLE values (VALUE, ...), ...
    update TABLE set COLUMN = VALUE, ... [where CONDITION]
    delete from TABLE [where CONDITION]
    if CONDITION { STATEMENT... } [else if ...] [else { STATEMENT... }]
    savepoint NAME
    rollback to [savepoint] NAME
    release [savepoint] NAME
    commit
    rollback

- Values are 64-bit integers, with `+ - * / %` and no null. A select can list `count(*)` and `sum(VALUE)` instead of values. Rows come in the order of their keys, and a key can't be updated.
- Conditions use `= <> != < <= > >=`, `and`, `or` and `not`. In an `if`, `failed` says whether the transaction has failed.
- `into` needs exactly one row. Variables belong to their session, and outlast a rollback.

## The model
- **Transactions.** There's no `begin` and no autocommit. A transaction runs from a session's first statement to its `commit` or `rollback`, and then another starts. A snapshot per transaction is taken at its first select, insert, update or delete.
- **Locks.** Writes and `for update` lock their rows one at a time, in key order or as an insert lists them, until the transaction ends or goes back to an earlier savepoint. A plain select never waits.
- **Steps.** A step runs until it ends or has to wait. Then the sessions that it released finish their steps, in the order that they were released, and for one row in the order that they began to wait.
- **A row that changed after the snapshot.** With a snapshot per statement, a write or a lock takes the newest version, or passes over the row if that's deleted or no longer matches. With a snapshot per transaction, it's a write conflict.
- **Inserts** wait for whoever holds the key, and then fail if the key is in use, whether or not their snapshot shows it.
- **Errors** undo the work since the latest savepoint, or all of it if there's none, and leave the transaction failed. Statements are then skipped, apart from `if`, `rollback`, `rollback to`, which recovers, and `commit`, which rolls back.
- **Deadlocks.** The session whose wait would close a circle is aborted. It loses all its work and its savepoints, and the others go on.
- **Endings.** A listed schedule that gives a step to a blocked session stops there, as impossible. An enumerated one ends when no session can take a step. The report says who still holds or waits for a row, and the final rows are the committed ones.

## What's proved, and what's tested
Proved, for every input, of the store of row versions and the list of waits:
- A session reads back its own write, and the write changes nothing that another session reads. A commit publishes just what that session saw, and changes nothing that an older snapshot shows.
- Two sessions never hold the same row.
- A rollback leaves the session with only what's committed. Going back to a savepoint restores the writes and locks that it had then. Neither touches committed rows or another session's work.
- Sessions never wait in a circle, and a wait is refused only if it would really close one.

Proved of the code that drives them:
- A blocked session's step is refused, and changes nothing.
- A query is cleared to write or lock a row only if nobody else holds it and, with a snapshot per transaction, that snapshot shows the row as it's now committed.
- A new run has exactly the setup rows, with none held.

The rest is only tested: which snapshot and savepoint a statement uses, scans, that a refused wait aborts just its own session, who's released and when, that each schedule gets a new run, enumeration, grouping, parsing and the report. Random scripts are compared with a second, plain model, and the textbook anomalies with their known results. Nothing has been compared with a running database.
