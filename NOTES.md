# Notes

## Rules that must always hold
1. A session sees its own writes, and never another's uncommitted ones. What a snapshot shows never changes, whoever commits later.
2. Two sessions never hold the same row, and nobody takes a free row while another session is ahead of it in line for that row.
3. A rollback undoes exactly what came after its savepoint.
4. A blocked session takes no further step until it's released. An insert is only blocked by a session that has a pending write to its key.
5. A circle of waits aborts exactly one member, and nobody is aborted for a deadlock without a circle.
6. A select with `skip locked` never leaves its session blocked, never gets a deadlock, and never returns a row that another session holds. When it returns, its session holds every row that it took. With `limit N`, it takes at most N rows, and locks no others.
7. Every schedule starts from identical data, and judging changes nothing that it reads, waits for or commits.
8. Enumeration runs each possible schedule once, or says that it stopped at the limit.
9. An outcome is called serializable only if the named order gives its counted transactions' results and its final rows, and an anomaly only if no order does. So a schedule in which no two transactions overlap is never an anomaly.
10. A judged report names every session that's left open in any outcome.
11. A script gives the same report or message whichever line breaks it uses.

## Other rules
**Writing a script**
- Keywords can't be names, apart from `snapshot`, `per`, `statement`, `transaction`, `count`, `sum`, `skip`, `locked` and `limit`. Before a `:`, `skip` or `limit` is the next step's name. Steps' names are unique across the script.
- Every number in a script has to fit in 64 bits, including a `limit`.
- `--` is refused outside a comment, since it isn't one here.
- Parentheses and branches nest to about 200 levels, where each `else if` counts as one.

**Running a schedule**
- Division rounds toward zero. Overflow and division by zero are errors of the session. The sum of no rows is 0.
- A select that fails or is skipped leaves its variables as they were. A variable that `into` names twice gets the later value.
- Using a variable that has no value is an error of the session, and an `if` that does so takes neither side. It isn't used if no row needs it, or if an `and` or an `or` is already decided.
- A savepoint's name that's used twice means the newer one. Releasing one, or going back to it, forgets those set after it.
- Sessions that one statement releases run in the order that they joined their lines, by waiting or giving way, even if the rows differ.
- A `skip locked` that has given way doesn't go back for a row that it skipped. With a snapshot per transaction, it may get a write conflict when it resumes. A row that it passes over doesn't count toward its `limit`, and is listed before the skipped ones.

**The report**
- An impossible schedule has no outcome, and its transcript is printed even with `--transcripts off`.
- `--limit` doesn't apply to listed schedules.
- `which gives:` never marks its statement as `(resumed)`, since nothing waits in an order.
