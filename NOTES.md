# Notes

## Open questions
None.

## Rules that must always hold
1. A session sees its own writes, and never another's uncommitted ones.
2. What a snapshot shows never changes, whoever commits later.
3. Two sessions never hold the same row, and a rollback undoes exactly what came after its savepoint.
4. A blocked session takes no further step until it's released.
5. A circle of waits aborts exactly one member, and nobody is aborted for a deadlock without a circle.
6. Every schedule starts from identical data.
7. Enumeration runs each possible schedule once, or says that it stopped at the limit.
8. Nobody takes a free row while another session is ahead of it in line for that row.
9. An outcome is called serializable only if the named order gives its counted transactions' results and its final rows, and an anomaly only if no order does.
10. A schedule in which no two transactions overlap is never an anomaly.
11. Judging changes nothing that any schedule reads, waits for or commits.
12. A select with `skip locked` never leaves its session blocked, and never gets a deadlock.
13. It never returns a row that another session holds, and when it returns, its session holds every row that it took.
14. With `limit N`, it takes at most N rows, and locks no others.
15. A judged report names every session that's left open in any outcome.
16. An insert is only blocked by a session that has a pending write to its key.
17. A script gives the same report or message whichever line breaks it uses.

## Other rules
- Sessions that one statement releases run in the order that they joined their lines, by waiting or giving way, even if the rows differ.
- A savepoint's name that's used twice means the newer one. Releasing one, or going back to it, forgets those set after it.
- A select that fails or is skipped leaves its variables as they were. Using one that has no value is an error of the session, and an `if` that does so takes neither side. It isn't used if no row needs it, or if an `and` or an `or` is already decided. A variable that `into` names twice gets the later value.
- Division rounds toward zero. Overflow and division by zero are errors of the session. The sum of no rows is 0.
- An impossible schedule has no outcome, and its transcript is printed even with `--transcripts off`. `--limit` doesn't apply to listed schedules.
- Keywords can't be names, apart from `snapshot`, `per`, `statement`, `transaction`, `count`, `sum`, `skip`, `locked` and `limit`. Before a `:`, `skip` or `limit` is the next step's name. Steps' names are unique across the script.
- `--` is refused outside a comment, since it isn't one here.
- A select, an update or a delete reads its whole table, even for one key, so its time grows with the table.
- Parentheses and branches nest to about 200 levels, where each `else if` counts as one.
- An outcome with exactly 100,000 orders is judged.
- A transaction whose queries were all skipped hasn't begun one, so it isn't named as left open.
- `which gives:` never marks its statement as `(resumed)`, since nothing waits in an order.
- `--anomalies` keeps the outcomes that weren't judged, and `--transcripts` still chooses among the schedules that it keeps.
- A `skip locked` gives way at a free row if another session is ahead of it in line, and resumes before the schedule's next step. With a snapshot per transaction, it may then get a write conflict.
- A `skip locked` that has given way doesn't go back for a row that it skipped. A row that it then passes over doesn't count toward its `limit`, and is listed before the skipped ones.
- A `limit` has to fit in 64 bits, like any other number in a script.
