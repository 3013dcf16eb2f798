# Notes

## Open questions
SPEC.md is a brief. Where it's silent, the model follows PostgreSQL's read committed and repeatable read, as far as a small model can. These choices are the likeliest to need the owner's word.

- **Which member of a circle is aborted?** The one whose wait would close it. It loses its whole transaction, even if it has savepoints.
- **What if a listed schedule names a step of a blocked session?** The schedule stops there and is reported as impossible. The step isn't put off until later, since that would run an order that nobody listed.
- **What is an outcome?** What each session got back, how it was left, and the committed rows. Who waited along the way is in the transcript, but doesn't split outcomes.
- **Is a write lost if undoing it changes nothing?** "Loses its writes to" leaves out a row that the session had already written at the savepoint, with the values that it has now. It names any other row that was written since, even with its committed values.
- **Should reused keys behave as in PostgreSQL?** Two cases differ from how it's understood to work, though none was run on it.
  - A row is known by its key. A statement that waits while its row is deleted and inserted again goes on with the new row, where PostgreSQL would pass over it.
  - With a snapshot per transaction, inserting a key whose committed row was deleted after the snapshot is a write conflict. PostgreSQL would allow the insert.

## Rules that must always hold
1. A session sees its own writes, and never another's uncommitted ones.
2. What a snapshot shows never changes, whoever commits later.
3. Two sessions never hold the same row, and a rollback undoes exactly what came after its savepoint.
4. A blocked session takes no further step until it's released.
5. A circle of waits aborts exactly one member, and nobody is aborted for a deadlock without a circle.
6. Every schedule starts from identical data.
7. Enumeration runs each possible schedule once, or says that it stopped at the limit.
8. Nobody takes a free row while another session is ahead of it in line for that row.

## Other rules
- Sessions that one statement releases run in the order that they joined their lines, by waiting or giving way, even if the rows differ.
- A savepoint's name that's used twice means the newer one. Releasing one, or going back to it, forgets those set after it.
- A select that fails or is skipped leaves its variables as they were. Using one that has no value is an error, and an `if` that does so takes neither side. It isn't used if no row needs it, or if an `and` or an `or` is already decided. A variable that `into` names twice gets the later value.
- Division rounds toward zero. Overflow and division by zero are errors of the session. The sum of no rows is 0.
- An impossible schedule has no outcome, and its transcript is printed even with `--transcripts off`. `--limit` doesn't apply to listed schedules.
- Keywords can't be names, apart from `snapshot`, `per`, `statement`, `transaction`, `count` and `sum`. Steps' names are unique across the script.
- `--` is refused outside a comment, since it isn't one here. A line runs to the next LF, so a CR alone doesn't end a comment, or separate `rollback` from `savepoint`.
- A select, an update or a delete reads its whole table, even for one key, so its time grows with the table.
- Parentheses and branches nest to about 200 levels, where each `else if` counts as one.
