# Notes

## Open questions
SPEC.md is a brief. Where it's silent, the model follows PostgreSQL's read committed and repeatable read, as far as a small model can. These choices are the likeliest to need the owner's word.

- **Which member of a circle is aborted?** The one whose wait would close it. It loses its whole transaction, even if it has savepoints.
- **What if a listed schedule names a step of a blocked session?** The schedule stops there and is reported as impossible. The step isn't put off until later, since that would run an order that nobody listed.
- **What is an outcome?** What each session got back, how it was left, and the committed rows. Who waited along the way is in the transcript, but doesn't split outcomes.

## Rules that must always hold
1. A session sees its own writes, and never another's uncommitted ones.
2. What a snapshot shows never changes, whoever commits later.
3. Two sessions never hold the same row, and a rollback undoes exactly what came after its savepoint.
4. A blocked session takes no further step until it's released.
5. A circle of waits aborts exactly one member, and nobody is aborted for a deadlock without a circle.
6. Every schedule starts from identical data.
7. Enumeration runs each possible schedule once, or says that it stopped at the limit.
