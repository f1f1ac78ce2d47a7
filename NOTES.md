# Notes

## Open questions
- **May a cleanup run past a deadline?** SPEC.md wants both protected cleanups and a page that's on time. Here it may not: a cleanup declares a budget, and the work that it follows times out that much earlier.
- **How short is a short cleanup?** As short as its script says. The machine sets no limit of its own, other than the deadline.
- **Does a group that needs all results need its optional ones?** Here it waits for them until the deadline, and then goes on without them.
- **Is an answer at the very moment of the deadline on time?** Here it's late, since moving the clock to the deadline cancels the request.

## Rules that always hold
1. A page is finished by its deadline, cleanups included, even if no service ever answers.
2. A group never finishes while one of its children is still running, so a finished page leaves no work behind.
3. A child can't extend its parent's deadline.
4. A required task's failure cancels its siblings, and an optional one's doesn't.
5. Every abandoned host request is canceled exactly once, and no other request is canceled.
6. Canceling costs only the tasks affected, and never skips or interrupts a cleanup.
7. The host is told the reason for every result that's missing.
