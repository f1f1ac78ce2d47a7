# Notes

## Open questions
- **May a cleanup run past a deadline?** SPEC.md wants both protected cleanups and a page that's on time. Here it may not: a cleanup declares a budget, and the work that it follows times out that much earlier.
- **How short is a short cleanup?** As short as its script says. The machine sets no limit of its own, other than the deadline.
- **Does a group that needs all results need its optional ones?** Here it waits for them until the deadline, and then goes on without them.
- **Is an answer at the very moment of the deadline on time?** Here it's late, since moving the clock to the deadline cancels the request.
- **Should a page have a limit on its tasks?** Here it has none. Each task gets its own slices of loop passes, so a page that keeps 10,000 busy children at once takes 10,000 times the real time of one. An endless loop that starts such children in one group takes 6 to 9 seconds to reach a timeout of 1ms. If the children wait instead, it takes 1 GB for each 20ms of timeout, so one bad script can end the host. A limit in `Options` could fail just that task, but would also refuse a page that really is that large. Sharing one slice would let a spinning extra starve the required tasks.
- **May a `gather` or a `first` succeed without a required child that it never started?** Here it may. If its body times out waiting for the cart, before it starts the required price, the group gives what it has, and the report lists "the rest of a group". Failing instead would lose the results that have arrived.
- **Is a failure that an `attempt` catches an omission to report?** Here it isn't. The reason is in the attempt's result, so a page that falls back can have an empty `omissions`. Listing it would let a host see that, but would add an entry for each pass of a retry loop.
- **Should time be held back for what follows a group?** Here none is. An extra with no timeout can hold its group until the page's deadline, and a later request or required child then fails the page. Scripts avoid that with a timeout.

## Rules that always hold
1. A page is finished by its deadline, cleanups included, even if no service ever answers.
2. A group never finishes while one of its children is still running, so a finished page leaves no work behind.
3. A child can't extend its parent's deadline.
4. A required task's failure cancels its siblings, and an optional one's doesn't.
5. Every abandoned host request is canceled exactly once, and no other request is canceled.
6. Canceling costs only the tasks affected, and never skips or interrupts a cleanup.
7. The host is told the reason for every result that's missing, unless the script's own `attempt` caught the failure.

## Other rules
- At its deadline a task can still compute, for one slice of loop passes, so partial results reach the host through groups that share the deadline. A wait, or a child that's started then, times out at once.
- A task whose children have used up its slice sleeps at its next loop pass, or before it opens its next group.
- A cleanup begins with a whole slice, whatever ran before it. Its passes are added to its task's when it ends, and if that slice is then used up, the task sleeps it off in what's left of the budget.
- A sleep that ends exactly at the deadline succeeds.
- Tasks run in the order that they became ready, so a tie in a `first` goes to the one that was woken first. A child first runs when its parent next waits.
- Sleeps and deadlines that end at the same time all end before any task runs, in the order that the waits began. A cancellation wakes the task that it starts from, and then each level below it, with children in the order that they were started.
- A task's failure reaches its group once the task's own cleanups are over. If it's canceled before then, the cancellation is the reason that's reported.
- Every task below a canceled one is given the same reason, and the losers of a `first` count as omissions.
- A success in a `first` cancels even the required children.
- A task whose result is an omission has failed, for that reason.
- When a group is decided, the rest of its body is skipped. When a body fails, so does its group, except that a timeout in the body of a `first` or a `gather` only ends the body, and is reported.
- A cleanup whose block begins with less time than its budget still runs, with the time that's left.
- A cleanup's failure is reported as an omission, and doesn't change the task's result.
- A request that's canceled before the host has read it still gives both events, in order.
- `push` changes only the register that it's given, so it first copies a list that anything else still holds. That includes a finished block's result, which is emptied when the block begins again.
- A script can only start scripts that were built before it, so there's no recursion.
- A register from another script is refused when the script is built. That goes by the scripts' names, so if they have the same one, it may silently stand for one of the script's own.
- A request's or a page's id means something only to the machine that made it. Another machine may take it for one of its own.
