# Notes

## Rules that always hold
1. A page is finished by its deadline, cleanups included, even if no service ever answers.
2. A group never finishes while one of its children is still running, so a finished page leaves no work behind.
3. A child can't extend its parent's deadline, and `at_least` never takes a group past the one that it inherits.
4. A required task's failure cancels its siblings, and an optional one's doesn't.
5. Every abandoned host request is canceled exactly once, and never as timed out before its deadline. No other request is canceled.
6. Canceling costs only the tasks affected, and never skips or interrupts a cleanup.
7. The host is told the reason for every result that's missing, even if the script recovered. Each omission is listed or counted exactly once, and a report never lists more than its limit.
8. A page never has more unfinished tasks than its limit, in either allowance, and a full page never refuses another page's `start`.
9. A `gather` never succeeds when a timeout has cut its body short of starting a required child.
10. A group never runs more than `at_once` children at a time, cleanups included.
11. No child waits once its turn is due, or overtakes one that was started before it.
12. A child whose turn never came has asked the host for nothing, is reported exactly once, and never makes its page late.
13. A group with `spare` and no `at_least` leaves that much time for what follows it, or all the time that there was.

## Other rules
These are the rules that neither SPEC.md nor README.md gives.

### At a deadline
- An answer at the very moment of the deadline is late, but a sleep that ends then succeeds.
- A task can still compute there, for one slice of loop passes, so partial results reach the host through groups that share the deadline. A wait, or a child that's started then, times out at once.
- An `all` waits for its optional children until the deadline, and then goes on without them.

### Failures and their reasons
- A task whose result is an omission has failed, for that reason.
- A task's failure reaches its group, or an `attempt` catches one, once the cleanups inside are over, and that's the time in the report. If it's canceled before then, the task reports the cancellation as its reason, and the attempt catches and reports nothing.
- Every task below a canceled one is given the same reason, even a child that's waiting for its turn.
- A success in a `first` cancels even the required children, and the losers count as omissions.
- A `first` with no success also fails as timed out if it has reached its deadline. If nothing timed out, however early, its reason is "no alternative succeeded". A required child's failure, a body's other failures and a cancellation keep their own reasons.
- When a group is decided, the rest of its body is skipped. When a body fails, so does its group, unless it's a `first` or a `gather` that carries on after a timeout. Then the rest of the body is reported as an omission.
- When a timeout fails a group's body, the group fails as timed out. Before the group's deadline, the tasks and requests that this cancels get "canceled: the group's body failed". At the deadline they get "timed out".
- An `attempt` that catches a timeout has recovered, even if it skipped a required `start`. So that fails neither a `gather` nor an `all`.
- An `attempt` doesn't catch or report an omission that its body merely gives as its value.

### Cleanups
- Only the deadline caps a cleanup's budget. One whose block begins with less time than that still runs, with the time that's left.
- A cleanup's failure is reported as an omission, and doesn't change the task's result.

### Slices
- A task whose children have used up its slice sleeps at its next loop pass, or before it opens its next group. If that group has `spare` and no `at_least`, the sleep is cut short or skipped, so as to take none of the spare time. A `timeout` or an `at_least` counts from the end of the sleep.
- A cleanup's passes are added to its task's when it ends. If it had any, and the task's slice is then used up, the task sleeps it off in what's left of the budget.

### The order of things in one instant
- Tasks run in the order that they became ready, so a tie in a `first` goes to the one that was woken first. A child becomes ready when its turn comes, which is at its `start` unless it has to wait. It never runs before its parent next waits.
- Sleeps, staggers and deadlines that end at the same time all end before any task runs or any answer comes, in the order that the waits began. A stagger's wait begins when nothing else holds the child back.
- A cancellation wakes the task that it starts from, and then each level below it, with children in the order that they were started.
- A child that finishes is reported, then its group is decided if that's called for, and only if it isn't does the next child get its turn, behind the tasks that are already ready.
- A child that's still waiting at its group's deadline times out with the other waits, as one that began at its `start`. That holds even if its turn would have come at that moment.
- A child that's started at its group's very deadline gets a turn if one is due and no earlier sibling has missed one. It times out at once either way, and only the kind of its omission differs.
- Once a child has had its turn, its omission is of the usual kind, even if it's canceled before it can run.
- A request that's canceled before the host has read it still gives both events, in order.

### Scripts
- `push` changes only the register that it's given, so it first copies a list that anything else still holds. That includes a finished block's result, which is emptied when the block begins again.
- A script can only start scripts that were built before it, so there's no recursion.
- A register from a script of another name is refused when the script is built.
