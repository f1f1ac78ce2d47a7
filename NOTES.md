# Notes

## Open questions
None.

## Rules that always hold
1. A page is finished by its deadline, cleanups included, even if no service ever answers.
2. A group never finishes while one of its children is still running, so a finished page leaves no work behind.
3. A child can't extend its parent's deadline.
4. A required task's failure cancels its siblings, and an optional one's doesn't.
5. Every abandoned host request is canceled exactly once, and no other request is canceled.
6. Canceling costs only the tasks affected, and never skips or interrupts a cleanup.
7. The host is told the reason for every result that's missing, even if the script recovered. Counting an omission reports it, as listing it does.
8. A page never has more unfinished tasks than its limit, in either allowance, and a full page never refuses another page's `start`.
9. A `gather` never succeeds when a timeout has cut its body short of starting a required child.
10. A group never runs more than `at_once` children at a time, cleanups included.
11. No child waits once its turn is due, or overtakes one that was started before it.
12. A child whose turn never came has asked the host for nothing, is reported exactly once, and never makes its page late.
13. A group with `spare` and no `at_least` leaves that much time for what follows it, or all the time that there was.
14. A report never lists more omissions than its limit, and every omission is listed or counted, exactly once.
15. A request is never canceled as timed out before its deadline.
16. `at_least` never takes a group past the deadline that it inherits.

## Other rules
- A cleanup never runs past a deadline. It declares a budget, and the work that it follows times out that much earlier.
- A cleanup's budget has no cap other than the deadline.
- An `all` waits for its optional children until the deadline, and then goes on without them.
- An answer at the very moment of the deadline is late.
- A group's deadline is `spare` before the one that it inherits, but no sooner than `at_least` after it opens. Its `timeout` and the inherited deadline each win if they end sooner. No other time is held back for what follows it.
- At its deadline a task can still compute, for one slice of loop passes, so partial results reach the host through groups that share the deadline. A wait, or a child that's started then, times out at once.
- A task whose children have used up its slice sleeps at its next loop pass, or before it opens its next group. If that group has `spare` and no `at_least`, the sleep is cut short or skipped, so as to take none of the spare time. A `timeout` or an `at_least` counts from the end of the sleep.
- The body of any group that opens with no time has a whole slice, whatever ran before it. Its passes are added to its task's when the group ends.
- A cleanup begins with a whole slice, whatever ran before it. Its passes are added to its task's when it ends, and if that slice is then used up, the task sleeps it off in what's left of the budget.
- A sleep that ends exactly at the deadline succeeds.
- Tasks run in the order that they became ready, so a tie in a `first` goes to the one that was woken first. A child becomes ready when its turn comes, which is at its `start` unless it has to wait. It never runs before its parent next waits.
- Sleeps and deadlines that end at the same time all end before any task runs, in the order that the waits began. A cancellation wakes the task that it starts from, and then each level below it, with children in the order that they were started.
- A child's turn comes once every earlier sibling has had one, fewer than `at_once` of them are unfinished, and the one just before it has finished or had its turn at least `stagger` ago. Its own timeout counts from then.
- A child that finishes is reported, then its group is decided if that's called for, and only if it isn't does the next child get its turn, behind the tasks that are already ready.
- A `stagger` ends as a sleep does, so before any task runs or any answer comes at that time. Its wait begins when nothing else holds the child back.
- A child that's still waiting at its group's deadline times out with the other waits, as one that began at its `start`. That holds even if its turn would have come at that moment.
- A child that's started at its group's very deadline gets a turn if one is due and no earlier sibling has missed one. It times out at once either way, and only the kind of its omission differs.
- A child that's still waiting when its group is decided or canceled ends then, for the same reason as its siblings. Once a child has had its turn, its omission is of the usual kind, even if it was canceled before it could run.
- A child's passes are added to its parent's only if it ends at the time of its `start`, whenever its turn came.
- A task's failure reaches its group once the task's own cleanups are over. If it's canceled before then, the cancellation is the reason that's reported.
- Every task below a canceled one is given the same reason, and the losers of a `first` count as omissions.
- A success in a `first` cancels even the required children.
- A `first` that ends with no success fails as timed out if its body or any of its children timed out, however early, or if it has reached its deadline. Otherwise the reason is "no alternative succeeded". A required child's failure, a body's other failures and a cancellation keep their own reasons.
- A task whose result is an omission has failed, for that reason.
- When a group is decided, the rest of its body is skipped. When a body fails, so does its group, except that a timeout in the body of a `first` or a `gather` only ends the body, and is reported.
- But that timeout fails a `gather` as it would an `all`, if a required `start` of that group is written later in the body, or in a loop of the body that was still running.
- When a timeout fails a group's body, the group fails as timed out. Before the group's deadline, the tasks that this cancels get "canceled: the group's body failed", and so do their requests and the children that are waiting for a turn. At the deadline they get "timed out".
- An `attempt` that catches a timeout has recovered, even if it skipped a required `start`. So that fails neither a `gather` nor an `all`.
- A cleanup whose block begins with less time than its budget still runs, with the time that's left.
- A cleanup's failure is reported as an omission, and doesn't change the task's result.
- An `attempt` reports each failure that it catches, unless the last one that the same `attempt` caught in the same task had an equal reason. A cancellation isn't caught, and nor is an omission that the body merely gives as its value.
- An `attempt` catches a failure once the cleanups inside it are over, and that's the time in the report. If it's canceled before then, it catches and reports nothing.
- A page has two allowances of `tasks_per_page` unfinished tasks. One is for the tasks that are started inside its cleanups and all those below them, and the other is for the rest, the root included. A task counts from its `start` until it has finished, even while it waits for its turn or is canceled.
- A page's results have no limit, and nor does the number of different reasons that its report counts.
- A `start` that would pass its allowance starts nothing, takes no place in its group, and fails where it stands with "too many tasks", whatever its need, and even at the deadline.
- A request that's canceled before the host has read it still gives both events, in order.
- `push` changes only the register that it's given, so it first copies a list that anything else still holds. That includes a finished block's result, which is emptied when the block begins again.
- A script can only start scripts that were built before it, so there's no recursion.
- A register from a script of another name is refused when the script is built.
