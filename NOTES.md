# Notes

## Open questions
- **Should a `gather` fail if an `attempt` in its body catches the timeout that skipped a required `start`?** Here it doesn't, and nor does an `all`, since the timeout ended the attempt and not the body. So a `gather` whose `attempt` asks for the cart and then starts the price can give `[]`, with the omission "an attempt in page (timed out)". Failing would leave a script no way to fall back.
- **Should a page's results and omissions have a limit too?** Here they have none. An endless loop that catches "too many tasks", and whose children fail at once, stays within `tasks_per_page` and still takes about 100 MB for each 10ms of timeout. A limit on omissions would break rule 7, unless it failed the page.

## Rules that always hold
1. A page is finished by its deadline, cleanups included, even if no service ever answers.
2. A group never finishes while one of its children is still running, so a finished page leaves no work behind.
3. A child can't extend its parent's deadline.
4. A required task's failure cancels its siblings, and an optional one's doesn't.
5. Every abandoned host request is canceled exactly once, and no other request is canceled.
6. Canceling costs only the tasks affected, and never skips or interrupts a cleanup.
7. The host is told the reason for every result that's missing, even if the script recovered.
8. A page never has more unfinished tasks than its limit, in either allowance, and a full page never refuses another page's `start`.
9. A `gather` never succeeds when a timeout has cut its body short of starting a required child.

## Other rules
- A cleanup never runs past a deadline. It declares a budget, and the work that it follows times out that much earlier.
- A cleanup's budget has no cap other than the deadline.
- An `all` waits for its optional children until the deadline, and then goes on without them.
- An answer at the very moment of the deadline is late.
- The machine holds no time back for what follows a group.
- At its deadline a task can still compute, for one slice of loop passes, so partial results reach the host through groups that share the deadline. A wait, or a child that's started then, times out at once.
- A task whose children have used up its slice sleeps at its next loop pass, or before it opens its next group.
- A cleanup begins with a whole slice, whatever ran before it. Its passes are added to its task's when it ends, and if that slice is then used up, the task sleeps it off in what's left of the budget.
- A sleep that ends exactly at the deadline succeeds.
- Tasks run in the order that they became ready, so a tie in a `first` goes to the one that was woken first. A child first runs when its parent next waits.
- Sleeps and deadlines that end at the same time all end before any task runs, in the order that the waits began. A cancellation wakes the task that it starts from, and then each level below it, with children in the order that they were started.
- A task's failure reaches its group once the task's own cleanups are over. If it's canceled before then, the cancellation is the reason that's reported.
- Every task below a canceled one is given the same reason, and the losers of a `first` count as omissions.
- A success in a `first` cancels even the required children.
- A task whose result is an omission has failed, for that reason.
- When a group is decided, the rest of its body is skipped. When a body fails, so does its group, except that a timeout in the body of a `first` or a `gather` only ends the body, and is reported.
- But that timeout fails a `gather` as it would an `all`, if a required `start` of that group is written later in the body, or in a loop of the body that was still running.
- A cleanup whose block begins with less time than its budget still runs, with the time that's left.
- A cleanup's failure is reported as an omission, and doesn't change the task's result.
- An `attempt` reports each failure that it catches, unless the last one that the same `attempt` caught in the same task had an equal reason. A cancellation isn't caught, and nor is an omission that the body merely gives as its value.
- An `attempt` catches a failure once the cleanups inside it are over, and that's the time in the report. If it's canceled before then, it catches and reports nothing.
- A page has two allowances of `tasks_per_page` unfinished tasks. One is for the tasks that are started inside its cleanups and all those below them, and the other is for the rest, the root included. A canceled task counts until it has finished.
- A `start` that would pass its allowance starts nothing, takes no place in its group, and fails where it stands with "too many tasks", whatever its need, and even at the deadline.
- A request that's canceled before the host has read it still gives both events, in order.
- `push` changes only the register that it's given, so it first copies a list that anything else still holds. That includes a finished block's result, which is emptied when the block begins again.
- A script can only start scripts that were built before it, so there's no recursion.
- A register from another script is refused when the script is built. That goes by the scripts' names, so if they have the same one, it may silently stand for one of the script's own.
- A request's or a page's id means something only to the machine that made it. Another machine may take it for one of its own.
