# pagetasks

A bytecode runtime with nested task groups, inherited deadlines and orderly cancellation, as a Stet package. A storefront page can ask for prices, stock and recommendations at once, drop the slow extras, and finish on time with no work left running.

The machine does no input or output, and its clock is simulated. Your program, the *host*, answers its requests and moves its clock.

Add it to a project with `stet add PATH shop/pagetasks`, and then:

```stet
import shop/pagetasks { Machine, Value, script }

fn main() {
  price = script("price", (s, product) => s.request("prices", product))
  similar = script("similar", (s, product) => s.request("recommendations", product))
  page = script("page", (s, product) => s.all(group => {
    group.start(price, product)
    group.start(similar, product, need: :optional, timeout: 50ms)
  }))

  var machine = Machine.new()
  machine.start(page, Value.of_text("teapot"), 200ms)
  loop {
    while machine.next_event() is some(event) {
      match event {
        // Here prices answers at once, and recommendations never does.
        :request(request) => if request.service.value == "prices" {
          machine.answer(request.id, :number(2400))
        }
        :cancel(_, reason) => Console.print("stop a request: {reason}")
        :finished(report) => {
          Console.print("{report.outcome} at {report.finished_at}")
          for omission in report.omissions { Console.print("omitted {omission}") }
          for rest in report.unlisted { Console.print("and {rest.count} more ({rest.reason})") }
        }
      }
    }

    machine.advance_to(machine.next_wake() else break)
  }
}
```
```text
stop a request: timed out
[2400, <timed out>] at 50ms
omitted page/similar[1] (timed out)
```

demo/main.stet adds a hedged request, a cleanup, and a host whose services take time. Build it with `stet build demo/main.stet -o tmp/demo`.

## Scripts
`script(name, body)` calls `body` once with a Builder, whose calls add instructions and return Registers. A value is nothing, a number, a string, a list, or an *omission*, which holds the reason that a result is missing.

| Call | What it gives |
|-|-|
| `all(body, timeout, at_once, stagger, spare, at_least)` | A list of every child's result. Children are required by default. |
| `first(body, timeout, at_once, stagger, spare, at_least)` | The first success. The rest are canceled. With no success, it fails as timed out if its body or any child timed out. Children are optional by default. |
| `gather(body, timeout, at_once, stagger, spare, at_least)` | A list of whatever arrived by the deadline, with omissions for the other children that it started. Children are optional by default. |
| `start(script, input, need, timeout)` | Starts a child in the innermost group. |
| `request(service, argument)`, `sleep(span)` | Waits for the host's answer, or for the clock. |
| `attempt(body, timeout)` | The body's result, or an omission if it fails. The report lists the failure too, unless the last one that this `attempt` caught in this task had an equal reason. It can't catch a cancellation. |
| `with_cleanup(budget, body, cleanup)` | The body's result. The cleanup runs however the body ends, can't be canceled, and has `budget` to finish. The body times out that much early. |
| `give_up(message)`, `fail_if_omitted(value)` | Fails. |
| `constant`, `number`, `string`, `list`, `variable`, `assign`, `item`, `size_of`, `push` | Values and lists. |
| `add`, `subtract`, `multiply`, `divide`, `less`, `equal`, `is_omitted` | Arithmetic and tests. A fault, such as an overflow, fails only the task. |
| `when`, `choose`, `repeat`, `repeat_while`, `for_each` | Branches and loops. |

`timeout`, `need`, `at_once`, `stagger`, `spare` and `at_least` can be left out. But give a group `spare` if more work follows it, since at the page's deadline no request or child can begin. If this page has 200ms, its extras have until 180ms. After a cart that takes 182ms, they still have until 187ms.

```stet
page = script("page", (s, customer) => {
  cart = s.request("cart", customer)
  extras = s.gather(group => {
    group.start(similar, cart)
    group.start(reviews, cart)
  }, spare: 20ms, at_least: 5ms)

  s.request("render", extras)
})
```

- `spare` puts the group's deadline that long before the one that it would have inherited. If that time has passed, it's like a timeout of zero.
- `at_least` gives the group that long from when it opens, and wins over `spare`. **It never goes past the inherited deadline,** so it does nothing without `spare`.

For both, zero is the same as none, and the group's own `timeout` wins if it ends sooner. The result is the deadline of the group's body, its children and their turns. Neither keeps a group open once it's done.

When a timeout ends a `gather`'s body, the group fails as an `all` would if one of its required `start`s is written later in the body, or inside a loop of the body that was still running. The machine doesn't try to tell which branches or passes would have run. Otherwise the `gather` carries on with the children that it has, as a `first` always does.

Computing takes no simulated time, except that 10,000 loop passes in a row cost a task 100us (see `Options`), so an endless loop times out too. A child that ends at the time of its `start` adds its passes, and one more, to its parent's. But each cleanup gets its own 10,000, as do tasks that run side by side. So does the body of a group that opens with no time, whose passes then count toward its task's.

## Taking turns
A group runs all its children at once, unless it has either of these settings:
- `at_once` is the most children that it runs at a time. A script with less than 1 isn't built.
- `stagger` is how long a child has before the next one joins it. The next one goes sooner if that child finishes. Zero is the same as none.

This grid keeps eight requests busy. With 200 products whose answers take 10ms, and 80ms for the first of every ten, it takes 470ms.

```stet
grid = script("grid", (s, products) => s.all(group => {
  group.for_each(products, (pass, product) => pass.start(price, product))
}, at_once: 8))
```

This hedge asks the replica as soon as the primary fails, or once it has had 30ms.

```stet
hedge = script("hedge", (s, product) => s.first(race => {
  race.start(primary, product)
  race.start(replica, product)
}, stagger: 30ms))
```

**`at_once` limits one group, and not a service.** Ten pages that each have that grid can have 80 requests open. Only a group's own children count, so a child that opens a group can make many requests in its one turn.

`start` never waits. Turns come in the order that the children were started, whatever the body is doing, and a child keeps its turn until its cleanups are over. Its own timeout counts from its turn, within its group's deadline.

A child that's still waiting when its group is decided, is canceled or reaches its deadline never runs. If it's required and times out, it fails the group. Its omission is of the kind `:turn`, as in "a turn for page/price[2] (timed out)", so you can tell a long queue from a slow service. A hedge whose replica wasn't needed reports one too.

## The limit on tasks
`Options.tasks_per_page` limits each page's unfinished tasks, its root included. It's 10,000 by default, and at least 1. To raise it, write `Machine.new(Options { tasks_per_page: 2_000_000 })`. A child counts while it waits for its turn, and a canceled task until it has finished.

In a full page, any task's `start` fails where it stands with "too many tasks", whether the child is required or optional. So an extra that fills the page can make a required task's `start` fail too. Such a `start` starts nothing and takes no place in its group. As with a refused request, an `attempt` can catch it, and otherwise the group fails.

A full page can still clean up. The tasks that are started inside its cleanups, and all the tasks below those, share a second allowance of the same size.

**Run only scripts that you trust,** since the limit doesn't bound these:
- Real time. Each task has its own slices, so 10,000 busy children take 10,000 times as long as one, and can hold the machine for minutes.
- Other memory. A script's lists can be any size. Each child that has finished leaves a result in its open group. A full report has a count for each different reason, and so for each message that the host refuses with.
- The number of pages, and the events that the host hasn't read.

## The limit on omissions
`Options.omissions_per_page` limits the omissions that each report lists. It's 100,000 by default, and at least 1. `report.omissions` has the earliest. `report.unlisted` counts the rest by reason, message included, in the order that each reason was first counted. The limit changes no result, and no other event.

## The host
One Machine runs any number of pages. Call `start`, `answer`, `refuse`, `cancel` or `advance_to`, and then read `next_event` until it gives none. An answer that comes too late is ignored, and the call returns false. To follow a real clock, advance to the present before each call, and wait no later than `next_wake`. A negative timeout, or moving the clock backward, panics.

## Other limits
- **`at_least` can take time that the following work needs.** With the settings of its example above, a 186ms cart, a silent extra and a 10ms render fail the page.
- **On a real clock, one endless loop can make other pages time out.** In one trial, a loop of ten additions cost five pages in fifty, and none with `passes_per_slice` at 1,000.
- **A machine may take another's request or page id for its own.** A script may do so with a register from another script of the same name.

## Speed
Canceling takes constant time for each task and scope that it affects, and so does passing on a turn, on average. These times are from bench/main.stet, on one core:

| Work | Time |
|-|-|
| A page of three requests, one of which times out | 0.8 us |
| Starting and canceling a page of four tasks, alone or beside a million waiting tasks | 0.9 us |
| Starting a million children, and timing them out | 0.9 s, and 550 MB |
| A page that lists 100,000 omissions, and counts 13 million more | 3 s, and 9 MB |
| Each child that sleeps in its turn, in a line of a hundred or of a million | 0.15 or 0.25 us |
| An arithmetic instruction | 3 ns |

## What's proved, and what's tested
The proofs cover any scripts and any series of calls from the host, as long as each call returns. That it does, with no panic and no endless run, is only tested. runtime/rules.stet has the main claims, and the numbers here are those of the rules in NOTES.md.

The proofs about deadlines say that nothing runs past one. That nothing times out before its deadline is only tested, apart from the part of rule 15 below.

| Rule | Proved | Only tested |
|-|-|-|
| 1. On time | Once the clock reaches a page's deadline, the page has reported, with a time that's no later. `next_wake` is never after an unfinished page's deadline. | That the report has the right result, comes no sooner than it should, and is the page's last event. That loops use up simulated time, and that `next_wake` is after the present. |
| 2. Nothing left running | While a task is unfinished, its group is open, and its parent and its page's root task are unfinished. | That the Builder refuses a child that could outlive a cleanup. |
| 3. Deadlines | A child starts with its group's deadline, or its own timeout if that ends sooner. While it waits for its turn, it has its group's deadline. Nothing in a child ever has a later deadline than its group or its parent, and no wait outlasts the block that it's in. The arithmetic honors a timeout exactly, and leaves a cleanup its budget, or all the time that there is. A group opens with the deadline that its timeout, `spare` and `at_least` give it, and never has a later one than it inherits. | That a child or a block keeps the deadline that it was given. That each group, attempt, cleanup and child that waited is given the timeout or budget that its script asked for. |
| 4. Required and optional | When a required child ends in failure, all of its siblings are canceled. When an optional one does, nothing is, though a sibling that then gets its turn with no time to run ends at once. A cancellation reaches every task and block below it, other than cleanups. | That `cancel`, a win in a `first` and a body's failure each begin a cancellation, and with the right reason. That no other success does. The default needs, and the reason that a `first` fails. |
| 5. Requests | A request that the host hasn't answered, and that its task no longer waits for, has exactly one cancel event. No other has any. Canceled work has no request open, outside its cleanups. `next_event` gives each event once, in order. An answer is accepted just when a task is waiting for it. | What's in a request, and that its answer reaches the script. |
| 6. Canceling | As a cancellation spreads, it never cancels a cleanup, or anything that isn't inside a block that has already ended. | That every cleanup runs. The cost: the tasks and blocks that are visited are counted exactly on seven shapes of page, and real times are compared on one. |
| 7. Omissions | When a child ends without a result, it's added to its page's omissions, once, and the earlier ones are kept. It has its reason, and its time too if it's listed. So is a failure that an `attempt` catches, unless it equals the one that the attempt remembers, and an attempt adds nothing else. The report has all that the page has when it ends. | That no other step loses one, that each names the right task, and the omissions for cleanups and late bodies. That each attempt in each task remembers only its own last failure. |
| 8. Task limit | No page has more unfinished tasks than `tasks_per_page`, in either allowance. A `start` adds a task if its own page's allowance has room, whatever other pages have. Otherwise it adds none, and fails its block with "too many tasks". | Which allowance a task belongs to, and that a refused `start` takes no place in its group. |
| 9. Late `gather` | If a `gather`'s body times out before the place where the Builder says that its required starts end, the group is marked as timed out. | That the Builder finds the right place, and that the group then gives that failure. That any other `gather` carries on. |
| 10. `at_once` | A group never has more than its `at_once` children that have had a turn and not finished, cleanups included. | That a group has the `at_once` and `stagger` that its script asked for. |
| 11. Turns | A turn is only given when it's due, and never while an earlier sibling waits. Between the host's calls, a child is only waiting if an earlier sibling is, its group is full, or the child just before it is running and hasn't had its stagger. | That a stagger is counted from the time of the last turn. The order of things in one instant. The cost of a turn, which is timed in lines of a hundred and a million. |
| 12. No turn | A child that has had no turn has no request, group or cleanup open. It's gone once its group is decided, is canceled or reaches its deadline, and rule 1 covers its page. As it ends it adds one omission, of the kind `:turn`, which no other child has. | That its reason is the right one, and that it runs none of its script. |
| 13. `spare` | With no `at_least`, a group opens with a deadline that leaves its `spare`, or all the time that there was. If its task first has to sleep for earlier loop passes, that sleep leaves the same. A group has closed once the clock reaches its deadline, if the Builder has nested its cleanups correctly. | That the Builder does so, and records the `spare` and `at_least` that the script asked for. That the group keeps its deadline, as in rule 3, and that what follows begins as soon as it closes. |
| 14. Omission limit | No report lists more than `omissions_per_page`. A child's or an attempt's omission is listed if there's room, and otherwise adds one to its reason's count and to no other. The report has the page's counts. | The same for cleanups and late bodies, and that no other step changes a count. The order of the counts, and that the limit changes nothing else. |
| 15. No early timeout | A cancellation only has the reason "timed out" if the group that it starts from has reached its deadline. | That a request carries the deadline of its block, that its own timer ends no sooner, and the reason that's given before the deadline. The tests' host checks every cancel event against its request's deadline. |
| 16. `at_least` | A group never has a later deadline than it inherits, as in rule 3. | |

The Builder and the interpreter are only tested. So the machine checks these as it runs, and panics if one fails:
- A script closes each block that it opens, and none that has an unfinished child.
- A child is only started in a group that's undecided.
- A block that has ended doesn't sleep, make a request or open any block but a cleanup. This check also keeps a child that missed its turn from making a request.

Besides examples, random overlapping pages are compared with two plain models, both with and without turns, `spare` and `at_least`. One follows the order in NOTES.md, and has to match every event and omission, in order, in every round. The other knows nothing of that order, and is compared as far as ties allow. The first is also run with limits of one to five tasks, and of one to four omissions. Those pages have no loops. Other random pages do, and check that each cleanup in the page's root task runs once, that a cleanup does just what it would as a page of its own, that a group leaves its spare time, that one with no time does what it would in a fresh page, and that a `gather` whose body times out fails just when it should. How much time slices take is tested only by examples.
