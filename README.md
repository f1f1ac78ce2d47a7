# pagetasks

A storefront page asks for prices, stock and recommendations at once, and has to finish on time even if some of them never answer. This Stet package runs such pages. It starts their tasks, gives each one a deadline, drops the slow extras, and cancels whatever is no longer needed, so that no work is left running. It then tells you the page's result, and the reason for each part that's missing.

You describe the work as *scripts*, which are built by calls and run as bytecode on a *machine*. A *task* is one run of a script, and a *page* is a root task with all the tasks that it starts. The machine does no input or output, and its clock is simulated. Your program, the *host*, answers its requests and moves its clock.

## Running a page
In your own project, run `stet add PATH shop/pagetasks`, where PATH is this folder. Save the program below as src/main.stet, and run it with `stet run src/main.stet`. Its page needs a price, and waits up to 50ms for recommendations, which never come.

```stet
import shop/pagetasks { Machine, Value, script }

fn main() {
  price = script("price", (s, product) => s.request("prices", product))
  similar = script("similar", (s, product) => s.request("recommendations", product))
  page = script("page", (s, product) => s.all(group => {
    group.start(price, product)
    group.start(similar, product, need: :optional, timeout: 50ms)
  }))

  var machine = Machine.new()
  machine.start(page, Value.of_text("teapot"), 200ms)
  loop {
    while machine.next_event() is some(event) {
      match event {
        // Here prices answers at once, and recommendations never does.
        :request(request) => if request.service.value == "prices" {
          machine.answer(request.id, :number(2400))
        }
        :cancel(_, reason) => Console.print("stop a request: {reason}")
        :finished(report) => {
          Console.print("{report.outcome} at {report.finished_at}")
          for omission in report.omissions { Console.print("omitted {omission}") }
          for rest in report.unlisted { Console.print("and {rest.count} more ({rest.reason})") }
        }
      }
    }

    machine.advance_to(machine.next_wake() else break)
  }
}
```

It prints:

```text
stop a request: timed out
[2400, <timed out>] at 50ms
omitted page/similar[1] (timed out)
```

demo/main.stet adds a hedged request, a cleanup, and a host whose services take time. To try it, run `stet run demo/main.stet` in this folder.

## What the host does
One Machine runs any number of pages. The host drives it with these calls:
- `start(script, input, timeout)` starts a page, and `cancel(page)` cancels one.
- `answer(request, value)` gives a request its result, and `refuse(request, message)` fails it. An answer that comes too late is ignored, and the call returns false.
- `advance_to(time)` moves the clock. `next_wake` says when to do that, if no answer comes first.

After each of them, read `next_event` until it gives none. There are three kinds of event:
- `:request` asks the host to begin some work, and then to answer or refuse it.
- `:cancel` tells the host to stop a request's work, since nothing is waiting for it.
- `:finished` is a page's last event. Its report has the page's outcome, and lists its *omissions*, which say what's missing and why.

To follow a real clock, advance to the present before each call, and wait no later than `next_wake`. A negative timeout panics, and so does moving the clock backward.

## Writing scripts
`script(name, body)` calls `body` once with a Builder, whose calls add instructions and return Registers. When the script runs, each register holds a value. That's nothing, a number, a string, a list, or an omission, which stands in for a missing result and holds the reason.

A task starts its children inside a *group*, which is an `all`, a `first` or a `gather`, and the group doesn't finish until they all have. When a required child fails, its group fails and its siblings are canceled. An optional child's failure only leaves an omission. Each group and child inherits the deadline around it, which its own `timeout` can shorten but never extend.

| Call | What it gives |
|-|-|
| `all(body, timeout, at_once, stagger, spare, at_least)` | A list of every child's result. Children are required by default. |
| `first(body, timeout, at_once, stagger, spare, at_least)` | The first success. The rest are canceled. With no success, it fails as timed out if its body or any child timed out. Children are optional by default. |
| `gather(body, timeout, at_once, stagger, spare, at_least)` | A list of whatever arrived by the deadline, with omissions for the other children that it started. Children are optional by default. |
| `start(script, input, need, timeout)` | Starts a child in the innermost group. Its `need` is `:required` or `:optional`. |
| `request(service, argument)`, `sleep(span)` | Waits for the host's answer, or for the clock. |
| `attempt(body, timeout)` | The body's result, or an omission if it fails. The report lists the failure too, unless the last one that this `attempt` caught in this task had an equal reason. It can't catch a cancellation. |
| `with_cleanup(budget, body, cleanup)` | The body's result. The cleanup runs however the body ends, can't be canceled, and has `budget` to finish. The body times out that much early. |
| `give_up(message)`, `fail_if_omitted(value)` | Fails. |
| `constant`, `number`, `string`, `list`, `variable`, `assign`, `item`, `size_of`, `push` | Values and lists. |
| `add`, `subtract`, `multiply`, `divide`, `less`, `equal`, `is_omitted` | Arithmetic and tests. A fault, such as an overflow, fails only the task. |
| `when`, `choose`, `repeat`, `repeat_while`, `for_each` | Branches and loops. |

You can leave out `timeout`, `need`, `at_once`, `stagger`, `spare` and `at_least`.

## Leaving time for what follows a group
Give a group `spare` if more work follows it, since at the page's deadline no request or child can begin. If this page has 200ms, its extras have until 180ms. After a cart that takes 182ms, they still have until 187ms.

```stet
page = script("page", (s, customer) => {
  cart = s.request("cart", customer)
  extras = s.gather(group => {
    group.start(similar, cart)
    group.start(reviews, cart)
  }, spare: 20ms, at_least: 5ms)

  s.request("render", extras)
})
```

- `spare` puts the group's deadline that long before the one that it would have inherited. If that time has passed, it's like a timeout of zero.
- `at_least` gives the group that long from when it opens, and wins over `spare`. **It never goes past the inherited deadline,** so it does nothing without `spare`.

For both, zero is the same as none, and the group's own `timeout` wins if it ends sooner. The result is the deadline of the group's body, its children and their turns. Neither keeps a group open once it's done.

## Taking turns
A group runs all its children at once, unless it has either of these settings:
- `at_once` is the most children that it runs at a time. A script with less than 1 isn't built.
- `stagger` is how long a child has before the next one joins it. The next one goes sooner if that child finishes. Zero is the same as none.

This grid keeps eight requests busy. With 200 products whose answers take 10ms, and 80ms for the first of every ten, it takes 470ms.

```stet
grid = script("grid", (s, products) => s.all(group => {
  group.for_each(products, (pass, product) => pass.start(price, product))
}, at_once: 8))
```

This hedge asks the replica as soon as the primary fails, or once it has had 30ms.

```stet
hedge = script("hedge", (s, product) => s.first(race => {
  race.start(primary, product)
  race.start(replica, product)
}, stagger: 30ms))
```

**`at_once` limits one group, and not a service.** Ten pages that each have that grid can have 80 requests open. Only a group's own children count, so a child that opens a group can make many requests in its one turn.

`start` never waits. Turns come in the order that the children were started, whatever the body is doing, and a child keeps its turn until its cleanups are over. Its own timeout counts from its turn, within its group's deadline.

A child that's still waiting when its group is decided, is canceled or reaches its deadline never runs. If it's required and times out, it fails the group. Its omission is of the kind `:turn`, as in "a turn for page/price[2] (timed out)", so you can tell a long queue from a slow service. A hedge whose replica wasn't needed reports one too.

## When a `gather`'s body times out
When a timeout ends a `gather`'s body, the group fails as an `all` would if one of its required `start`s is written later in the body, or inside a loop of the body that was still running. The machine doesn't try to tell which branches or passes would have run. Otherwise the `gather` carries on with the children that it has, as a `first` always does.

## Loops and slices
Computing takes no simulated time, except that a task sleeps for 100us after each *slice* of 10,000 loop passes in a row. So an endless loop times out too. `Options.passes_per_slice` and `Options.slice_time` change those two numbers.

A child that ends at the time of its `start` adds its passes, and one more, to its parent's. But each cleanup gets a whole slice of its own, as do tasks that run side by side. So does the body of a group that opens with no time, whose passes then count toward its task's.

## The limit on tasks
`Options.tasks_per_page` limits each page's unfinished tasks, the root task included. It's 10,000 by default, and at least 1. To raise it, write `Machine.new(Options { tasks_per_page: 2_000_000 })`. A child counts while it waits for its turn, and a canceled task until it has finished.

In a full page, any task's `start` fails where it stands with "too many tasks", whether the child is required or optional, and even at the deadline. So an extra that fills the page can make a required task's `start` fail too. Such a `start` starts nothing and takes no place in its group. As with a refused request, an `attempt` can catch it, and otherwise the group fails.

A full page can still clean up. The tasks that are started inside its cleanups, and all the tasks below those, share a second allowance of the same size.

**Run only scripts that you trust,** since the limit doesn't bound these:
- Real time. Each task has its own slices, so 10,000 busy children take 10,000 times as long as one, and can hold the machine for minutes.
- Other memory. A script's lists can be any size. Each child that has finished leaves a result in its open group. A full report has a count for each different reason, and so for each message that the host refuses with.
- The number of pages, and the events that the host hasn't read.

## The limit on omissions
`Options.omissions_per_page` limits the omissions that each report lists. It's 100,000 by default, and at least 1. `report.omissions` has the earliest. `report.unlisted` counts the rest by reason, message included, in the order that each reason was first counted. The limit changes no result, and no other event.

## Other limits
- **`at_least` can take time that the following work needs.** With the settings of its example above, a 186ms cart, a silent extra and a 10ms render fail the page.
- **On a real clock, one endless loop can make other pages time out.** In one trial, a loop of ten additions cost five pages in fifty, and none with `passes_per_slice` at 1,000.
- **A machine may take another's request or page id for its own.** A script may do so with a register from another script of the same name.

## Speed
Canceling takes constant time for each task and scope that it affects, and so does passing on a turn, on average. These times are from bench/main.stet, on one core:

| Work | Time |
|-|-|
| A page of three requests, one of which times out | 0.8 us |
| Starting and canceling a page of four tasks, alone or beside a million waiting tasks | 0.9 us |
| Starting a million children, and timing them out | 0.9 s, and 550 MB |
| A page that lists 100,000 omissions, and counts 13 million more | 3 s, and 9 MB |
| Each child that sleeps in its turn, in a line of a hundred or of a million | 0.15 or 0.25 us |
| An arithmetic instruction | 3 ns |

## What's proved, and what's only tested
The proofs cover any scripts and any series of calls from the host, as long as each call returns. It's only tested that every call does return, with no panic and no endless run. The Builder and the interpreter are only tested too.

The proofs about deadlines say that nothing runs past one. It's only tested that nothing times out before its deadline, apart from one fact about cancellations, under rule 5.

The rules below have the same numbers in NOTES.md and in the code's comments, and runtime/rules.stet has the main claims. A *block* here is a group, an `attempt`, or either half of a `with_cleanup`.

### 1. A page finishes on time
It's proved that once the clock reaches a page's deadline, the page has reported, with a time that's no later. `next_wake` is never after an unfinished page's deadline.

It's only tested that the report has the right result, comes no sooner than it should, and is the page's last event. It's also only tested that loops use up simulated time, and that `next_wake` is after the present.

### 2. No work is left running
It's proved that while a task is unfinished, its group is open, and its parent and its page's root task are unfinished.

It's only tested that the Builder refuses a script whose child could outlive a cleanup.

### 3. Nothing extends a deadline
It's proved that nothing in a child ever has a later deadline than its group or its parent, and that no wait outlasts the block that it's in. A child starts with its group's deadline, or with its own timeout if that ends sooner, and has its group's deadline while it waits for its turn. A group opens with the deadline that its `timeout`, `spare` and `at_least` give it, and never has a later one than it inherits. The arithmetic honors a timeout exactly, and leaves a cleanup its budget, or all the time that there is.

It's only tested that a deadline, once given, stays the same until its child or block ends. It's also only tested that each group, attempt, cleanup and child that waited is given the timeout or budget that its script asked for.

### 4. Only a required child's failure cancels its siblings
It's proved that when a required child ends in failure, all of its siblings are canceled. When an optional one does, nothing is canceled, though a sibling that then gets its turn with no time to run ends at once. A cancellation reaches every task and block below it, other than cleanups.

It's only tested that the host's `cancel`, a win in a `first` and a body's failure each begin a cancellation, with the right reason, and that no other success does. Whether a child is required by default is only tested, and so is the reason that a `first` fails.

### 5. Each abandoned request is canceled once
It's proved that a request has exactly one cancel event if the host hasn't answered it and its task no longer waits for it, and that no other request has any. Canceled work has no request open, outside its cleanups. An answer is accepted just when a task is waiting for it, and `next_event` gives each event once, in order. A cancellation only has the reason "timed out" if the group that it starts from has reached its deadline.

It's only tested that a request has the right contents, including the deadline of its block, and that its answer reaches the script. It's also only tested that a request's own timer ends no sooner than that deadline, and that a cancellation before the deadline gives the right reason. The tests' host checks every cancel event against its request's deadline.

### 6. Canceling spares cleanups, and costs only the tasks affected
It's proved that as a cancellation spreads, it never cancels a cleanup, or anything that isn't inside a block that has already ended.

It's only tested that every cleanup runs. The cost is only tested too. The tasks and blocks that are visited are counted exactly on seven shapes of page, and real times are compared on one.

### 7. Each missing result is reported once
It's proved that when a child ends without a result, one omission is added to its page's, and the earlier ones are kept. If the report has room, the omission is listed with its reason and its time. Otherwise it adds one to its reason's count, and to no other. The same goes for a failure that an `attempt` catches, unless it equals the last one that the attempt remembers, and an attempt adds nothing else. The report has all the omissions and counts that its page has when it ends, and never lists more than `omissions_per_page`.

The omissions for a failed cleanup and for a group's body that timed out are only tested. It's also only tested that no other step loses an omission or changes a count, that each omission names the right task, and that each attempt in each task remembers only its own last failure. Tests alone check the order of the counts, and that the limit changes nothing else.

### 8. A page stays within its limit on tasks
It's proved that no page has more unfinished tasks than `tasks_per_page`, in either its ordinary allowance or its cleanups'. A `start` adds a task if its own page's allowance has room, whatever other pages have. Otherwise it adds none, and fails its block with "too many tasks".

It's only tested that each task counts toward the right allowance, and that a refused `start` takes no place in its group.

### 9. A `gather` fails if a timeout keeps it from starting a required child
The Builder records the place in a `gather`'s body where its required starts end. It's proved that if the body times out before that place, the group is marked as timed out.

It's only tested that the Builder finds the right place, that the group then gives that failure, and that any other `gather` carries on.

### 10. A group runs no more than `at_once` children
It's proved that a group never has more than its `at_once` children that have had a turn and not finished, counting those that are cleaning up.

It's only tested that a group has the `at_once` and `stagger` that its script asked for.

### 11. Turns come in order, and as soon as they're due
It's proved that a turn is only given when it's due, and never while an earlier sibling waits. Between the host's calls, a child is only waiting if an earlier sibling is, its group is full, or the child just before it is running and hasn't had its stagger.

It's only tested that a stagger is counted from the time of the last turn, and that things which happen in one instant come in the right order. The cost of a turn is timed, in lines of a hundred and a million.

### 12. A child whose turn never comes does nothing
It's proved that a child that has had no turn has no request, group or cleanup open. It's gone once its group is decided, is canceled or reaches its deadline, and its page still finishes on time. As it ends it adds one omission, of the kind `:turn`, which no other child has.

It's only tested that the omission has the right reason, and that the child runs none of its script.

### 13. A group leaves its `spare` time
It's proved that a group with no `at_least` opens with a deadline that leaves its `spare`, or all the time that there was. If its task first has to sleep for earlier loop passes, that sleep leaves the same. A group has closed once the clock reaches its deadline, provided that the Builder has nested its cleanups correctly.

It's only tested that the Builder does so, and that it records the `spare` and `at_least` that the script asked for. It's also only tested that the group's deadline stays the same once it has opened, and that what follows the group begins as soon as it closes.

### What's checked as the machine runs
The proofs don't trust the Builder or the interpreter. So the machine checks these as it runs, and panics if one fails:
- A script closes each block that it opens, and none that has an unfinished child.
- A child is only started in a group that's undecided.
- A block that has ended doesn't sleep, make a request or open any block but a cleanup. This check also keeps a child that missed its turn from making a request.

### How it's tested
Besides examples, the tests compare random overlapping pages with two plain models, both with and without turns, `spare` and `at_least`. One model follows the order of events that NOTES.md gives, and has to match every event and omission, in order, in every round. It's also run with limits of one to five tasks, and of one to four omissions. The other knows nothing of that order, and is compared as far as ties allow.

Those pages have no loops. Other random pages do, and check that:
- each cleanup in the page's root task runs once
- a cleanup does just what it would as a page of its own
- a group leaves its spare time
- a group with no time does what it would in a fresh page
- a `gather` whose body times out fails just when it should

How much time slices take is tested only by examples. To run everything, use `stet prove --thorough`, and then `stet test --thorough --scripts`.
