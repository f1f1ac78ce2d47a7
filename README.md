# pagetasks

A bytecode runtime with nested task groups, inherited deadlines and orderly cancellation, as a Stet package. A storefront page can ask for prices, stock and recommendations at once, drop the slow extras, and finish on time with no work left running.

The machine does no input or output, and its clock is simulated. Your program, the *host*, answers its requests and moves its clock.

Add it to a project with `stet add PATH shop/pagetasks`, and then:

```stet
import shop/pagetasks { Machine, Value, script }

fn main() {
  price = script("price", (s, product) => s.request("prices", product))
  similar = script("similar", (s, product) => s.request("recommendations", product))
  page = script("page", (s, product) => s.all(group => {
    group.start(price, product)
    group.start(similar, product, need: :optional, timeout: 50ms)
  }))

  var machine = Machine.new()
  machine.start(page, Value.of_text("teapot"), 200ms)
  loop {
    while machine.next_event() is some(event) {
      match event {
        // Here prices answers at once, and recommendations never does.
        :request(request) => if request.service.value == "prices" {
          machine.answer(request.id, :number(2400))
        }
        :cancel(_, reason) => Console.print("stop a request: {reason}")
        :finished(report) => {
          Console.print("{report.outcome} at {report.finished_at}")
          for omission in report.omissions { Console.print("omitted {omission}") }
        }
      }
    }

    machine.advance_to(machine.next_wake() else break)
  }
}
```
```text
stop a request: timed out
[2400, <timed out>] at 50ms
omitted page/similar[1] (timed out)
```

demo/main.stet adds a hedged request, a cleanup, and a host whose services take time. Build it with `stet build demo/main.stet -o tmp/demo`.

## Scripts
`script(name, body)` calls `body` once with a Builder, whose calls add instructions and return Registers. A value is nothing, a number, a string, a list, or an *omission*, which holds the reason that a result is missing.

| Call | What it gives |
|-|-|
| `all(body, timeout)` | A list of every child's result. Children are required by default. |
| `first(body, timeout)` | The first success. The rest are canceled. Children are optional by default. |
| `gather(body, timeout)` | A list of whatever arrived by the deadline, with omissions for the rest. Children are optional by default. |
| `start(script, input, need, timeout)` | Starts a child in the innermost group. |
| `request(service, argument)`, `sleep(span)` | Waits for the host's answer, or for the clock. |
| `attempt(body, timeout)` | The body's result, or an omission if it fails. It can't catch a cancellation. |
| `with_cleanup(budget, body, cleanup)` | The body's result. The cleanup runs however the body ends, can't be canceled, and has `budget` to finish. The body times out that much early. |
| `give_up(message)`, `fail_if_omitted(value)` | Fails. |
| `constant`, `number`, `string`, `list`, `variable`, `assign`, `item`, `size_of`, `push` | Values and lists. |
| `add`, `subtract`, `multiply`, `divide`, `less`, `equal`, `is_omitted` | Arithmetic and tests. A fault, such as an overflow, fails only the task. |
| `when`, `choose`, `repeat`, `repeat_while`, `for_each` | Branches and loops. |

`timeout` and `need` can be left out. Computing takes no simulated time, except that 10,000 loop passes in a row cost a task 100us (see `Options`), so an endless loop times out too. A child that ends at the time that it started adds its passes, and one more, to its parent's. But tasks that run side by side each get their own 10,000, and there's no limit on a script's memory or on how many tasks it starts, so run only scripts that you trust.

## The host
One Machine runs any number of pages. Call `start`, `answer`, `refuse`, `cancel` or `advance_to`, and then read `next_event` until it gives none. An answer that comes too late is ignored, and the call returns false. To follow a real clock, advance to the present before each call, and wait no later than `next_wake`. A negative timeout, or moving the clock backward, panics.

## Speed
Canceling takes constant time for each task and scope that it affects. These times are from bench/main.stet, on one core:

| Work | Time |
|-|-|
| A page of three requests, one of which times out | 0.8 us |
| Starting and canceling a page of four tasks, alone or beside a million waiting tasks | 0.9 us |
| Starting a million children, and timing them out | 0.9 s, and 460 MB |
| An arithmetic instruction | 3 ns |

## What's proved, and what's tested
Proved:
- The two functions that work out an inner deadline never give one later than the deadline that they're passed. They honor a timeout exactly, and leave a cleanup its budget, or all the time that there is.
- The table that groups consult says that a required failure fails any group, that an optional one fails none, and that a success ends only a `first`.
- Canceling an open request adds one event, which is its cancel, and canceling any other adds none. A request that's been answered or canceled is never open again.

Checked as the machine runs: no group closes while it has an unfinished child.

Only tested: that the machine uses those parts correctly, so that pages finish on time, cancellation reaches the right tasks, cleanups run, every abandoned request is canceled, and every omission is reported. Besides examples, random overlapping pages are compared with a plain model. Where the order of simultaneous events could change what happens, they're checked only for finishing on time, leaving nothing running and canceling each request once. The interpreter, the timers and the cost of canceling are also only tested.
