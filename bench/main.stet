// Times the machine on large loads, and panics if one gives the wrong counts, if canceling a page
// gets much slower when there are a million other tasks, if a turn does when a million children
// wait, or if each push copies its list.

import pagetasks { Builder, Machine, Options, Register, Script, Value, script }

const million = 1_000_000
const roomy = Options { tasks_per_page: million + 1, omissions_per_page: million }

data Counts { requests: Int = 0, cancels: Int = 0, omissions: Int = 0, reports: Int = 0 }

// Reads every event. Only the service "quick" answers.
fn Counts.drain(edit self, edit machine: Machine) {
  while machine.next_event() is some(event) {
    match event {
      :request(request) => {
        @requests += 1
        if request.service.value == "quick" { machine.answer(request.id, :number(1)) }
      }
      :cancel(_, _) => @cancels += 1
      :finished(report) => {
        @reports += 1
        @omissions += report.omissions.size
      }
    }
  }
}

fn Counts.check(self, requests: Int, cancels: Int, omissions: Int, reports: Int) {
  if self != (Counts { requests, cancels, omissions, reports }) { panic("wrong counts: {self}") }
}

fn measure(label: Str, count: Int, work: fn()) -> ignorable Duration {
  start = Clock.monotonic()
  work()
  elapsed = Clock.monotonic() - start
  Console.print("{label}: {elapsed.micros() * 1000 / count} ns")
  elapsed
}

fn fetch(service: Str) -> Script { script(service, (s, input) => s.request(service, input)) }

// Starts as many children as its input says.
fn fan_out(child: Script) -> Script {
  script(
    "fan",
    (s, count) => s.gather(group => group.repeat(count, (pass, _) => pass.start(child, count))),
  )
}

fn storefront_pages() {
  (quick, silent) = (fetch("quick"), fetch("silent"))
  page = script("page", (s, input) => s.all(group => {
    group.start(quick, input)
    group.start(quick, input)
    group.start(silent, input, :optional, 10ms)
  }))

  var machine = Machine.new(), counts = Counts {}
  measure("a page of three requests, one timing out, among 1,000 pages", million, () => {
    for _ in 0..million {
      machine.start(page, :nothing, 200ms)
      counts.drain(edit machine)
      machine.advance_to(machine.now() + 10us)
    }

    machine.advance_to(1h)
    counts.drain(edit machine)
  })

  counts.check(3 * million, million, million, million)
}

fn cancel_small_pages(edit machine: Machine, page: Script, label: Str) -> Duration {
  var counts = Counts {}
  elapsed = measure("starting and canceling a page of 4 tasks, {label}", million, () => {
    for _ in 0..million {
      id = machine.start(page, :number(3), 1s)
      machine.cancel(id)
      counts.drain(edit machine)
    }
  })

  counts.check(3 * million, 3 * million, 3 * million, million)
  elapsed
}

fn wide_group() {
  page = fan_out(fetch("silent"))
  var machine = Machine.new(roomy), counts = Counts {}
  alone = cancel_small_pages(edit machine, page, "alone")
  measure("starting each of a million children", million, () => {
    machine.start(page, :number(million), 2s)
    machine.advance_to(1s)
    counts.drain(edit machine)
  })

  crowded = cancel_small_pages(edit machine, page, "beside those")
  if crowded > alone * 20 { panic("canceling pays for tasks that it doesn't affect") }

  measure("timing each of them out", million, () => {
    machine.advance_to(2s)
    counts.drain(edit machine)
  })

  counts.check(million, million, million, 1)
}

// Runs a million children in turn, in groups of `size`. Each sleeps past its stagger.
fn take_turns(size: Int, at_once: Int?, stagger: Duration) -> Duration {
  child = script("nap", (s, input) => {
    s.sleep(1500us)
    input
  })

  page = script(
    "line",
    (s, count) => s.all(group => {
      group.repeat(count, (pass, _) => pass.start(child, count))
    }, none, at_once, stagger),
  )

  var machine = Machine.new(roomy), counts = Counts {}
  setting = if at_once is none { "a stagger" } else { "at_once" }
  elapsed = measure("each child of a line of {size.with_commas()}, with {setting}", million, () => {
    for _ in 0..million / size {
      machine.start(page, :number(size), 1600us * size)
      machine.advance_to(machine.now() + 1600us * size)
      counts.drain(edit machine)
    }
  })

  counts.check(0, 0, 0, million / size)
  elapsed
}

fn long_lines() {
  paces: List<(Int?, Duration)> = [(1, 0s), (none, 1ms)]
  for (at_once, stagger) in paces {
    short = take_turns(100, at_once, stagger)
    if take_turns(million, at_once, stagger) > short * 20 {
      panic("a turn pays for the children that are waiting")
    }
  }

  silent = fetch("silent")
  page = script(
    "stuck",
    (s, count) => s.gather(group => {
      group.repeat(count, (pass, _) => pass.start(silent, count))
    }, at_once: 8),
  )

  var machine = Machine.new(roomy), counts = Counts {}
  measure("lining up each of a million children, and timing it out", million, () => {
    machine.start(page, :number(million), 1s)
    machine.advance_to(1s)
    counts.drain(edit machine)
  })

  counts.check(8, 8, million, 1)
}

fn deep_tree() {
  depth = 200_000
  var page = fetch("silent"), machine = Machine.new(roomy), counts = Counts {}
  for _ in 0..depth { page = fan_out(page) }
  id = machine.start(page, :number(1), 1s)
  measure("canceling each level of a tree 200,000 deep", depth, () => {
    machine.cancel(id)
    counts.drain(edit machine)
  })

  counts.check(1, 1, depth, 1)
}

// It fills its page, and then keeps trying to start more children until it times out.
fn runaway() {
  silent = fetch("silent")
  page = script("runaway", (s, input) => s.gather(group => {
    group.repeat_while(
      top => top.number(1),
      pass => {
        pass.attempt(body => {
          body.start(silent, input)
          input
        })
      },
    )
  }))

  var machine = Machine.new(), counts = Counts {}
  measure("each of a million starts in a runaway page", million, () => {
    machine.start(page, :nothing, 10ms)
    machine.advance_to(10ms)
    counts.drain(edit machine)
  })

  // At the deadline its children end, and its last slice fills the page again, with children that
  // time out at once. The attempt and the rest of the group each add one more omission.
  children = 9999
  counts.check(children, children, 2 * children + 2, 1)
}

// Each child retries a hedge over a silent service. In its spare time, every try fails at once.
fn retrying_page() -> Script {
  silent = fetch("silent")
  retry = script("retry", (s, input) => {
    is_missing = s.number(1)
    s.repeat_while(
      _ => is_missing,
      pass => {
        outcome = pass.attempt(
          body => body.first(race => {
            for _ in 0..2 { race.start(silent, input) }
          }, stagger: 30ms, spare: 20ms)
        )

        pass.assign(is_missing, pass.is_omitted(outcome))
      },
    )

    input
  })

  fan_out(retry)
}

// Returns how many omissions were listed, and how many were counted.
fn outage(page: Script, children: Int, options: Options) -> (Int, Int) {
  var machine = Machine.new(options)
  machine.start(page, :number(children), 200ms)
  machine.advance_to(200ms)
  all_late = Value.of_list(List.filled(children, Value.of_reason(:timed_out)))
  while machine.next_event() is some(event) {
    :finished(report) = event else continue
    if report.outcome != :succeeded(all_late) or report.finished_at != 200ms {
      panic("wrong result")
    }

    if report.unlisted.any(entry => entry.reason != :timed_out) { panic("wrong reason") }
    return (report.omissions.size, report.unlisted.sum(entry => entry.count))
  }

  panic("the page didn't finish")
}

fn flood() {
  page = retrying_page()
  (per_child, unlisted) = outage(page, 1, Options { omissions_per_page: 10 * million })
  if unlisted != 0 { panic("an omission was counted in a report with room") }
  for children in [1, 10] {
    total = children * per_child
    measure("each of {total.with_commas()} omissions in one page", total, () => {
      if outage(page, children, Options {}) != (100_000, total - 100_000) {
        panic("an omission wasn't listed or counted once")
      }
    })
  }
}

fn arithmetic() {
  passes = 50 * million
  sum = script("sum", (s, count) => {
    total = s.number(0)
    s.repeat(count, (pass, index) => pass.assign(total, pass.add(total, index)))
    total
  })

  var machine = Machine.new()
  measure("a loop pass of six instructions", passes, () => {
    machine.start(sum, :number(passes), 1h)
    machine.advance_to(1h)
  })

  some(:finished(report)) = machine.next_event() else panic("the loop didn't finish")
  if report.outcome != :succeeded(:number(passes * (passes - 1) / 2)) { panic("wrong sum") }
}

table Block | label: Str {
  attempt   | "an attempt"
  all       | "an all"
  first     | "a first"
  gather    | "a gather"
}

// Builds a list in a loop, by a block for each item. A group's child gives back what it's given.
fn collect(block: Block, should_give_list: Bool) -> Duration {
  size = 100_000
  idle = script("idle", (_, input) => input)
  page = script("collect", (s, count) => {
    items = s.list([])
    s.repeat(count, (pass, index) => {
      given = if should_give_list { items } else { index }
      _ = match block {
        :attempt => pass.attempt(body => push_and_give(edit body, items, index, given))
        :all => pass.all(g => g.start(idle, push_and_give(edit g, items, index, given)))
        :first => pass.first(g => g.start(idle, push_and_give(edit g, items, index, given)))
        :gather => pass.gather(g => g.start(idle, push_and_give(edit g, items, index, given)))
      }
    })

    s.size_of(items)
  })

  var machine = Machine.new()
  gift = if should_give_list { "the list" } else { "a number" }
  elapsed = measure("pushing an item in {block.label} that gives {gift}", size, () => {
    machine.start(page, :number(size), 200ms)
    machine.advance_to(200ms)
  })

  some(:finished(report)) = machine.next_event() else panic("the loop didn't finish")
  if report.outcome != :succeeded(:number(size)) { panic("wrong size") }
  elapsed
}

fn push_and_give(edit s: Builder, items: Register, item: Register, given: Register) -> Register {
  s.push(items, item)
  given
}

fn long_list() {
  for block in [Block.attempt, :all, :first, :gather] {
    plain = collect(block, false)
    if collect(block, true) > plain * 100 { panic("each push copies the list") }
  }
}

fn main() {
  storefront_pages()
  wide_group()
  long_lines()
  deep_tree()
  runaway()
  flood()
  arithmetic()
  long_list()
}
