// When a task sleeps for its loop passes. No script that runs its children one after another can
// keep the clock from moving. busy_pages.tests tries the same on random pages.

import pagetasks { Builder, Machine, Options, Report, Script, script }

import ./host { Host, play }
import ./scripts { Kind, ask_with_delay, ask_with_input, count_to, open_group, spin, spin_forever }

const small_slices = Options { passes_per_slice: 10, slice_time: 1ms }

fn repeat_child(child: Script, passes: Int) -> Script {
  script("repeat", (s, input) => {
    s.repeat(s.number(passes), (pass, _) => { pass.all(g => g.start(child, input)) })
    input
  })
}

fn report_of(page: Script, timeout: Duration = 100ms) -> Report {
  var machine = Machine.new(small_slices)
  machine.start(page, :nothing, timeout)
  machine.advance_to(timeout)
  some(:finished(report)) = machine.next_event() else panic("a page finishes by its deadline")
  report
}

test "an endless loop times out" {
  page = script("page", (s, input) => {
    spin_forever(edit s)
    input
  })

  expect play(page, 1ms).log == ["1 page failed (timed out)"]
}

test "each slice of a loop takes simulated time" {
  var machine = Machine.new(small_slices)
  machine.start(count_to(35), :nothing, 1s)
  machine.advance_to(1h)
  expect machine.next_event() is some(:finished(report)) and report.finished_at == 3ms
}

test "a task doesn't pay for the passes of the one whose place it took" {
  var machine = Machine.new(small_slices)
  for _ in 0..3 {
    machine.start(count_to(9), :nothing, 1s)
    expect machine.next_event() is some(:finished(report)) and report.finished_at == 0s
  }
}

test "loop passes before a wait don't count against the loop that runs at the deadline" {
  silent = ask_with_delay("a", "silent")
  page = script("page", (s, input) => {
    results = s.gather(g => g.repeat(g.number(6), (pass, _) => pass.start(silent, input)))
    missing = s.number(0)
    s.for_each(
      results,
      (pass, item) => pass.assign(missing, pass.add(missing, pass.is_omitted(item))),
    )
    missing
  })

  expect play(page, options: Options { passes_per_slice: 10 }).log.last() == "100 page 6"
}

test "an endless loop times out promptly, even if its children do the looping" {
  var page = count_to(9000)
  for _ in 0..each(1, 3) { page = repeat_child(page, Int.max_value()) }
  expect play(page, 1ms).log == ["1 page failed (timed out)"]
}

test "a child that takes no time costs its parent its passes, and one more" {
  // With the parent's own pass, 8 makes a slice each time, 3 every second time and 0 every fifth.
  (passes, elapsed) = each((8, 20ms), (3, 10ms), (0, 4ms))
  expect report_of(repeat_child(count_to(passes), 20)).finished_at == elapsed
}

test "an extra that spins, and catches its own timeout, can't hold up the page" {
  spinner = script("spinner", (s, input) => {
    s.repeat_while(
      top => top.number(1),
      pass => {
        pass.attempt(a => {
          spin_forever(edit a)
          input
        })
      },
    )

    input
  })

  page = script("page", (s, input) => s.all(g => {
    g.start(spinner, input, :optional)
    g.start(ask_with_delay("price", "echo", 1), input)
  }))

  expect play(page, 2ms).log == ["0 ask echo 1 by 2", "2 page [<timed out>, 1]"]
}

test "a tree of tasks that has no loop times out too" {
  var page = count_to(0)
  for _ in 0..60 {
    page = script("twice", (s, input) => {
      s.all(g => g.start(page, input))
      s.all(g => g.start(page, input))
    })
  }

  expect report_of(page).outcome == :failed(:timed_out)
}

test "a group that has to wait for a slice still runs, once" {
  page = script("page", (s, input) => {
    s.all(g => g.start(count_to(9), input))
    s.all(g => g.start(ask_with_delay("a", "echo", 5), input))
  })

  expect play(page, options: small_slices).log == ["1 ask echo 5 by 100", "6 page [5]"]
}

test "an extra that spins until the deadline leaves its parent a whole slice there" {
  // After a pause until the deadline, the parent runs there before its child does.
  pause = each(0s, 100ms)
  page = script("page", (s, input) => {
    results = s.gather(g => {
      g.start(count_to(Int.max_value()), input)
      g.sleep(pause)
    })

    spin(edit s, 9)
    results
  })

  expect "{report_of(page).outcome}" == "[<timed out>]"
}

test "at the deadline, a task that has used its slice can still open a group" {
  page = script("page", (s, input) => {
    s.sleep(100ms)
    s.gather(g => g.repeat(g.number(6), (pass, _) => pass.start(count_to(0), input)))
    s.size_of(s.gather(g => g.start(count_to(0), input)))
  })

  expect report_of(page).outcome == :succeeded(:number(1))
}

test "a tree of tasks times out even if it grows only in cleanups, and even if they fail" {
  should_fail = each(false, true)
  var page = count_to(0)
  for _ in 0..60 {
    page = script("twice", (s, input) => {
      for _ in 0..2 {
        s.with_cleanup(
          1h,
          _ => input,
          (cleanup, _) => {
            cleanup.all(g => g.start(page, input))
            if should_fail { cleanup.give_up("no") }
          },
        )
      }

      input
    })
  }

  expect report_of(page).finished_at == 100ms
}

test "work that spins until it times out leaves its cleanup the whole budget" {
  page = script(
    "page",
    (s, input) => s.with_cleanup(
      1ms,
      body => {
        spin_forever(edit body)
        input
      },
      (cleanup, _) => {
        cleanup.all(g => g.start(ask_with_delay("release", "echo"), input))
      },
    ),
  )

  var host = Host.new(Options { slice_time: each(1ms, 100us) })
  host.machine.start(page, :nothing, 3ms)
  host.run_until(2ms)
  expect host.log.first() == "2 ask echo 0 by 3"
  host.run_until(3ms)
  expect host.omissions.is_empty()
}

test "a cleanup that uses up its task's slice sleeps it off afterward, within its budget" {
  (passes, budget, elapsed) = each((4, 5ms, 0s), (5, 5ms, 1ms), (5, 200us, 200us), (9, 0s, 0s))
  report = report_of(script("page", (s, input) => {
    spin(edit s, 5)
    s.with_cleanup(budget, _ => input, (c, _) => spin(edit c, passes))
  }))

  expect report.finished_at == elapsed
  expect report.outcome == :succeeded(:nothing) and report.omissions.is_empty()
}

test "passes before a cleanup are forgotten once it has waited" {
  page = script("page", (s, input) => {
    spin(edit s, 9)
    s.with_cleanup(5ms, _ => input, (cleanup, _) => cleanup.sleep(2ms))
    spin(edit s, 9)
    input
  })

  expect report_of(page).finished_at == 2ms
}

test "a cleanup with no loop and no child doesn't sleep off its work's slice" {
  page = script(
    "page",
    (s, input) => s.with_cleanup(
      5ms,
      body => body.all(g => g.start(count_to(9), input)),
      (_, _) => {},
    ),
  )
  expect report_of(page).finished_at == 0s
}

test "a failed cleanup is reported before its sleep, which a cancellation doesn't cut short" {
  (should_cancel, ending) =
    each((false, "1 page 7"), (true, "1 page failed (canceled by the host)"))
  page = script("page", (s, _) => {
    spin(edit s, 5)
    s.with_cleanup(
      5ms,
      body => body.number(7),
      (cleanup, _) => {
        spin(edit cleanup, 5)
        cleanup.give_up("no")
      },
    )
  })

  var host = Host.new(small_slices)
  id = host.machine.start(page, :nothing, 200ms)
  host.run_until(500us)
  if should_cancel { expect host.machine.cancel(id) }
  host.run_until(200ms)
  expect host.log == [ending]
  expect host.omissions.map(omission => "{omission.at} {omission}")
    == ["0s a cleanup in page (gave up: no)"]
}

test "the sleep before a group takes none of its spare time, unless it has an at_least" {
  (pause, at_least, end) = each(
    (78ms, 0s, 79ms),
    (79500us, 0s, 80ms),
    (80ms, 0s, 80ms),
    (99500us, 0s, 99500us),
    (82ms, 5ms, 83ms),
  )

  report = report_of(script("page", (s, input) => {
    s.sleep(pause)
    s.all(g => g.start(count_to(9), input))
    s.size_of(s.gather(g => g.start(count_to(0), input), spare: 20ms, at_least: at_least))
  }))

  expect report.finished_at == end and report.outcome == :succeeded(:number(1))
}

test "the sleep before a group with no spare can still time out" {
  page = script("page", (s, input) => {
    s.sleep(99500us)
    s.all(g => g.start(count_to(9), input))
    s.gather(_ => {})
  })

  expect report_of(page).outcome == :failed(:timed_out)
}

test "a tree of tasks times out even if its groups have spare time" {
  // It ends between the deadlines of its innermost and outermost groups.
  (spare, at_least, innermost, outermost) =
    each((1us, 0s, 99940us, 99999us), (1h, 1h, 100ms, 100ms))
  var page = count_to(0)
  for _ in 0..60 {
    page = script("twice", (s, input) => {
      for _ in 0..2 {
        s.gather(g => g.start(page, input), spare: spare, at_least: at_least)
      }

      input
    })
  }

  expect innermost <= report_of(page).finished_at <= outermost
}

test "a group with no time has one whole slice, and no more" {
  (passes, outcome) = each((9, "[]"), (10, "failed (timed out)"))
  page = script("page", (s, _) => {
    spin(edit s, 9)
    s.all(g => spin(edit g, passes), 0s)
  })

  expect "{report_of(page).outcome}" == outcome
}

type Earlier = busy_children | own_passes

fn compute(edit s: Builder, earlier: Earlier) {
  row = count_to(50)
  match earlier {
    :busy_children => s.all(g => g.repeat(g.number(200), (pass, index) => pass.start(row, index)))
    :own_passes => spin(edit s, 9999)
  }
}

fn start_extras_in_loop(edit g: Builder) {
  g.repeat(g.number(3), (pass, _) => pass.start(ask_with_input("echo"), pass.number(2), :optional))
}

test "a loop in a group that has no time starts every extra, whatever was computed before it" {
  (earlier, timeout, spare) = each(
    (Earlier.busy_children, 1h, 20ms),
    (Earlier.own_passes, 1h, 20ms),
    (Earlier.own_passes, 0s, 0s),
  )

  kind = each(Kind.gather, :all)
  page = script("page", (s, _) => {
    s.request("echo", s.number(182))
    compute(edit s, earlier)
    extras = open_group(edit s, kind, start_extras_in_loop, timeout, spare: spare)
    s.request("echo", s.number(10))
    extras
  })

  run = play(page, 200ms)
  expect run.log == [
    "0 ask echo 182 by 200",
    "182 ask echo 10 by 200",
    "192 page [<timed out>, <timed out>, <timed out>]",
  ]
  expect run.omissions.map(omission => "{omission.at} {omission}")
    == List.filled_by(3, position => "182ms page/echo[{position}] (timed out)")
}

test "the passes of a group with no time, and of its children, count toward its task's" {
  // With 4 before the group and 1 after, 3 passes and two children make a slice.
  (passes, elapsed) = each((2, 0s), (3, 1ms))
  page = script("page", (s, input) => {
    spin(edit s, 4)
    s.gather(g => {
      spin(edit g, passes)
      for _ in 0..2 { g.start(count_to(0), input) }
    }, 0s)

    spin(edit s, 1)
    input
  })

  expect report_of(page).finished_at == elapsed
}

test "the sleep before a group is the same if its timeout is zero" {
  page = script("page", (s, input) => {
    s.all(g => g.start(count_to(9), input))
    s.gather(_ => {}, 0s)
  })

  expect report_of(page).finished_at == 1ms
}

fn nest_endless_loops(edit s: Builder, depth: Int) {
  s.repeat_while(
    top => top.number(1),
    pass => {
      if depth > 0 { pass.gather(g => nest_endless_loops(edit g, depth - 1), 0s) }
    },
  )
}

test "endless loops time out, even if each is in a group with no time inside another" {
  report = report_of(script("page", (s, input) => {
    nest_endless_loops(edit s, 30)
    input
  }))

  expect report.outcome == :failed(:timed_out) and report.finished_at == 100ms
}

test "the passes of a group with no time count toward its cleanup's, and then its task's" {
  (passes, elapsed) = each((3, 0s), (4, 1ms))
  page = script("page", (s, _) => {
    spin(edit s, 3)
    s.with_cleanup(
      5ms,
      body => body.number(7),
      (cleanup, _) => {
        spin(edit cleanup, 3)
        cleanup.gather(g => spin(edit g, passes), 0s)
      },
    )
  })

  report = report_of(page, 200ms)
  expect report.outcome == :succeeded(:number(7)) and report.finished_at == elapsed
  expect report.omissions.is_empty()
}
