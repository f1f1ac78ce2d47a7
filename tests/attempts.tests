// What an `attempt` catches, and what it reports.

import pagetasks { Reason, Script, Value, script }

import ./host { Host, play }
import ./scripts { ask_with_delay }

test "a script can fall back after a refusal or a timeout of its own" {
  (service, ending) = each(("echo", "5 page 5"), ("down", "6 page 1"), ("silent", "21 page 1"))
  page = script("page", (s, _) => {
    live = s.attempt(a => a.request(service, a.number(5)), timeout: 20ms)
    s.choose(s.is_omitted(live), cached => cached.request("echo", cached.number(1)), _ => live)
  })

  expect play(page).log.last() == ending
}

test "a caught failure can be raised again" {
  page = script("page", (s, input) => {
    s.fail_if_omitted(s.attempt(a => a.request("echo", a.number(1))))
    s.fail_if_omitted(s.attempt(a => a.request("down", a.number(2))))
    input
  })

  expect play(page).log.last() == "3 page failed (refused: down)"
}

test "catching a timeout buys no more time" {
  page = script("page", (s, _) => {
    s.attempt(a => a.request("silent", a.number(0)), timeout: 1h)
    s.attempt(a => a.request("echo", a.number(0)))
  })

  expect play(page).log
    == ["0 ask silent 0 by 100", "100 cancel silent 0 (timed out)", "100 page failed (timed out)"]
}

fn retry_forever(child: Script) -> Script {
  script("retry", (s, input) => {
    s.repeat_while(
      top => top.number(1),
      pass => { pass.attempt(a => a.all(g => g.start(child, input))) },
    )

    input
  })
}

test "a cancellation can't be caught" {
  var host = Host.new()
  id = host.machine.start(retry_forever(ask_with_delay("a", "silent")), :nothing, 1s)
  host.machine.cancel(id)
  host.run_until(1s)
  expect host.log[1..]
    == ["0 cancel silent 0 (canceled by the host)", "0 page failed (canceled by the host)"]
  expect host.omissions.map(omission => "{omission}") == ["retry/a[0] (canceled by the host)"]
}

test "nested retry loops end at the deadline" {
  var page = ask_with_delay("a", "silent")
  for _ in 0..8 { page = retry_forever(page) }
  expect play(page).log
    == ["0 ask silent 0 by 100", "100 cancel silent 0 (timed out)", "100 page failed (timed out)"]
}

test "a child that's started inside an attempt has its group's deadline, and outlives the attempt" {
  page = script(
    "page",
    (s, input) => s.all(g => {
      g.attempt(a => {
        a.start(ask_with_delay("a", "echo", 30), input)
        a.request("silent", a.number(0))
      }, timeout: 10ms)
    }, timeout: 60ms),
  )

  expect play(page).log == [
    "0 ask silent 0 by 10",
    "0 ask echo 30 by 60",
    "10 cancel silent 0 (timed out)",
    "30 page [30]",
  ]
}

test "a caught failure is reported, and a retry loop reports it once" {
  page = script("page", (s, _) => {
    s.repeat(s.number(3), (pass, _) => {
      pass.attempt(a => a.request("down", a.number(0)))
      pass.sleep(10ms)
    })

    s.attempt(a => a.request("cart", a.number(0)), 20ms)
    s.number(0)
  })

  run = play(page, 200ms)
  expect run.log.last() == "50 page 0"
  expect run.omission_log()
    == ["0 an attempt in page (refused: down)", "50 an attempt in page (timed out)"]
}

test "an attempt whose body merely gives an omission reports nothing" {
  page = script("page", (s, _) => s.list([s.attempt(a => a.constant(Value.of_reason(:timed_out)))]))
  run = play(page)
  expect run.log == ["0 page [<timed out>]"]
  expect run.omissions.is_empty()
}

test "an attempt in a canceled task's cleanup reports what it catches" {
  loser = script(
    "loser",
    (s, _) => s.with_cleanup(
      10ms,
      body => body.attempt(a => a.request("silent", a.number(0))),
      (cleanup, _) => { cleanup.attempt(a => a.request("down", a.number(2))) },
    ),
  )

  page = script("page", (s, input) => s.first(g => {
    g.start(loser, input)
    g.start(ask_with_delay("winner", "echo", 5), input)
  }))

  expect play(page).omission_log() == [
    "7 an attempt in page/loser[0] (refused: down)",
    "7 page/loser[0] (canceled: another task succeeded first)",
  ]
}

test "an attempt catches a failure after its cleanups, unless it's canceled first" {
  page = script("page", (s, input) => {
    s.attempt(a => a.with_cleanup(10ms, body => body.give_up("no"), (c, _) => c.sleep(5ms)))
    input
  })

  expect play(page).omission_log() == ["5 an attempt in page (gave up: no)"]

  var host = Host.new()
  host.machine.cancel(host.machine.start(page, :nothing, 1s))
  host.run_until(1s)
  expect host.log == ["5 page failed (canceled by the host)"] and host.omissions.is_empty()
}

type Ending = success | timeout | down | busy

table failure_for(ending: Ending) -> Reason? {
  :success => none
  :timeout => Reason.timed_out
  :down    => Reason.refused("down")
  :busy    => Reason.refused("busy")
}

test "each attempt in each task reports just the failures that differ from its last" (
  endings: List<Ending>,
) {
  values = endings.map(
    ending => failure_for(ending).map(reason => Value.of_reason(reason)) else Value.nothing
  )
  retrier = script("retrier", (s, input) => {
    s.for_each(s.constant(Value.of_list(values)), (pass, value) => {
      for _ in 0..2 {
        pass.attempt(a => {
          a.fail_if_omitted(value)
          value
        })
      }
    })

    input
  })

  // The second child takes the place in the machine that the first has left.
  page = script("page", (s, input) => s.all(g => {
    g.start(retrier, input)
    g.sleep(1ms)
    g.start(retrier, input)
  }))

  var changes = endings.filter_map(failure_for), expected = List<Text>()
  changes.dedup()
  for child in 0..2 {
    for reason in changes {
      expected.grow_by(2, "{child} an attempt in page/retrier[{child}] ({reason})")
    }
  }

  expect play(page).omission_log() == expected
}
