import pagetasks { Machine, Options, Script, script }

import ./host { Host, fetch, play }

test "a script can fall back after a refusal or a timeout of its own" {
  (service, ending) = each(("echo", "5 page 5"), ("down", "6 page 1"), ("silent", "21 page 1"))
  page = script("page", (s, _) => {
    live = s.attempt(a => a.request(service, a.number(5)), timeout: 20ms)
    s.choose(s.is_omitted(live), cached => cached.request("echo", cached.number(1)), _ => live)
  })

  expect play(page).last() == ending
}

test "a caught failure can be raised again" {
  page = script("page", (s, input) => {
    s.fail_if_omitted(s.attempt(a => a.request("echo", a.number(1))))
    s.fail_if_omitted(s.attempt(a => a.request("down", a.number(2))))
    input
  })

  expect play(page).last() == "3 page failed (refused: down)"
}

test "catching a timeout buys no more time" {
  page = script("page", (s, _) => {
    s.attempt(a => a.request("silent", a.number(0)), timeout: 1h)
    s.attempt(a => a.request("echo", a.number(0)))
  })

  expect play(page)
    == ["0 ask silent 0 by 100", "100 cancel silent 0 (timed out)", "100 page failed (timed out)"]
}

fn retry_forever(child: Script) -> Script {
  script("retry", (s, input) => {
    s.repeat_while(
      top => top.number(1),
      pass => { pass.attempt(a => a.all(g => g.start(child, input))) },
    )

    input
  })
}

test "a cancellation can't be caught" {
  var host = Host.new()
  id = host.machine.start(retry_forever(fetch("a", "silent")), :nothing, 1s)
  host.machine.cancel(id)
  host.run_until(1s)
  expect host.log[1..]
    == ["0 cancel silent 0 (canceled by the host)", "0 page failed (canceled by the host)"]
}

test "nested retry loops end at the deadline" {
  var page = fetch("a", "silent")
  for _ in 0..8 { page = retry_forever(page) }
  expect play(page)
    == ["0 ask silent 0 by 100", "100 cancel silent 0 (timed out)", "100 page failed (timed out)"]
}

test "an extra that spins, and catches its own timeout, can't hold up the page" {
  spinner = script("spinner", (s, input) => {
    s.repeat_while(
      top => top.number(1),
      pass => {
        pass.attempt(a => {
          a.repeat_while(top => top.number(1), _ => {})
          input
        })
      },
    )

    input
  })

  page = script("page", (s, input) => s.all(g => {
    g.start(spinner, input, :optional)
    g.start(fetch("price", "echo", 1), input)
  }))

  expect play(page, 2ms) == ["0 ask echo 1 by 2", "2 page [<timed out>, 1]"]
}

test "a child that's started inside an attempt has its group's deadline, and outlives the attempt" {
  page = script(
    "page",
    (s, input) => s.all(g => {
      g.attempt(a => {
        a.start(fetch("a", "echo", 30), input)
        a.request("silent", a.number(0))
      }, timeout: 10ms)
    }, timeout: 60ms),
  )

  expect play(page) == [
    "0 ask silent 0 by 10",
    "0 ask echo 30 by 60",
    "10 cancel silent 0 (timed out)",
    "30 page [30]",
  ]
}
