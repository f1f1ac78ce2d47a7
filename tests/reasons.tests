// The reasons that a group gives when something in it times out. Each page has 200ms.

import pagetasks { Builder, Script, script }

import ./host { play }
import ./scripts { ask_with_input, holder }

fn start_echo(edit g: Builder, delay_ms: Int) {
  g.start(ask_with_input("echo"), g.number(delay_ms))
}

fn start_down(edit g: Builder) { g.start(ask_with_input("down"), g.number(5)) }

// A gather that has an extra's result, and whose body then opens a `first`.
fn extra_and_race(race: fn(edit Builder)) -> Script {
  script(
    "page",
    (s, _) => s.gather(g => {
      start_echo(edit g, 2)
      g.first(race)
    }, 50ms),
  )
}

test "a gather keeps its results when a cleanup makes a first time out early" {
  page = extra_and_race(race => race.start(holder(), race.number(0)))
  run = play(page, 200ms)
  expect run.log.last() == "44 page [2]"
  expect run.omission_log()
    == ["44 page/holder[0] (timed out)", "44 the rest of a group in page (timed out)"]
}

test "one child's timeout is enough, whether it was started first or last" {
  is_first = each(true, false)
  page = extra_and_race(race => {
    if not is_first { start_down(edit race) }
    race.start(holder(), race.number(0))
    if is_first { start_down(edit race) }
  })

  expect play(page, 200ms).log.last() == "44 page [2]"
}

test "a first in which nothing timed out still has no success" {
  page = extra_and_race(race => {
    for _ in 0..2 { start_down(edit race) }
  })

  expect play(page, 200ms).log.last() == "5 page failed (no alternative succeeded)"
}

test "a child's own timeout is the reason that a first fails, unless another child succeeds" {
  (service, delay, expected) = each(
    ("down", 5, "20 page failed (timed out)"),
    ("down", 30, "30 page failed (timed out)"),
    ("echo", 30, "30 page 30"),
  )
  page = script("page", (s, _) => s.first(race => {
    race.start(ask_with_input("silent"), race.number(0), timeout: 20ms)
    race.start(ask_with_input(service), race.number(delay))
  }))

  expect play(page, 200ms).log.last() == expected
}

test "a first fails as timed out if its body did, unless an attempt caught that" {
  (is_caught, reason) = each((false, "timed out"), (true, "no alternative succeeded"))
  page = script("page", (s, _) => s.first(race => {
    start_down(edit race)
    outcome = race.attempt(body => body.request("silent", body.number(0)), 2ms)
    if not is_caught { race.fail_if_omitted(outcome) }
  }))

  expect play(page, 200ms).log.last() == "5 page failed ({reason})"
}

test "after a child's timeout, a required child's failure and a body's keep their reasons" {
  is_in_body = each(false, true)
  page = script("page", (s, _) => s.first(race => {
    race.start(ask_with_input("silent"), race.number(0), timeout: 2ms)
    if is_in_body {
      race.request("down", race.number(5))
    } else {
      race.start(ask_with_input("down"), race.number(5), :required)
    }
  }))

  expect play(page, 200ms).log.last() == "5 page failed (refused: down)"
}

// Fails the body that it's in as timed out, at 10ms.
fn lose_short_race(edit g: Builder) {
  g.first(race => race.start(ask_with_input("silent"), race.number(0)), 10ms)
}

test "a body that times out early cancels a healthy child, and doesn't blame it" {
  (timeout, reason) = each((1h, "canceled: the group's body failed"), (10ms, "timed out"))
  page = script(
    "page",
    (s, _) => s.all(g => {
      start_echo(edit g, 30)
      lose_short_race(edit g)
    }, timeout),
  )

  // At a shared deadline, the waits end in the order that they began.
  cancels: List<Text> = ["10 cancel silent 0 (timed out)", "10 cancel echo 30 ({reason})"]
  omissions: List<Text> = ["10 page/silent[0] (timed out)", "10 page/echo[0] ({reason})"]
  is_shared = timeout == 10ms
  run = play(page, 200ms)
  expect run.log[2..4] == if is_shared { cancels.reversed() } else { cancels }
  expect run.log[4..] == ["10 page failed (timed out)"]
  expect run.omission_log() == if is_shared { omissions.reversed() } else { omissions }
}

test "nor does it blame the queue for a child that's waiting for its turn" {
  page = script(
    "page",
    (s, _) => s.gather(g => {
      for _ in 0..2 { start_echo(edit g, 30) }
      lose_short_race(edit g)
      g.start(ask_with_input("echo"), g.number(1), :required)
    }, at_once: 1),
  )

  run = play(page, 200ms)
  expect run.log.last() == "10 page failed (timed out)"
  expect run.omission_log() == [
    "10 page/silent[0] (timed out)",
    "10 page/echo[0] (canceled: the group's body failed)",
    "10 a turn for page/echo[1] (canceled: the group's body failed)",
  ]
}

test "at the group's deadline, a child that has yet to end is canceled as timed out" {
  inner = script("inner", (s, _) => s.gather(g => g.start(ask_with_input("silent"), g.number(0))))
  page = script(
    "page",
    (s, _) => s.all(g => {
      g.start(inner, g.number(0))
      g.sleep(1h)
    }, 10ms),
  )

  expect play(page, 200ms).omission_log()
    == ["10 page/inner[0]/silent[0] (timed out)", "10 page/inner[0] (timed out)"]
}

test "a first fails as timed out if the host answers a child with a timeout" {
  page = script("page", (s, _) => s.first(race => {
    race.start(ask_with_input("proxy"), race.number(3))
    start_down(edit race)
  }))

  run = play(page, 200ms)
  expect run.log == ["0 ask proxy 3 by 200", "0 ask down 5 by 200", "5 page failed (timed out)"]
  expect run.omission_log() == ["3 page/proxy[0] (timed out)", "5 page/down[1] (refused: down)"]
}

test "a timeout that the host answers a body with doesn't blame a healthy child" {
  page = script("page", (s, _) => s.all(g => {
    start_echo(edit g, 30)
    g.request("proxy", g.number(3))
  }))

  expect play(page, 200ms).log == [
    "0 ask proxy 3 by 200",
    "0 ask echo 30 by 200",
    "3 cancel echo 30 (canceled: the group's body failed)",
    "3 page failed (timed out)",
  ]
}

test "an empty first fails as timed out only if it has no time" {
  page = script(
    "page",
    (s, _) => s.list([0s, 1ms].map(timeout => s.attempt(a => a.first(_ => {}, timeout)))),
  )

  run = play(page, 200ms)
  expect run.log == ["0 page [<timed out>, <no alternative succeeded>]"]
  expect run.omission_log()
    == ["0 an attempt in page (timed out)", "0 an attempt in page (no alternative succeeded)"]
}
