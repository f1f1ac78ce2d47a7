// Work that has a cleanup.

import pagetasks { BuildError, script }

import ./host { Host, play }
import ./scripts { ask_with_delay, holder }

test "a cleanup runs after a success and after a failure" {
  expect play(holder("echo", 5, release_ms: 3)).log
    == ["0 ask echo 5 by 90", "5 ask echo 3 by 15", "8 page 5"]
  expect play(holder("down", 5, release_ms: 3)).log[1..]
    == ["5 ask echo 3 by 15", "8 page failed (refused: down)"]
}

test "work times out early, so that even a stuck cleanup is over by the deadline" {
  expect play(holder("silent", 5, release_ms: 500)).log == [
    "0 ask silent 5 by 90",
    "90 cancel silent 5 (timed out)",
    "90 ask echo 500 by 100",
    "100 cancel echo 500 (timed out)",
    "100 page failed (timed out)",
  ]
}

test "with less time than its budget, a cleanup gets what there is" {
  expect play(holder("echo", 5, release_ms: 3), 4ms).log
    == ["0 ask echo 3 by 4", "3 page failed (timed out)"]
}

test "a cleanup that runs out of time is reported, and the result stands" {
  run = play(holder("echo", 5, release_ms: 500))
  expect run.log.last() == "15 page 5"
  expect run.omission_log() == ["15 a cleanup in holder (timed out)"]
}

test "a group waits for its canceled child's cleanup" {
  loser = holder("silent", 5, release_ms: 3)
  page = script("page", (s, input) => s.first(g => {
    g.start(loser, input)
    g.start(ask_with_delay("winner", "echo", 20), input)
  }))

  expect play(page).log[2..] == [
    "20 cancel silent 5 (canceled: another task succeeded first)",
    "20 ask echo 3 by 30",
    "23 page 20",
  ]
}

test "no cancellation interrupts a cleanup or its children" {
  page = script(
    "page",
    (s, input) => s.with_cleanup(
      10ms,
      _ => input,
      (cleanup, _) => {
        cleanup.all(g => g.start(ask_with_delay("release", "echo", 8), input))
      },
    ),
  )

  var host = Host.new()
  id = host.machine.start(page, :nothing, 1s)
  for time in [1ms, 2ms] {
    host.run_until(time)
    expect host.machine.cancel(id)
  }

  host.run_until(1s)
  expect host.log == ["0 ask echo 8 by 10", "8 page failed (canceled by the host)"]
}

test "children clean up before their parent, each with its whole budget" {
  child = holder("silent", 5, release_ms: 9)
  page = script(
    "page",
    (s, input) => s.with_cleanup(
      20ms,
      body => body.all(g => g.start(child, input)),
      (cleanup, _) => { cleanup.request("echo", cleanup.number(19)) },
    ),
  )

  expect play(page).log == [
    "0 ask silent 5 by 70",
    "70 cancel silent 5 (timed out)",
    "70 ask echo 9 by 80",
    "79 ask echo 19 by 99",
    "98 page failed (timed out)",
  ]
}

test "a cleanup can undo only after a failure, and can't change the result" {
  (service, ending) = each(("echo", "5 page 5"), ("down", "7 page failed (refused: down)"))
  page = script(
    "page",
    (s, _) => s.with_cleanup(
      10ms,
      body => body.request(service, body.number(5)),
      (cleanup, outcome) => {
        cleanup.when(cleanup.is_omitted(outcome), undo => undo.sleep(2ms))
        cleanup.assign(outcome, cleanup.number(0))
      },
    ),
  )

  expect play(page).log.last() == ending
}

test "a cleanup is passed the result of the work" {
  page = script(
    "page",
    (s, _) => s.with_cleanup(
      10ms,
      body => body.request("echo", body.number(5)),
      (cleanup, held) => { cleanup.request("echo", held) },
    ),
  )

  expect play(page).log == ["0 ask echo 5 by 90", "5 ask echo 5 by 15", "10 page 5"]
}

test "a cleanup can't add a child to a group that may have been canceled" {
  expect script("page", (s, input) => s.all(g => {
    g.with_cleanup(
      1ms,
      _ => input,
      (cleanup, _) => cleanup.start(ask_with_delay("a", "echo"), input),
    )
  })) fails BuildError { mistake: :start_outside_group, .. }
}

test "the work before a cleanup can't start a child that would outlive the cleanup" {
  expect script("page", (s, input) => s.all(g => {
    g.with_cleanup(
      1ms,
      body => body.attempt(a => {
        a.start(ask_with_delay("a", "echo"), input)
        input
      }),
      (_, _) => {},
    )
  })) fails BuildError { mistake: :start_outside_group, .. }
}

test "a group can start children again once a cleanup's block is over" {
  page = script("page", (s, input) => s.all(g => {
    g.with_cleanup(1ms, _ => input, (_, _) => {})
    g.start(ask_with_delay("a", "echo", 5), input)
  }))

  expect play(page).log == ["0 ask echo 5 by 100", "5 page [5]"]
}
