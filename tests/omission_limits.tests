// The limit on the omissions that a report lists. Each page has 200ms.

import pagetasks { Options, Script, script }

import ./host { Host, play }
import ./scripts { ask_with_input }

// Each child retries a hedge over a silent service. In its spare time, every try fails at once.
fn retries(children: Int, spare: Duration) -> Script {
  silent = ask_with_input("silent")
  retry = script("retry", (s, input) => {
    is_missing = s.number(1)
    s.repeat_while(
      _ => is_missing,
      pass => {
        outcome = pass.attempt(
          body => body.first(race => {
            for _ in 0..2 { race.start(silent, input) }
          }, stagger: 30ms, spare: spare)
        )

        pass.assign(is_missing, pass.is_omitted(outcome))
      },
    )

    input
  })

  script("page", (s, _) => s.gather(g => {
    for _ in 0..children { g.start(retry, g.number(0)) }
  }))
}

test "by default, retries in an outage list no more than 100,000 omissions" {
  expect play(retries(1, 2ms), 200ms).omissions.size == 100_000
}

test "a report lists the earliest omissions, and counts the rest" {
  limited = play(retries(1, 2ms), 200ms)
  roomy = play(retries(1, 2ms), 200ms, Options { omissions_per_page: 10_000_000 })
  expect limited.log == roomy.log and limited.log.last() == "200 page [<timed out>]"
  expect limited.omissions == roomy.omissions[..100_000]
  expect limited.unlisted == ["{roomy.omissions.size - 100_000} timed out"]
  expect roomy.unlisted.is_empty()
}

test "each page on a machine has the whole limit, and its own counts" {
  limit = each(2, 5)
  unlisted: List<Text> = if limit == 2 { ["1 refused: down", "2 timed out"] } else { [] }
  page = script(
    "page",
    (s, _) => s.gather(g => {
      for _ in 0..3 { g.start(ask_with_input("down"), g.number(5)) }
      for _ in 0..2 { g.start(ask_with_input("silent"), g.number(0)) }
      g.start(ask_with_input("echo"), g.number(2))
    }, 50ms),
  )

  var host = Host.new(Options { omissions_per_page: limit })
  for _ in 0..2 { host.machine.start(page, :nothing, 200ms) }
  host.run_until(200ms)

  outcome = "[<refused: down>, <refused: down>, <refused: down>, <timed out>, <timed out>, 2]"
  paths: List<Text> = [
    "page/down[0]", "page/down[1]", "page/down[2]", "page/silent[3]", "page/silent[4]",
  ]
  expect host.log.last_items(2) == ["50 page {outcome}", "50 page {outcome}"]
  expect host.omissions.map(omission => "{omission.task}") == paths[..limit] + paths[..limit]
  expect host.unlisted == unlisted + unlisted
}

test "messages are counted apart, in the order that each was first counted" {
  page = script("page", (s, input) => {
    for message in ["a", "c", "b", "a", "b", "a", "a"] { s.attempt(body => body.give_up(message)) }
    input
  })

  host = play(page, 200ms, Options { omissions_per_page: 1 })
  expect host.omissions.map(omission => "{omission}") == ["an attempt in page (gave up: a)"]
  expect host.unlisted == ["1 gave up: c", "2 gave up: b", "3 gave up: a"]
}

test "a full report counts every kind of omission" {
  (should_cancel, ending, middle) = each(
    (false, "25 page [<timed out>, <timed out>]", "3 timed out"),
    (true, "15 page failed (canceled by the host)", "2 canceled by the host"),
  )

  page = script("page", (s, _) => {
    for message in ["a", "b"] { s.attempt(body => body.give_up(message)) }
    s.with_cleanup(
      10ms,
      body => body.gather(g => {
        for _ in 0..2 { g.start(ask_with_input("silent"), g.number(0)) }
        g.sleep(1h)
      }, 20ms, at_once: 1),
      (cleanup, _) => { cleanup.request("down", cleanup.number(5)) },
    )
  })

  var host = Host.new(Options { omissions_per_page: 1 })
  id = host.machine.start(page, :nothing, 200ms)
  host.run_until(10ms)
  if should_cancel { expect host.machine.cancel(id) }
  host.run_until(200ms)
  expect host.log.last() == ending
  expect host.omissions.map(omission => "{omission}") == ["an attempt in page (gave up: a)"]
  expect host.unlisted == ["1 gave up: b", middle, "1 refused: down"]
}
