// The limit on a page's unfinished tasks, and its second allowance for cleanups.

import pagetasks { Builder, Options, Script, script }

import ./host { Host, play }
import ./scripts { ask_with_delay, ask_with_input }

const four = Options { tasks_per_page: 4 }

fn start_prices(edit g: Builder, count: Int) {
  for _ in 0..count { g.start(ask_with_delay("price", "prices"), g.number(0)) }
}

fn prices(name: Str, count: Int) -> Script {
  script(name, (s, _) => s.all(g => start_prices(edit g, count)))
}

test "a page can have as many tasks as its limit, whatever other pages have" {
  pages = each(1, 2)
  var host = Host.new(four)
  for _ in 0..pages { host.machine.start(prices("page", 3), :nothing, 200ms) }
  expect host.machine.task_count() == 4 * pages
  host.run_until(200ms)
  expect host.log[3 * pages..] == List.filled(pages, "0 page [2400, 2400, 2400]")
}

test "a finished task leaves room for another" {
  page = script("page", (s, _) => {
    results = s.list([])
    s.repeat(s.number(100), (pass, _) => pass.push(results, pass.all(g => start_prices(edit g, 3))))
    results
  })

  expected = List.filled(100, "[2400, 2400, 2400]").join(", ")
  expect play(page, 200ms, four).log.last() == "0 page [{expected}]"
}

test "a start that would pass the limit fails its group" {
  run = play(prices("page", 4), 200ms, four)
  expect run.log == ["0 page failed (too many tasks)"]
  expect run.omission_log()
    == List.filled_by(3, place => "0 page/price[{place}] (canceled: the group's body failed)")
}

test "with a limit of one, a page has only its root" {
  one = Options { tasks_per_page: 1 }
  expect play(ask_with_delay("page", "prices"), 200ms, one).log.last() == "0 page 2400"
  expect play(prices("page", 1), 200ms, one).log == ["0 page failed (too many tasks)"]
}

test "by default, a runaway extra fails once its page has 10,000 tasks" {
  sleeper = script("sleeper", (s, input) => {
    s.sleep(1s)
    input
  })

  runaway = script("runaway", (s, input) => s.gather(g => {
    g.repeat_while(top => top.number(1), pass => pass.start(sleeper, input))
  }))

  page = script("page", (s, input) => s.all(g => {
    start_prices(edit g, 1)
    g.start(runaway, input, :optional)
  }))

  run = play(page, 200ms)
  expect run.log == ["0 ask prices 0 by 200", "0 page [2400, <too many tasks>]"]
  expect run.omission_log().count(line => line.contains("/sleeper[")) == 9997
}

test "an attempt can catch a refused start, which takes no place in its group" {
  page = script("page", (s, input) => s.gather(g => {
    g.repeat(g.number(5), (pass, _) => {
      pass.attempt(a => {
        start_prices(edit a, 1)
        input
      })
    })
  }))

  run = play(page, 200ms, four)
  expect run.log.last() == "0 page [2400, 2400, 2400]"
  expect run.omission_log() == ["0 an attempt in page (too many tasks)"]
}

// Sleeps 10ms, and then opens an `all` in a cleanup whose budget is 5ms.
fn releaser(release: fn(edit Builder)) -> Script {
  script(
    "releaser",
    (s, input) => s.with_cleanup(
      5ms,
      body => {
        body.sleep(10ms)
        input
      },
      (cleanup, _) => { cleanup.all(release) },
    ),
  )
}

// Its children are `releasers`, and then enough that never answer to fill a page of four.
fn full_page(releasers: [Script]) -> Script {
  script("page", (s, input) => s.gather(g => {
    for child in releasers { g.start(child, input) }
    for _ in releasers.size..3 { g.start(ask_with_delay("similar", "recommendations"), input) }
  }))
}

fn asked_prices(run: Host) -> List<Text> { run.log.filter(line => line.contains(" ask prices ")) }

test "a full page's cleanup has an allowance of the same size" {
  fits = full_page([releaser(g => start_prices(edit g, 4))])
  expect asked_prices(play(fits, 200ms, four)) == List.filled(4, "10 ask prices 0 by 15")

  overflows = full_page([releaser(g => start_prices(edit g, 5))])
  run = play(overflows, 200ms, four)
  expect asked_prices(run).is_empty()
  expect run.log.last() == "200 page [nothing, <timed out>, <timed out>]"
  expect run.omission_log().has("10 a cleanup in page/releaser[0] (too many tasks)")
}

test "the tasks below a cleanup's children use its allowance too" {
  (count, asked) = each((3, 3), (4, 0))
  page = full_page([releaser(g => g.start(prices("release", count), g.number(0)))])
  expect asked_prices(play(page, 200ms, four)).size == asked
}

test "a page's cleanups share one allowance" {
  page = full_page(List.filled(2, releaser(g => start_prices(edit g, 3))))
  run = play(page, 200ms, four)
  expect asked_prices(run).size == 3
  expect run.omission_log().has("10 a cleanup in page/releaser[1] (too many tasks)")
}

test "a canceled task counts until it has finished" {
  (pause, ending) = each((3ms, "6 page failed (too many tasks)"), (7ms, "7 page [1, 2400, 2400]"))

  // The loser is canceled at 1ms, and cleans up until 6ms.
  race = script("race", (s, input) => s.first(g => {
    g.start(releaser(release => release.sleep(5ms)), input)
    g.start(ask_with_delay("winner", "echo", 1), input)
  }))

  page = script("page", (s, input) => s.all(g => {
    g.start(race, input)
    g.sleep(pause)
    start_prices(edit g, 2)
  }))

  expect play(page, 200ms, four).log.last() == ending
}

test "a group with no time doesn't use the cleanups' allowance" {
  page = script("page", (s, _) => s.gather(g => start_prices(edit g, 4), 0s))
  expect play(page, 200ms, four).log == ["0 page failed (too many tasks)"]
}

test "a group with no time does use the cleanups' allowance if it's in a cleanup" {
  starts = each(2, 3)
  page = script("page", (s, input) => s.all(g => {
    g.start(ask_with_input("echo"), g.number(20))
    g.with_cleanup(
      5ms,
      _ => input,
      (cleanup, _) => {
        cleanup.gather(late => {
          for _ in 0..starts { late.start(ask_with_input("echo"), late.number(1)) }
        }, 0s)
      },
    )
  }))

  two = Options { tasks_per_page: 2 }
  var expected: List<Text> = ["0 page/echo[0] (timed out)", "0 page/echo[1] (timed out)"]
  if starts == 3 { expected.push("0 a cleanup in page (too many tasks)") }
  run = play(page, 200ms, two)
  expect run.log == ["0 ask echo 20 by 200", "20 page [20]"]
  expect run.omission_log() == expected
}
