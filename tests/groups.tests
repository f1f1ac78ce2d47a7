// What `all`, `first` and `gather` give, cancel and report.

import pagetasks { BuildError, Need, Options, Script, script }

import ./host { Host, play }
import ./scripts { Kind, ask_with_delay, kinds, open_group }

fn group_of(name: Str, kind: Kind, children: [(Script, Need?)], timeout: Duration = 1h) -> Script {
  script(
    name,
    (s, input) => open_group(edit s, kind, g => {
      for (child, need) in children { g.start(child, input, need) }
    }, timeout),
  )
}

// The log, without the requests.
fn endings(page: Script, options: Options = Options {}) -> List<Text> {
  play(page, options: options).log.filter(line => not line.contains(" ask "))
}

test "all asks at once, and keeps the order of starting" {
  page = group_of("page", :all, [
    (ask_with_delay("a", "echo", 30), none),
    (ask_with_delay("b", "echo", 10), none),
  ])
  expect play(page).log == ["0 ask echo 30 by 100", "0 ask echo 10 by 100", "30 page [30, 10]"]
}

test "a required failure cancels its siblings and their children, in any group" {
  inner = group_of("inner", :gather, [(ask_with_delay("c", "echo", 50), none)])
  page = group_of("page", each(kinds), [
    (inner, :optional),
    (ask_with_delay("a", "down", 5), :required),
    (ask_with_delay("b", "echo", 20), :required),
  ])
  expect endings(page) == [
    "5 cancel echo 20 (canceled: a required task failed)",
    "5 cancel echo 50 (canceled: a required task failed)",
    "5 page failed (refused: down)",
  ]
}

test "an optional failure cancels nothing, in any group" {
  kind = each(kinds)
  page = group_of("page", kind, [
    (ask_with_delay("a", "down", 5), :optional),
    (ask_with_delay("b", "echo", 20), none),
  ])
  expect endings(page)
    == [if kind == :first { "20 page 20" } else { "20 page [<refused: down>, 20]" }]
}

test "first cancels the losers" {
  page = group_of("page", :first, [
    (ask_with_delay("a", "echo", 30), :required),
    (ask_with_delay("b", "echo", 10), none),
    (ask_with_delay("c", "down", 1), none),
  ])
  expect endings(page)
    == ["10 cancel echo 30 (canceled: another task succeeded first)", "10 page 10"]
}

test "first fails if nothing succeeds" {
  expect endings(group_of("page", :first, [(ask_with_delay("a", "down", 3), none)]))
    == ["3 page failed (no alternative succeeded)"]
  expect endings(group_of("page", :first, [(ask_with_delay("a", "silent"), none)])).last()
    == "100 page failed (timed out)"
}

test "an empty group ends at once" {
  expect endings(group_of("page", each(:all, :gather), [])) == ["0 page []"]
  expect endings(group_of("page", :first, [])) == ["0 page failed (no alternative succeeded)"]
}

test "at the deadline, gather keeps what has arrived and all fails" {
  children: List<(Script, Need?)> = [
    (ask_with_delay("a", "silent"), none),
    (ask_with_delay("b", "echo", 10), none),
  ]
  expect endings(group_of("page", :gather, children, 40ms))
    == ["40 cancel silent 0 (timed out)", "40 page [<timed out>, 10]"]
  expect endings(group_of("page", :all, children, 40ms))
    == ["40 cancel silent 0 (timed out)", "40 page failed (timed out)"]
}

test "partial results reach the host through groups that share the page's deadline" {
  inner = group_of("inner", :gather, [
    (ask_with_delay("a", "silent"), none),
    (ask_with_delay("b", "echo", 10), none),
  ])
  expect endings(group_of("page", :all, [(inner, :required)])).last()
    == "100 page [[<timed out>, 10]]"
}

test "a child's timeout can shorten its deadline, and can't extend it" {
  leaf = ask_with_delay("leaf", "silent")
  patient = group_of("patient", :all, [(leaf, none)], 1h)
  page = script(
    "page",
    (s, input) => s.gather(g => {
      g.start(patient, input, timeout: 1h)
      g.start(patient, input, timeout: 15ms)
    }, timeout: 60ms),
  )

  expect play(page).log == [
    "0 ask silent 0 by 60",
    "0 ask silent 0 by 15",
    "15 cancel silent 0 (timed out)",
    "60 cancel silent 0 (timed out)",
    "60 page [<timed out>, <timed out>]",
  ]
}

fn staggered(kind: Kind, primary_ms: Int, pause: Duration) -> Script {
  script("page", (s, input) => open_group(edit s, kind, g => {
    g.start(ask_with_delay("primary", "echo", primary_ms), input)
    g.sleep(pause)
    g.start(ask_with_delay("backup", "echo", 5), input)
  }))
}

test "a hedged request only asks the backup if the primary is slow" {
  expect play(staggered(:first, 10, 20ms)).log == ["0 ask echo 10 by 100", "10 page 10"]
  expect play(staggered(:first, 50, 20ms)).log.last() == "25 page 5"
}

test "a body that times out loses nothing that gather has, and fails all" {
  expect endings(staggered(:gather, 10, 1h)) == ["100 page [10]"]
  expect endings(staggered(:all, 10, 1h)) == ["100 page failed (timed out)"]
}

test "a body's failure cancels the group's children" {
  kind = each(kinds)
  page = script("page", (s, input) => open_group(edit s, kind, g => {
    g.start(ask_with_delay("a", "silent"), input)
    g.sleep(3ms)
    g.give_up("no cart")
  }))

  expect endings(page)
    == ["3 cancel silent 0 (canceled: the group's body failed)", "3 page failed (gave up: no cart)"]
}

test "a child that's canceled before it runs asks for nothing" {
  broken = script("broken", (s, _) => s.give_up("no"))
  page = group_of("page", :all, [(broken, none), (ask_with_delay("a", "echo", 1), none)])
  expect play(page).log == ["0 page failed (gave up: no)"]
}

test "canceling a page leaves the others alone" {
  page = group_of("page", :all, [(ask_with_delay("a", "echo", 10), none)])
  var host = Host.new()
  ids = List.filled_by(3, _ => host.machine.start(page, :nothing, 1s))
  host.machine.cancel(ids[1])
  host.run_until(1s)
  expect host.log[3..] == [
    "0 cancel echo 10 (canceled by the host)",
    "0 page failed (canceled by the host)",
    "10 page [10]",
    "10 page [10]",
  ]
}

test "cancellation reaches the bottom of a deep tree" {
  var page = ask_with_delay("leaf", "silent")
  for _ in 0..50_000 { page = group_of("level", :all, [(page, none)]) }
  race = group_of("page", :first, [(page, none), (ask_with_delay("quick", "echo", 1), none)])
  expect endings(race, Options { tasks_per_page: 100_000 })
    == ["1 cancel silent 0 (canceled: another task succeeded first)", "1 page 1"]
}

test "a task can't be started outside a group" {
  expect script("page", (s, input) => {
    s.all(_ => {})
    s.start(ask_with_delay("a", "echo"), input)
    input
  }) fails BuildError { mistake: :start_outside_group, .. }
}

test "each missing result is reported, even if the script drops its group's list" {
  bundle = group_of("bundle", :all, [
    (ask_with_delay("a", "silent"), none),
    (ask_with_delay("b", "down", 5), none),
  ])
  race = group_of("race", :first, [
    (ask_with_delay("c", "echo", 7), none),
    (ask_with_delay("d", "echo", 9), none),
  ])
  page = script("page", (s, input) => {
    s.gather(g => {
      for child in [ask_with_delay("slow", "silent"), bundle, race] { g.start(child, input) }
    })

    input
  })

  expect play(page).omission_log() == [
    "5 page/bundle[1]/b[1] (refused: down)",
    "5 page/bundle[1]/a[0] (canceled: a required task failed)",
    "5 page/bundle[1] (refused: down)",
    "7 page/race[2]/d[1] (canceled: another task succeeded first)",
    "100 page/slow[0] (timed out)",
  ]
}

test "a body that didn't get to start every child is reported" {
  expect play(staggered(:gather, 10, 1h)).omission_log()
    == ["100 the rest of a group in page (timed out)"]
  expect play(staggered(:gather, 10, 1ms)).omissions.is_empty()
}

test "required tasks that share a deadline are each reported as timed out" {
  page = group_of("page", :all, [
    (ask_with_delay("a", "silent"), none),
    (ask_with_delay("b", "silent"), none),
  ])
  expect play(page).omission_log() == ["100 page/a[0] (timed out)", "100 page/b[1] (timed out)"]
}

test "a task whose result is an omission can't win a race" {
  hollow = script("hollow", (s, input) => {
    results = s.gather(g => g.start(ask_with_delay("a", "down", 1), input))
    s.item(results, s.number(0))
  })

  page = group_of("page", :first, [(hollow, none), (ask_with_delay("b", "echo", 9), none)])
  expect endings(page) == ["9 page 9"]
}
