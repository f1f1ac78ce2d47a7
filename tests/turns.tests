// Groups whose children take turns. Each page has 200ms.

import pagetasks { BuildError, Builder, Options, Script, Value, script }

import ./host { Host, play }
import ./scripts { Kind, ask_with_delay, ask_with_input, holder, kinds, open_group }

fn start_echoes(edit g: Builder, delays: [Int]) {
  g.for_each(g.list(delays.map(delay => g.number(delay))), (pass, delay) => {
    pass.start(ask_with_input("echo"), delay)
  })
}

test "each child begins as soon as there's room" {
  page = script("page", (s, _) => s.all(g => start_echoes(edit g, [50, 10, 20, 40, 5]), at_once: 2))
  run = play(page, 200ms)
  expect run.log == [
    "0 ask echo 50 by 200",
    "0 ask echo 10 by 200",
    "10 ask echo 20 by 200",
    "30 ask echo 40 by 200",
    "50 ask echo 5 by 200",
    "70 page [50, 10, 20, 40, 5]",
  ]
  expect run.omissions.is_empty()
}

test "a script whose at_once is less than 1 isn't built" {
  (at_once, kind) = (each(0, -1, Int.min_value()), each(kinds))
  expect script(
    "page",
    (s, _) => open_group(edit s, kind, _ => {}, at_once: at_once),
  ) fails BuildError { mistake: :at_once_below_one, .. }
}

test "the children that are still waiting at the deadline time out, and ask for nothing" {
  (kind, outcome) = each(
    (Kind.gather, "[20, <timed out>, <timed out>, <timed out>]"),
    (Kind.all, "failed (timed out)"),
  )

  page = script(
    "page",
    (s, _) => open_group(edit s, kind, g => start_echoes(edit g, [20, 40, 5, 5]), 50ms, at_once: 1),
  )

  run = play(page, 200ms)
  expect run.log == [
    "0 ask echo 20 by 50",
    "20 ask echo 40 by 50",
    "50 cancel echo 40 (timed out)",
    "50 page {outcome}",
  ]
  expect run.omission_log() == [
    "50 a turn for page/echo[2] (timed out)",
    "50 a turn for page/echo[3] (timed out)",
    "50 page/echo[1] (timed out)",
  ]
}

test "a waiting child times out even if a required sibling does so first" {
  page = script(
    "page",
    (s, input) => s.all(g => {
      g.start(ask_with_delay("silent", "silent"), input)
      g.sleep(1ms)
      g.start(ask_with_delay("echo", "echo"), input)
    }, 50ms, at_once: 1),
  )

  expect play(page, 200ms).omission_log()
    == ["50 page/silent[0] (timed out)", "50 a turn for page/echo[1] (timed out)"]
}

test "a required child whose turn never comes fails a gather" {
  page = script(
    "page",
    (s, input) => s.gather(g => {
      g.start(ask_with_delay("silent", "silent"), input)
      g.start(ask_with_delay("echo", "echo"), input, :required)
    }, 50ms, at_once: 1),
  )

  expect play(page, 200ms).log.last() == "50 page failed (timed out)"
}

test "a child's timeout counts from its turn, which doesn't wait for the body" {
  page = script(
    "page",
    (s, _) => s.gather(g => {
      for _ in 0..3 {
        g.start(ask_with_input("silent"), g.number(0), timeout: 30ms)
      }

      g.sleep(65ms)
    }, 70ms, at_once: 1),
  )

  run = play(page, 200ms)
  expect run.log.filter(line => line.contains(" ask "))
    == ["0 ask silent 0 by 30", "30 ask silent 0 by 60", "60 ask silent 0 by 70"]
  expect run.omission_log() == [
    "30 page/silent[0] (timed out)",
    "60 page/silent[1] (timed out)",
    "70 page/silent[2] (timed out)",
  ]
}

test "a child with a timeout of zero waits for its turn, and then passes it on" {
  page = script(
    "page",
    (s, _) => s.gather(g => {
      g.start(ask_with_input("echo"), g.number(10))
      g.start(script("instant", (_, input) => input), g.number(1), timeout: 0s)
      g.start(ask_with_input("echo"), g.number(5))
    }, at_once: 1),
  )

  run = play(page, 200ms)
  expect run.log.last() == "15 page [10, <timed out>, 5]"
  expect run.omission_log() == ["10 page/instant[1] (timed out)"]
}

test "a child keeps its turn until its cleanup is over" {
  page = script(
    "page",
    (s, _) => s.gather(g => {
      g.start(holder(), g.number(0), timeout: 30ms)
      g.start(ask_with_input("echo"), g.number(5))
    }, at_once: 1),
  )

  expect play(page, 200ms).log == [
    "0 ask silent 0 by 20",
    "20 cancel silent 0 (timed out)",
    "20 ask echo 4 by 30",
    "24 ask echo 5 by 200",
    "29 page [<timed out>, 5]",
  ]
}

test "a child whose end decides the group passes its turn to nobody" {
  page = script(
    "page",
    (s, _) => s.all(g => {
      g.start(ask_with_input("down"), g.number(5))
      for _ in 0..2 { g.start(holder(), g.number(0)) }
    }, at_once: 2),
  )

  run = play(page, 200ms)
  expect run.log == [
    "0 ask down 5 by 200",
    "0 ask silent 0 by 190",
    "5 cancel silent 0 (canceled: a required task failed)",
    "5 ask echo 4 by 15",
    "9 page failed (refused: down)",
  ]
  expect run.omission_log() == [
    "5 page/down[0] (refused: down)",
    "5 a turn for page/holder[2] (canceled: a required task failed)",
    "9 page/holder[1] (canceled: a required task failed)",
  ]
}

test "the host's cancel ends a waiting child at once, with no cleanup" {
  page = script(
    "page",
    (s, _) => s.all(g => {
      for _ in 0..2 { g.start(holder(), g.number(0)) }
    }, at_once: 1),
  )

  var host = Host.new()
  id = host.machine.start(page, :nothing, 200ms)
  host.run_until(5ms)
  host.machine.cancel(id)
  host.run_until(200ms)
  expect host.log.count(line => line.contains(" ask ")) == 2
  expect host.omission_log() == [
    "5 a turn for page/holder[1] (canceled by the host)",
    "9 page/holder[0] (canceled by the host)",
  ]
}

test "only a group's own children take its turns, and a waiting one counts toward the page" {
  pair = script("pair", (s, _) => s.all(g => start_echoes(edit g, [10, 10])))
  page = script(
    "page",
    (s, input) => s.all(g => {
      for _ in 0..2 { g.start(pair, input) }
    }, at_once: 1),
  )

  expect play(page, 200ms).log
    == List<Text>.filled(2, "0 ask echo 10 by 200")
      + List<Text>.filled(2, "10 ask echo 10 by 200")
      + ["20 page [[10, 10], [10, 10]]"]
  expect play(page, 200ms, Options { tasks_per_page: 4 }).log == ["0 page failed (too many tasks)"]
}

test "a child that's started at the deadline has a turn, unless an earlier one has missed its own" {
  (delay, last) =
    each((10, "50 page/echo[2] (timed out)"), (90, "50 a turn for page/echo[2] (timed out)"))

  // The second sleep begins last, so every earlier child has finished when the body goes on.
  page = script(
    "page",
    (s, _) => s.gather(g => {
      start_echoes(edit g, [delay, 10])
      g.sleep(1ms)
      g.sleep(49ms)
      start_echoes(edit g, [10])
    }, 50ms, at_once: 1),
  )

  expect play(page, 200ms).omission_log().last() == last
}

// Starts `primary`, and then an echo of 15ms.
fn hedge(primary: Script, stagger: Duration = 30ms) -> Script {
  script(
    "page",
    (s, input) => s.first(g => {
      g.start(primary, input)
      g.start(ask_with_input("echo"), g.number(15))
    }, stagger: stagger),
  )
}

test "a hedge asks its replica as soon as the primary has failed" {
  expect play(hedge(ask_with_delay("down", "down", 2)), 200ms).log
    == ["0 ask down 2 by 200", "2 ask echo 15 by 200", "17 page 15"]
}

test "a hedge asks its replica once the primary has had its stagger" {
  expect play(hedge(ask_with_delay("silent", "silent")), 200ms).log == [
    "0 ask silent 0 by 200",
    "30 ask echo 15 by 200",
    "45 cancel silent 0 (canceled: another task succeeded first)",
    "45 page 15",
  ]
}

test "a hedge never asks its replica if the primary answers in time" {
  page = hedge(ask_with_delay("echo", "echo", 12))
  run = play(page, 200ms)
  expect run.log == ["0 ask echo 12 by 200", "12 page 12"]
  expect run.omission_log()
    == ["12 a turn for page/echo[1] (canceled: another task succeeded first)"]
}

test "a stagger ends before an answer that comes at the same time" {
  expect play(hedge(ask_with_delay("echo", "echo", 30)), 200ms).log[1] == "30 ask echo 15 by 200"
}

test "a stagger of zero is the same as none" {
  expect play(hedge(ask_with_delay("silent", "silent"), 0s), 200ms).log[1] == "0 ask echo 15 by 200"
}

test "a stagger that ends at the deadline or later gives no turn" {
  stagger = each(200ms, 201ms, Duration.from_ms(Int.max_value()))
  expect play(hedge(ask_with_delay("silent", "silent"), stagger), 200ms).omission_log()
    == ["200 a turn for page/echo[1] (timed out)", "200 page/silent[0] (timed out)"]
}

test "a turn needs both room and the end of the stagger" {
  page = script(
    "page",
    (s, _) => s.first(g => {
      g.start(ask_with_input("silent"), g.number(0), timeout: 50ms)
      g.start(ask_with_input("silent"), g.number(1))
      g.start(ask_with_input("echo"), g.number(5))
    }, at_once: 2, stagger: 10ms),
  )

  log = play(page, 200ms).log
  expect log.filter(line => line.contains(" ask "))
    == ["0 ask silent 0 by 50", "10 ask silent 1 by 200", "50 ask echo 5 by 200"]
  expect log.last() == "55 page 5"
}

test "only the end of the child just before it cuts a stagger short" {
  page = script("page", (s, _) => s.all(g => start_echoes(edit g, [12, 40, 3, 1]), stagger: 10ms))
  expect play(page, 200ms).log == [
    "0 ask echo 12 by 200",
    "10 ask echo 40 by 200",
    "20 ask echo 3 by 200",
    "23 ask echo 1 by 200",
    "50 page [12, 40, 3, 1]",
  ]
}

test "a stagger counts from the last turn, and not from the next start" {
  (pause, turn) = each((4ms, 10), (25ms, 25))
  page = script(
    "page",
    (s, _) => s.all(g => {
      start_echoes(edit g, [50])
      g.sleep(pause)
      start_echoes(edit g, [1])
    }, stagger: 10ms),
  )

  expect play(page, 200ms).log[1] == "{turn} ask echo 1 by 200"
}

test "a child that has a fault passes on its turn at once" {
  no_item = script("no_item", (s, _) => s.item(s.list([]), s.number(0)))
  overflow = script("overflow", (s, _) => s.add(s.number(Int.max_value()), s.number(1)))
  page = script(
    "page",
    (s, _) => s.gather(g => {
      for child in [no_item, overflow, ask_with_input("echo")] { g.start(child, g.number(2)) }
    }, at_once: 1, stagger: 10ms),
  )

  expect play(page, 200ms).log == [
    "0 ask echo 2 by 200",
    "2 page [<script fault: a list has no such item>, <script fault: a number is out of range>, 2]",
  ]
}

test "README's grid keeps eight requests busy" {
  price = ask_with_input("echo")
  grid = script(
    "grid",
    (s, products) => s.all(group => {
      group.for_each(products, (pass, product) => pass.start(price, product))
    }, at_once: 8),
  )

  delays = List.filled_by(200, index => Value.number(if index % 10 == 0 { 80 } else { 10 }))
  var host = Host.new()
  host.machine.start(grid, Value.of_list(delays), 1s)
  for now in 0..390 {
    host.run_until(now * 1ms)
    expect host.open.size == 8
  }

  host.run_until(1s)
  expect host.log.last() == "470 page {Value.of_list(delays)}"
}
