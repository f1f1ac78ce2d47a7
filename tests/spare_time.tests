// Groups that leave time for what follows them. Each page has 200ms.

import pagetasks { Builder, Register, Script, script }

import ./host { play }
import ./scripts { Kind, ask_with_input, holder, kinds, open_group, spin_forever }

// Asks for the cart, opens a group, takes 10ms to render, and gives the group's result.
fn page_with(cart_ms: Int, group: fn(edit Builder) -> Register) -> Script {
  script("page", (s, _) => {
    s.request("echo", s.number(cart_ms))
    outcome = group(edit s)
    s.request("echo", s.number(10))
    outcome
  })
}

fn start_extras(edit g: Builder) {
  for delay in [2, 90] { g.start(ask_with_input("echo"), g.number(delay)) }
  start_silent(edit g)
}

fn start_silent(edit g: Builder) { g.start(ask_with_input("silent"), g.number(0)) }

test "the extras have all but the spare time, however long the cart took" {
  expect play(page_with(20, s => s.gather(start_extras, spare: 20ms)), 200ms).log == [
    "0 ask echo 20 by 200",
    "20 ask echo 2 by 180",
    "20 ask echo 90 by 180",
    "20 ask silent 0 by 180",
    "180 cancel silent 0 (timed out)",
    "180 ask echo 10 by 200",
    "190 page [2, 90, <timed out>]",
  ]
  expect play(page_with(150, s => s.gather(start_extras, spare: 20ms)), 200ms).log == [
    "0 ask echo 150 by 200",
    "150 ask echo 2 by 180",
    "150 ask echo 90 by 180",
    "150 ask silent 0 by 180",
    "180 cancel echo 90 (timed out)",
    "180 cancel silent 0 (timed out)",
    "180 ask echo 10 by 200",
    "190 page [2, <timed out>, <timed out>]",
  ]
}

test "a group that opens in its spare time asks for nothing" {
  spare = each(20ms, 18ms, Duration.from_ms(Int.max_value()))
  page = page_with(182, s => s.gather(start_extras, spare: spare))
  run = play(page, 200ms)
  expect run.log == [
    "0 ask echo 182 by 200",
    "182 ask echo 10 by 200",
    "192 page [<timed out>, <timed out>, <timed out>]",
  ]
  expect run.omission_log() == [
    "182 page/echo[0] (timed out)",
    "182 page/echo[1] (timed out)",
    "182 page/silent[2] (timed out)",
  ]
}

test "a timeout wins over spare if it ends sooner" {
  (cart_ms, end) = each((20, 80), (150, 190))
  page = page_with(cart_ms, s => s.gather(start_extras, 50ms, spare: 20ms))
  expect play(page, 200ms).log.last() == "{end} page [2, <timed out>, <timed out>]"
}

test "a first with spare ends as soon as it's won" {
  page = page_with(
    20,
    s => s.first(g => {
      g.start(ask_with_input("echo"), g.number(2))
      start_silent(edit g)
    }, spare: 20ms),
  )

  expect play(page, 200ms).log.last() == "32 page 2"
}

test "an all or a first fails as timed out when its spare time begins" {
  kind = each(Kind.first, :all)
  page = page_with(20, s => open_group(edit s, kind, start_silent, spare: 20ms))
  expect play(page, 200ms).log == [
    "0 ask echo 20 by 200",
    "20 ask silent 0 by 180",
    "180 cancel silent 0 (timed out)",
    "180 page failed (timed out)",
  ]
}

test "an inner group's spare counts from the deadline of its own task" {
  (has_timeout, deadline) = each((false, 160), (true, 100))
  timeout = if has_timeout { 100ms } else { none }
  inner = script("inner", (s, _) => s.gather(start_silent, spare: 20ms))
  page = page_with(20, s => s.gather(g => g.start(inner, g.number(0), none, timeout), spare: 20ms))
  log = play(page, 200ms).log
  expect log[1] == "20 ask silent 0 by {deadline}"
  expect log.last() == "{deadline + 10} page [[<timed out>]]"
}

test "cleanups and turns are over before the spare time" {
  page = page_with(
    20,
    s => s.gather(g => {
      g.start(holder(), g.number(0))
      for delay in [6, 1] { g.start(ask_with_input("echo"), g.number(delay)) }
    }, at_once: 1, spare: 20ms),
  )

  run = play(page, 200ms)
  expect run.log == [
    "0 ask echo 20 by 200",
    "20 ask silent 0 by 170",
    "170 cancel silent 0 (timed out)",
    "170 ask echo 4 by 180",
    "174 ask echo 6 by 180",
    "180 cancel echo 6 (timed out)",
    "180 ask echo 10 by 200",
    "190 page [<timed out>, <timed out>, <timed out>]",
  ]
  expect run.omission_log() == [
    "174 page/holder[0] (timed out)",
    "180 a turn for page/echo[2] (timed out)",
    "180 page/echo[1] (timed out)",
  ]
}

test "a group that opens in its spare time still gives the turn that's due" {
  page = page_with(
    182,
    s => s.gather(g => {
      for _ in 0..2 { g.start(ask_with_input("echo"), g.number(2)) }
    }, at_once: 1, spare: 20ms),
  )

  run = play(page, 200ms)
  expect run.log
    == ["0 ask echo 182 by 200", "182 ask echo 10 by 200", "192 page [<timed out>, <timed out>]"]
  expect run.omission_log()
    == ["182 page/echo[0] (timed out)", "182 a turn for page/echo[1] (timed out)"]
}

test "a group's body is stopped before the spare time too" {
  stall = each(0..3)
  page = page_with(
    170,
    s => s.gather(
      g => match stall {
        0 => { g.request("silent", g.number(0)) }
        1 => g.sleep(1h)
        else => spin_forever(edit g)
      },
      spare: 20ms,
    ),
  )

  run = play(page, 200ms)
  expect run.log.last() == "190 page []"
  expect run.omission_log() == ["180 the rest of a group in page (timed out)"]
}

test "a spare or an at_least of zero is the same as none" {
  log = play(page_with(20, s => s.gather(start_extras, spare: 0s, at_least: 0s)), 200ms).log
  expect log == play(page_with(20, s => s.gather(start_extras)), 200ms).log
  expect log.last() == "200 page failed (timed out)"
}

test "at_least gives the quick extras time after a slow cart, and changes nothing after a fast one" {
  expect play(page_with(182, s => s.gather(start_extras, spare: 20ms, at_least: 5ms)), 200ms).log
    == [
      "0 ask echo 182 by 200",
      "182 ask echo 2 by 187",
      "182 ask echo 90 by 187",
      "182 ask silent 0 by 187",
      "187 cancel echo 90 (timed out)",
      "187 cancel silent 0 (timed out)",
      "187 ask echo 10 by 200",
      "197 page [2, <timed out>, <timed out>]",
    ]
  expect play(page_with(20, s => s.gather(start_extras, spare: 20ms, at_least: 5ms)), 200ms).log
    == play(page_with(20, s => s.gather(start_extras, spare: 20ms)), 200ms).log
}

test "a timeout wins over at_least if it ends sooner" {
  page = page_with(182, s => s.gather(start_extras, 3ms, spare: 20ms, at_least: 5ms))
  expect play(page, 200ms).log.last() == "195 page [2, <timed out>, <timed out>]"
}

test "at_least can take time that the render needs, as README.md warns" {
  (at_least, ending) = each((5ms, "200 page failed (timed out)"), (0s, "196 page [<timed out>]"))
  page = page_with(186, s => s.gather(start_silent, spare: 20ms, at_least: at_least))
  expect play(page, 200ms).log.last() == ending
}

fn start_cached(edit g: Builder) { g.start(ask_with_input("echo"), g.number(2)) }

test "at_least keeps no group open once it's done" {
  kind = each(kinds)
  outcome = if kind == :first { "2" } else { "[2]" }
  page = page_with(182, s => open_group(edit s, kind, start_cached, spare: 20ms, at_least: 5ms))
  expect play(page, 200ms).log.last() == "194 page {outcome}"
}

test "at_least never takes a group past its page's deadline" {
  spare = each(0s, 20ms)
  expect play(page_with(198, s => s.gather(start_silent, spare: spare, at_least: 5ms)), 200ms).log
    == [
      "0 ask echo 198 by 200",
      "198 ask silent 0 by 200",
      "200 cancel silent 0 (timed out)",
      "200 page failed (timed out)",
    ]
}

fn gather_greedily(edit s: Builder) -> Register { s.gather(start_silent, spare: 5ms, at_least: 1h) }

test "at_least takes no time that was held back outside its group" {
  (outer, inner) = (each(0..4), script("inner", (s, _) => gather_greedily(edit s)))
  page = page_with(20, s => match outer {
    0 => s.gather(g => g.start(inner, g.number(0)), spare: 20ms)
    1 => s.gather(g => { _ = gather_greedily(edit g) }, spare: 20ms)
    2 => s.with_cleanup(20ms, gather_greedily, (_, _) => {})
    else => s.attempt(gather_greedily, 160ms)
  })

  expect play(page, 200ms).log[1..4]
    == ["20 ask silent 0 by 180", "180 cancel silent 0 (timed out)", "180 ask echo 10 by 200"]
}

test "a group can have every setting at once" {
  page = script("page", (s, _) => {
    s.request("echo", s.number(170))
    s.gather(
      g => {
        for delay in [20, 3, 20, 20] { g.start(ask_with_input("echo"), g.number(delay)) }
      },
      15ms,
      at_once: 2,
      stagger: 4ms,
      spare: 25ms,
      at_least: 12ms,
    )
  })

  run = play(page, 200ms)
  expect run.log == [
    "0 ask echo 170 by 200",
    "170 ask echo 20 by 182",
    "174 ask echo 3 by 182",
    "177 ask echo 20 by 182",
    "182 cancel echo 20 (timed out)",
    "182 cancel echo 20 (timed out)",
    "182 page [<timed out>, 3, <timed out>, <timed out>]",
  ]
  expect run.omission_log() == [
    "182 a turn for page/echo[3] (timed out)",
    "182 page/echo[0] (timed out)",
    "182 page/echo[2] (timed out)",
  ]
}
