// Groups that leave time for what follows them. Each page has 200ms.

import pagetasks { Builder, Register, Script, script }

import ./host { asker, holder, omissions_of, play }

// Asks for the cart, opens a group, takes 10ms to render, and gives the group's result.
fn page_with(cart_ms: Int, group: fn(edit Builder) -> Register) -> Script {
  script("page", (s, _) => {
    s.request("echo", s.number(cart_ms))
    outcome = group(edit s)
    s.request("echo", s.number(10))
    outcome
  })
}

fn start_extras(edit g: Builder) {
  for delay in [2, 90] { g.start(asker("echo"), g.number(delay)) }
  start_silent(edit g)
}

fn start_silent(edit g: Builder) { g.start(asker("silent"), g.number(0)) }

test "the extras have all but the spare time, however long the cart took" {
  expect play(page_with(20, s => s.gather(start_extras, spare: 20ms)), 200ms) == [
    "0 ask echo 20 by 200",
    "20 ask echo 2 by 180",
    "20 ask echo 90 by 180",
    "20 ask silent 0 by 180",
    "180 cancel silent 0 (timed out)",
    "180 ask echo 10 by 200",
    "190 page [2, 90, <timed out>]",
  ]
  expect play(page_with(150, s => s.gather(start_extras, spare: 20ms)), 200ms) == [
    "0 ask echo 150 by 200",
    "150 ask echo 2 by 180",
    "150 ask echo 90 by 180",
    "150 ask silent 0 by 180",
    "180 cancel echo 90 (timed out)",
    "180 cancel silent 0 (timed out)",
    "180 ask echo 10 by 200",
    "190 page [2, <timed out>, <timed out>]",
  ]
}

test "a group that opens in its spare time asks for nothing" {
  spare = each(20ms, 18ms, Duration.from_ms(Int.max_value()))
  page = page_with(182, s => s.gather(start_extras, spare: spare))
  expect play(page, 200ms) == [
    "0 ask echo 182 by 200",
    "182 ask echo 10 by 200",
    "192 page [<timed out>, <timed out>, <timed out>]",
  ]
  expect omissions_of(page, timeout: 200ms) == [
    "182 page/echo[0] (timed out)",
    "182 page/echo[1] (timed out)",
    "182 page/silent[2] (timed out)",
  ]
}

test "a timeout wins over spare if it ends sooner" {
  (cart_ms, end) = each((20, 80), (150, 190))
  page = page_with(cart_ms, s => s.gather(start_extras, 50ms, spare: 20ms))
  expect play(page, 200ms).last() == "{end} page [2, <timed out>, <timed out>]"
}

test "a first with spare ends as soon as it's won" {
  page = page_with(
    20,
    s => s.first(g => {
      g.start(asker("echo"), g.number(2))
      start_silent(edit g)
    }, spare: 20ms),
  )

  expect play(page, 200ms).last() == "32 page 2"
}

test "an all or a first fails as timed out when its spare time begins" {
  is_all = each(true, false)
  page = page_with(20, s => if is_all {
    s.all(start_silent, spare: 20ms)
  } else {
    s.first(start_silent, spare: 20ms)
  })

  expect play(page, 200ms) == [
    "0 ask echo 20 by 200",
    "20 ask silent 0 by 180",
    "180 cancel silent 0 (timed out)",
    "180 page failed (timed out)",
  ]
}

test "an inner group's spare counts from the deadline of its own task" {
  (has_timeout, deadline) = each((false, 160), (true, 100))
  timeout = if has_timeout { 100ms } else { none }
  inner = script("inner", (s, _) => s.gather(start_silent, spare: 20ms))
  page = page_with(20, s => s.gather(g => g.start(inner, g.number(0), none, timeout), spare: 20ms))
  log = play(page, 200ms)
  expect log[1] == "20 ask silent 0 by {deadline}"
  expect log.last() == "{deadline + 10} page [[<timed out>]]"
}

test "cleanups and turns are over before the spare time" {
  page = page_with(
    20,
    s => s.gather(g => {
      g.start(holder(), g.number(0))
      for delay in [6, 1] { g.start(asker("echo"), g.number(delay)) }
    }, at_once: 1, spare: 20ms),
  )

  expect play(page, 200ms) == [
    "0 ask echo 20 by 200",
    "20 ask silent 0 by 170",
    "170 cancel silent 0 (timed out)",
    "170 ask echo 4 by 180",
    "174 ask echo 6 by 180",
    "180 cancel echo 6 (timed out)",
    "180 ask echo 10 by 200",
    "190 page [<timed out>, <timed out>, <timed out>]",
  ]
  expect omissions_of(page, timeout: 200ms) == [
    "174 page/holder[0] (timed out)",
    "180 a turn for page/echo[2] (timed out)",
    "180 page/echo[1] (timed out)",
  ]
}

test "a group that opens in its spare time still gives the turn that's due" {
  page = page_with(
    182,
    s => s.gather(g => {
      for _ in 0..2 { g.start(asker("echo"), g.number(2)) }
    }, at_once: 1, spare: 20ms),
  )

  expect play(page, 200ms)
    == ["0 ask echo 182 by 200", "182 ask echo 10 by 200", "192 page [<timed out>, <timed out>]"]
  expect omissions_of(page, timeout: 200ms)
    == ["182 page/echo[0] (timed out)", "182 a turn for page/echo[1] (timed out)"]
}

test "a group's body is stopped before the spare time too" {
  stall = each(0..3)
  page = page_with(
    170,
    s => s.gather(
      g => match stall {
        0 => { g.request("silent", g.number(0)) }
        1 => g.sleep(1h)
        else => g.repeat_while(top => top.number(1), _ => {})
      },
      spare: 20ms,
    ),
  )

  expect play(page, 200ms).last() == "190 page []"
  expect omissions_of(page, timeout: 200ms) == ["180 the rest of a group in page (timed out)"]
}

test "a spare of zero is the same as none" {
  log = play(page_with(20, s => s.gather(start_extras, spare: 0s)), 200ms)
  expect log == play(page_with(20, s => s.gather(start_extras)), 200ms)
  expect log.last() == "200 page failed (timed out)"
}
