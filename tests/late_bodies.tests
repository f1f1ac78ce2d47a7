// What a gather does when a timeout ends its body.

import random { Rng }

import pagetasks { Builder, Need, Script, script }

import ./host { play }
import ./scripts { ask_with_delay, spin, spin_forever }

fn price() -> Script { ask_with_delay("price", "prices") }

test "a gather fails if it times out before it starts a required child" {
  page = script(
    "page",
    (s, input) => s.gather(g => {
      g.request("cart", g.number(0))
      g.start(price(), input, :required)
    }, 50ms),
  )

  run = play(page, 200ms)
  expect run.log
    == ["0 ask cart 0 by 50", "50 cancel cart 0 (timed out)", "50 page failed (timed out)"]
  expect run.omissions.is_empty()
}

test "a gather carries on if it has only optional children left to start" {
  page = script(
    "page",
    (s, input) => s.gather(g => {
      g.start(price(), input, :required)
      g.request("cart", g.number(0))
      g.start(ask_with_delay("similar", "recommendations"), input)
    }, 50ms),
  )

  run = play(page, 200ms)
  expect run.log.last() == "50 page [2400]"
  expect run.omission_log() == ["50 the rest of a group in page (timed out)"]
}

test "a gather fails if it times out in a loop that starts required children" {
  (need, ending) = each((Need.required, "failed (timed out)"), (Need.optional, "[2400, 2400]"))
  page = script(
    "page",
    (s, input) => s.gather(g => {
      g.repeat(g.number(3), (pass, _) => {
        pass.start(price(), input, need)
        pass.sleep(30ms)
      })
    }, 50ms),
  )

  expect play(page, 200ms).log
    == ["0 ask prices 0 by 50", "30 ask prices 0 by 50", "50 page {ending}"]
}

test "a loop is still running from its very first instruction to its very last" {
  page = script("page", (s, input) => {
    one = s.number(1)
    s.gather(
      g => g.repeat_while(
        top => {
          top.start(price(), input, :required)
          one
        },
        pass => pass.sleep(1h),
      )
    )
  })

  expect play(page).log == ["0 ask prices 0 by 100", "100 page failed (timed out)"]
}

// A random body has one `stall`, which is where it times out.
type Part = required | optional | stall | inside(Wrapper, List<Part>)
type Stall = request | sleep | spin | inner_group | guarded_work | raised_again

table Wrapper    | is_loop: Bool | passes_timeout_on: Bool {
  loop_body      | true          | true
  loop_condition | true          | true
  taken_branch   | false         | true
  skipped_branch | false         | false
  attempt        | false         | false
  inner_group    | false         | true
}

fn random_parts(edit rng: Rng, depth: Int) -> List<Part> {
  List.filled_by(rng.below(3), _ => match rng.below(if depth == 0 { 3 } else { 7 }) {
    0 => Part.required
    1 | 2 => Part.optional
    else => Part.inside(Wrapper.all[rng.below(Wrapper.all.size)], random_parts(edit rng, depth - 1))
  })
}

// Also returns whether a required start of the body's group follows the stall, or shares its loop.
fn random_body(edit rng: Rng, depth: Int) -> (List<Part>, Bool) {
  (before, after) = (random_parts(edit rng, 2), random_parts(edit rng, 2))
  if depth == 0 { return (before + [Part.stall] + after, has_required(after)) }

  wrappers = Wrapper.all.filter(each => each.passes_timeout_on)
  wrapper = wrappers[rng.below(wrappers.size)]
  (inner, inner_owes) = random_body(edit rng, depth - 1)
  owes = wrapper != :inner_group and (inner_owes or (wrapper.is_loop and has_required(inner)))
  (before + [Part.inside(wrapper, inner)] + after, owes or has_required(after))
}

fn has_required(parts: [Part]) -> Bool {
  parts.any(part => match part {
    :required => true
    :optional | :stall | :inside(:inner_group, _) => false
    :inside(_, inner) => has_required(inner)
  })
}

// Required children ask `service`, which is "prices" only in the outermost group.
fn emit(edit s: Builder, parts: [Part], stall: Stall?, service: Str = "prices") {
  for part in parts {
    match part {
      :required => s.start(ask_with_delay("needed", service), s.number(0), :required)
      :optional => s.start(ask_with_delay("extra", "echo"), s.number(0), :optional)
      :stall => if stall is some(kind) { emit_stall(edit s, kind) }
      :inside(:loop_body, inner) =>
        s.repeat(s.number(2), (pass, _) => emit(edit pass, inner, stall, service))
      :inside(:loop_condition, inner) => s.repeat_while(
        top => {
          emit(edit top, inner, stall, service)
          top.number(0)
        },
        _ => {},
      )
      :inside(:taken_branch, inner) => s.when(s.number(1), b => emit(edit b, inner, stall, service))
      :inside(:skipped_branch, inner) =>
        s.when(s.number(0), b => emit(edit b, inner, stall, service))
      :inside(:attempt, inner) => s.attempt(a => {
        emit(edit a, inner, stall, service)
        a.number(0)
      })
      :inside(:inner_group, inner) => s.all(g => emit(edit g, inner, stall, "echo"))
    }
  }
}

fn emit_stall(edit s: Builder, stall: Stall) {
  match stall {
    :request => s.request("cart", s.number(0))
    :sleep => s.sleep(1h)
    :spin => spin_forever(edit s)
    :inner_group => s.all(g => g.start(ask_with_delay("cart", "cart"), g.number(0)), 50us)
    :guarded_work =>
      s.with_cleanup(50us, body => body.request("cart", body.number(0)), (_, _) => {})
    :raised_again => s.fail_if_omitted(s.attempt(a => a.request("cart", a.number(0)), 50us))
  }
}

fn prices_asked(log: [Text]) -> Int { log.count(line => line.contains(" ask prices ")) }

test "a gather whose body times out fails just when it may owe a required child" (seed: u64) {
  set_time_limit(120s)
  var rng = random.new(seed)
  for round in 0..30 {
    (parts, owes) = random_body(edit rng, rng.below(4))
    stall = Stall.all[round % Stall.all.size]
    page = script("page", (s, _) => s.gather(g => emit(edit g, parts, stall), 100us))
    run = play(page)
    if owes {
      strict = play(script("page", (s, _) => s.all(g => emit(edit g, parts, stall), 100us)))
      expect run.log.last() == "0 page failed (timed out)"
      expect run.log == strict.log and run.omission_log() == strict.omission_log()
    } else {
      prompt = script("page", (s, _) => s.gather(g => emit(edit g, parts, none)))
      expect run.log.last() is some(line) and line.starts_with("0 page [")
      expect prices_asked(run.log) == prices_asked(play(prompt).log)
      expect run.omission_log().has("0 the rest of a group in page (timed out)")
    }
  }
}
