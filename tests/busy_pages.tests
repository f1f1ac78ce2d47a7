// Random pages that loop, on a machine with tiny slices. The models know nothing of slices, so
// these are held to laws instead.

import random { Rng }

import pagetasks { Builder, Machine, Options, Register, Script, script }

import ./host { Host }

// Writes random blocks, whose requests all go to `service`.
type Writer { rng: Rng, service: Text }

fn Writer.task(edit self, depth: Int) -> Script {
  script("task", (s, _) => @block(edit s, depth)) catch e { panic("{e}") }
}

fn Writer.block(edit self, edit s: Builder, depth: Int) -> ignorable Register {
  for _ in 0..1 + @rng.below(3) { @step(edit s, depth) }
  s.number(0)
}

fn Writer.step(edit self, edit s: Builder, depth: Int) {
  (count, span) = (@rng.below(6), @rng.below(8) * 1ms)
  match @rng.below(if depth == 0 { 8 } else { 20 }) {
    0..=3 => s.request(@service, s.number(@rng.below(2)))
    4..=6 => s.repeat(s.number(count), (_, _) => {})
    7 if count < 3 => s.repeat_while(top => top.number(1), _ => {})
    7 => s.give_up("no")
    8 | 9 => s.repeat(s.number(count), (pass, _) => { @block(edit pass, depth - 1) })
    10..=12 => s.attempt(inner => @block(edit inner, depth - 1), span)
    13 => s.all(g => @group(edit g, depth - 1))
    14 => s.first(g => @group(edit g, depth - 1))
    15 => s.gather(g => @group(edit g, depth - 1), span)
    else => {
      var tidier = Writer { rng: random.new(u64(@rng.below(1_000_000))), service: @service }
      s.with_cleanup(
        span,
        body => @block(edit body, depth - 1),
        (cleanup, _) => { tidier.block(edit cleanup, depth - 1) },
      )
    }
  }
}

fn Writer.group(edit self, edit g: Builder, depth: Int) {
  for _ in 0..1 + @rng.below(2) { g.start(@task(depth), g.number(0)) }
  @step(edit g, depth)
}

// A random block that's the same for the same seed, between two requests that mark its ends.
fn tidy_up(edit s: Builder, seed: u64) -> ignorable Register {
  var writer = Writer { rng: random.new(seed), service: "echo" }
  s.request("echo", s.number(0))
  writer.block(edit s, 2)
  s.request("echo", s.number(0))
}

fn echoes(host: Host) -> List<Text> { host.log.filter(line => line.contains(" echo ")) }

test "whatever ran before it, a cleanup does what it would as a page of its own" (seed: u64) {
  set_time_limit(120s)
  var rng = random.new(seed)
  for round in 0..100 {
    options = Options { passes_per_slice: u32(1 + rng.below(12)), slice_time: 1ms }
    (budget, cleanup_seed) = ((1 + rng.below(8)) * 1ms, seed +% u64(round))
    var worker = Writer { rng: random.new(~cleanup_seed), service: "silent" }
    page = script("page", (s, input) => s.all(g => {
      g.start(worker.task(1), input, if round % 2 == 0 { :optional } else { :required })
      g.with_cleanup(
        budget,
        body => worker.block(edit body, 2),
        (cleanup, _) => { tidy_up(edit cleanup, cleanup_seed) },
      )
    }))

    var host = Host { machine: Machine.new(options) }
    id = host.machine.start(page, :nothing, budget + rng.below(8) * 1ms)
    host.run_until(rng.below(12) * 1ms)
    host.machine.cancel(id)
    host.run_until(1s)
    began = echoes(host).first()?.cut(' ').0.to_int() else panic("the cleanup never ran")

    var alone = Host { machine: Machine.new(options) }
    alone.run_until(began * 1ms)
    alone.machine.start(script("alone", (s, _) => tidy_up(edit s, cleanup_seed)), :nothing, budget)
    alone.run_until(1s)
    expect echoes(host) == echoes(alone)
  }
}
