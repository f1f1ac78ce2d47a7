// Random pages that loop, on a machine with tiny slices. The models know nothing of slices, so
// these are held to laws instead.

import random { Rng }

import pagetasks { Builder, Options, Register, Script, script }

import ./host { Host, play }
import ./scripts { count_to, kinds, open_group, spin, spin_forever }

// Writes random blocks, whose requests all go to `service`. In `holds`, a task counts the cleanups
// that it has yet to begin.
type Writer { rng: Rng, service: Text, holds: Register? = none }

fn Writer.task(edit self, depth: Int) -> Script {
  var child = Writer { rng: random.new(u64(@rng.below(1_000_000))), service: @service }
  script("task", (s, _) => child.block(edit s, depth)) catch e { panic("{e}") }
}

fn Writer.block(edit self, edit s: Builder, depth: Int) -> ignorable Register {
  for _ in 0..1 + @rng.below(3) { @step(edit s, depth) }
  s.number(0)
}

fn Writer.step(edit self, edit s: Builder, depth: Int) {
  (count, span) = (@rng.below(6), @rng.below(8) * 1ms)
  takes_turns = @rng.below(3) == 0
  at_once = if takes_turns { 1 + count % 2 } else { none }
  stagger = if takes_turns { count / 2 * 1ms } else { 0s }
  (spare, at_least) = if @rng.below(3) == 0 {
    (@rng.below(8) * 1ms, @rng.below(3) * 1ms)
  } else {
    (0s, 0s)
  }

  match @rng.below(if depth == 0 { 8 } else { 20 }) {
    0..=3 => s.request(@service, s.number(@rng.below(2)))
    4..=6 => spin(edit s, count)
    7 if count < 3 => spin_forever(edit s)
    7 => s.give_up("no")
    8 | 9 => s.repeat(s.number(count), (pass, _) => { @block(edit pass, depth - 1) })
    10..=12 => s.attempt(inner => @block(edit inner, depth - 1), span)
    13..=15 => {
      kind = kinds[@rng.below(3)]
      timeout = if kind == :gather { span } else { none }
      open_group(
        edit s,
        kind,
        g => @group(edit g, depth - 1),
        timeout,
        at_once,
        stagger,
        spare,
        at_least,
      )
    }
    else => @hold(edit s, depth - 1, span)
  }
}

fn Writer.hold(edit self, edit s: Builder, depth: Int, budget: Duration) {
  var tidier = Writer { ..self, rng: random.new(u64(@rng.below(1_000_000))) }
  @count_holds(edit s, 1)
  s.with_cleanup(
    budget,
    body => @block(edit body, depth),
    (cleanup, _) => {
      tidier.count_holds(edit cleanup, -1)
      tidier.block(edit cleanup, depth)
    },
  )
}

fn Writer.count_holds(self, edit s: Builder, change: Int) {
  if @holds is some(holds) { s.assign(holds, s.add(holds, s.number(change))) }
}

fn Writer.group(edit self, edit g: Builder, depth: Int) {
  for _ in 0..1 + @rng.below(2) { g.start(@task(depth), g.number(0)) }
  @step(edit g, depth)
}

// A random block that's the same for the same seed, between two requests that mark its ends.
fn tidy_up(edit s: Builder, seed: u64) -> ignorable Register {
  var writer = Writer { rng: random.new(seed), service: "echo" }
  s.request("echo", s.number(0))
  writer.block(edit s, 2)
  s.request("echo", s.number(0))
}

fn random_options(edit rng: Rng) -> Options {
  Options { passes_per_slice: u32(1 + rng.below(12)), slice_time: 1ms }
}

// The cancellation comes at a random time, which may be after the page has finished.
fn run_and_cancel(edit rng: Rng, options: Options, page: Script, timeout: Duration) -> Host {
  var host = Host.new(options)
  id = host.machine.start(page, :nothing, timeout)
  host.run_until(rng.below(12) * 1ms)
  host.machine.cancel(id)
  host.run_until(timeout)
  expect host.machine.task_count() == 0 and host.open.is_empty()
  host
}

fn echoes(host: Host) -> List<Text> { host.log.filter(line => line.contains(" echo ")) }

test "whatever ran before it, a cleanup does what it would as a page of its own" (seed: u64) {
  set_time_limit(120s)
  var rng = random.new(seed)
  for round in 0..100 {
    options = random_options(edit rng)
    (budget, cleanup_seed) = ((1 + rng.below(8)) * 1ms, seed +% u64(round))
    var worker = Writer { rng: random.new(~cleanup_seed), service: "silent" }
    page = script("page", (s, input) => s.all(g => {
      g.start(worker.task(1), input, if round % 2 == 0 { :optional } else { :required })
      g.with_cleanup(
        budget,
        body => worker.block(edit body, 2),
        (cleanup, _) => { tidy_up(edit cleanup, cleanup_seed) },
      )
    }))

    host = run_and_cancel(edit rng, options, page, budget + rng.below(8) * 1ms)
    began = echoes(host).first()?.cut(' ').0.to_int() else panic("the cleanup never ran")

    var alone = Host.new(options)
    alone.run_until(began * 1ms)
    alone.machine.start(script("alone", (s, _) => tidy_up(edit s, cleanup_seed)), :nothing, budget)
    alone.run_until(1s)
    expect echoes(host) == echoes(alone)
  }
}

test "a task that reaches a cleanup's block runs the cleanup once, however it's stopped" (
  seed: u64,
) {
  set_time_limit(120s)
  var rng = random.new(seed)
  for round in 0..100 {
    page = script("page", (s, _) => {
      holds = s.number(0)
      var worker = Writer { rng: random.new(seed +% u64(round)), service: "down", holds }
      s.with_cleanup(
        1ms,
        body => worker.block(edit body, 4),
        (cleanup, _) => { cleanup.request("echo", holds) },
      )
    })

    host = run_and_cancel(edit rng, random_options(edit rng), page, 1ms + rng.below(30) * 1ms)
    expect echoes(host) is [line] and line.contains(" ask echo 0 ")
  }
}

// Leaves the task's slice anywhere from fresh to used up, and takes no time.
fn use_passes(edit s: Builder, passes: Int) {
  idle = script("idle", (_, input) => input) catch e { panic("{e}") }
  s.gather(g => {
    for _ in 0..passes { g.start(idle, g.number(0)) }
  })
}

// An omission has an exact time, where the Host's log has only milliseconds.
fn mark_time(edit s: Builder) -> ignorable Register { s.attempt(inner => inner.give_up("mark")) }

test "whatever runs in it, a group leaves its spare time, or all that there was" (seed: u64) {
  set_time_limit(120s)
  var rng = random.new(seed)
  for round in 0..100 {
    (pause, spare) = (rng.below(24) * 250us, (1 + rng.below(32)) * 250us)
    var worker = Writer { rng: random.new(seed +% u64(round)), service: "silent" }
    page = script("page", (s, input) => {
      s.sleep(pause)
      use_passes(edit s, rng.below(13))
      mark_time(edit s)
      s.attempt(
        inner => open_group(
          edit inner,
          kinds[round % 3],
          g => worker.group(edit g, 2),
          spare: spare,
        )
      )

      mark_time(edit s)
      input
    })

    run = play(page, 10ms, random_options(edit rng))
    marks = run.omissions.filter(omission => omission.reason == :gave_up("mark"))
    expect marks is [before, after] and 10ms - after.at >= min(spare, 10ms - before.at)
  }
}

// Opens a group that has no time, whose random body is the same for the same seed. The children
// that it starts last show how much of its slice was left.
fn open_late_group(edit s: Builder, seed: u64) -> ignorable Register {
  var writer = Writer { rng: random.new(seed), service: "silent" }
  (kind, cause) = (kinds[writer.rng.below(3)], writer.rng.below(3))
  (timeout, spare, outer_timeout) = [(0s, 0s, 1h), (1h, 1h, 1h), (1h, 0s, 0s)][cause]
  s.attempt(
    outer => open_group(edit outer, kind, g => writer.late_body(edit g), timeout, spare: spare),
    outer_timeout,
  )
}

fn Writer.late_body(edit self, edit g: Builder) {
  // This waits for its child, so the tasks that were started before the group get to run.
  use_passes(edit g, @rng.below(2))
  g.attempt(inner => @block(edit inner, 2))
  g.repeat(g.number(@rng.below(14)), (pass, index) => pass.start(@task(0), index, :optional))
}

// The omissions since the mark, without their times.
fn omissions_after_mark(options: Options, page: Script) -> List<Text> {
  omissions = play(page, 1s, options).omissions
  mark = omissions.find_where(each => each.reason == :gave_up("mark")) else panic("no mark")
  omissions[mark..].map(omission => "{omission}")
}

test "whatever ran before it, a group with no time does what it would in a fresh page" (seed: u64) {
  set_time_limit(120s)
  var rng = random.new(seed)
  for round in 0..100 {
    (options, group_seed) = (random_options(edit rng), seed +% u64(round))
    var worker = Writer { rng: random.new(~group_seed), service: "echo" }
    sibling = count_to(rng.below(13))
    busy = script("page", (s, input) => s.gather(g => {
      g.attempt(inner => worker.block(edit inner, 2), 8ms)
      spin(edit g, rng.below(13))
      use_passes(edit g, rng.below(13))
      g.start(sibling, input)
      mark_time(edit g)
      open_late_group(edit g, group_seed)
    }))

    fresh = script("page", (s, _) => {
      mark_time(edit s)
      open_late_group(edit s, group_seed)
      s.number(0)
    })

    expect omissions_after_mark(options, busy) == omissions_after_mark(options, fresh)
  }
}
