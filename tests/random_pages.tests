// Random pages that have no loops, compared with the models in model.tests and stepper.tests.

import random { Rng }

import pagetasks { Builder, Options, Register, Script, script }

import ./host { Host }
import ./model { Margin, Pace, Plan, Prediction, Step }
import ./scripts { kinds, open_group }
import ./stepper { Stepper }

// Delays are below `scale`, so a small one makes many ties.
data Style { scale: Int, takes_turns: Bool, leaves_time: Bool }

fn styles(count: Int, takes_turns: Bool = false, leaves_time: Bool = false) -> List<Style> {
  List.filled_by(count, round => Style {
    scale: [3, 30, 1000][round % 3],
    takes_turns,
    leaves_time,
  })
}

// Half of them take turns, and half of those leave time too.
fn mixed_styles(count: Int) -> List<Style> {
  styles(count / 2)
    + styles(count / 4, takes_turns: true)
    + styles(count / 4, takes_turns: true, leaves_time: true)
}

fn random_plan(edit rng: Rng, depth: Int, style: Style) -> Plan {
  scale = style.scale
  (delay, timeout) = (rng.below(scale), rng.below(4 * scale))
  match rng.below(if depth == 0 { 4 } else { 16 }) {
    0 | 1 => :ask("echo", delay)
    2 => :ask(if rng.below(2) == 0 { "down" } else { "silent" }, delay)
    3 => :sleep(delay)
    4 | 5 => :sequence(List.filled_by(2, _ => random_plan(edit rng, depth - 1, style)))
    6 | 7 => :attempt(random_plan(edit rng, depth - 1, style), timeout)
    8..=10 => {
      body = random_plan(edit rng, depth - 1, style)
      :with_cleanup(body, random_plan(edit rng, depth - 1, style), delay)
    }
    else => random_group(edit rng, depth, style, timeout)
  }
}

fn random_group(edit rng: Rng, depth: Int, style: Style, timeout: Int) -> Plan {
  size = rng.below(if style.takes_turns { 8 } else { 5 })
  steps = List.filled_by(size, _ => random_step(edit rng, depth - 1, style))
  var pace = Pace {}
  if style.takes_turns and rng.below(3) > 0 { pace.at_once = 1 + rng.below(3) }
  if style.takes_turns and rng.below(2) > 0 { pace.stagger = rng.below(style.scale) }
  var margin = Margin {}
  if style.leaves_time and rng.below(3) > 0 { margin.spare = rng.below(2 * style.scale) }
  if style.leaves_time and rng.below(2) > 0 { margin.at_least = rng.below(2 * style.scale) }
  :group(kinds[rng.below(3)], steps, timeout, pace, margin)
}

// Groups that take turns are wider, so their pages are less deep.
fn random_page(edit rng: Rng, style: Style) -> Plan {
  if not style.takes_turns { return random_plan(edit rng, 4, style) }
  random_group(edit rng, 1 + rng.below(3), style, rng.below(6 * style.scale))
}

fn random_step(edit rng: Rng, depth: Int, style: Style) -> Step {
  scale = style.scale
  if rng.below(8) == 0 {
    steps = List.filled_by(1 + rng.below(3), _ => random_step(edit rng, depth, style))
    return :attempt(steps, rng.below(2 * scale))
  }

  plan = random_plan(edit rng, depth, style)
  match rng.below(5) {
    0 => :run(plan)
    1 => :start(plan, :required, rng.below(6 * scale))
    else => :start(plan, :optional, rng.below(6 * scale))
  }
}

fn compile(plan: Plan) -> Script {
  script("task", (s, input) => emit(edit s, plan, input)) catch e { panic("{e}") }
}

fn emit(edit s: Builder, plan: Plan, input: Register) -> Register {
  match plan {
    :ask(service, delay) => s.request(service, s.number(delay))
    :sleep(delay) => {
      s.sleep(delay * 1ms)
      input
    }
    :sequence(plans) => plans.map(each => emit(edit s, each, input)).last() else input
    :attempt(body, timeout) =>
      s.list([s.attempt(inner => emit(edit inner, body, input), timeout * 1ms)])
    :with_cleanup(body, cleanup, budget) => s.with_cleanup(
      budget * 1ms,
      inner => emit(edit inner, body, input),
      (inner, _) => { _ = emit(edit inner, cleanup, input) },
    )
    :group(kind, steps, timeout, pace, margin) => open_group(
      edit s,
      kind,
      g => emit_steps(edit g, steps, input),
      timeout * 1ms,
      at_once: pace.at_once,
      stagger: pace.stagger * 1ms,
      spare: margin.spare * 1ms,
      at_least: margin.at_least * 1ms,
    )
  }
}

fn emit_steps(edit s: Builder, steps: [Step], input: Register) {
  for step in steps {
    match step {
      :start(plan, need, timeout) => s.start(compile(plan), input, need, timeout * 1ms)
      :run(plan) => _ = emit(edit s, plan, input)
      :attempt(inner_steps, timeout) => s.attempt(inner => {
        emit_steps(edit inner, inner_steps, input)
        input
      }, timeout * 1ms)
    }
  }
}

// Runs three overlapping pages, cancels the first, and checks every event against the Stepper.
// The Host checks that each abandoned request is canceled once, before its page reports.
fn run_round(
  edit host: Host,
  options: Options,
  edit rng: Rng,
  style: Style,
) -> (Prediction, Stepper) {
  scale = style.scale
  host.log.clear()
  host.omissions.clear()
  host.unlisted.clear()
  (begin, timeout) = (host.machine.now().ms(), rng.below(5 * scale))
  cancel_at = begin + 2 + rng.below(2 * scale)
  var prediction = Prediction {}, stepper = Stepper.new(begin, options)
  pages = List.filled_by(3, index => {
    host.run_until((begin + index) * 1ms)
    stepper.run_until(begin + index)
    plan = random_page(edit rng, style)
    prediction.add_page(
      plan,
      begin + index,
      timeout + 2 - index,
      if index == 0 { cancel_at } else { Int.max_value() },
    )
    stepper.start(plan, timeout + 2 - index)
    host.machine.start(compile(plan), :nothing, (timeout + 2 - index) * 1ms)
  })

  deadline = begin + 2 + timeout
  host.run_until(min(cancel_at, deadline) * 1ms)
  host.machine.cancel(pages[0])
  host.run_until(deadline * 1ms)
  stepper.run_until(min(cancel_at, deadline))
  stepper.cancel_first_page()
  stepper.run_until(deadline)
  expect host.log == stepper.log
  expect host.omission_log() == stepper.omissions
  expect host.unlisted == stepper.unlisted
  expect host.log.count(line => line.contains(" page ")) == 3
  expect host.machine.task_count() == 0
    and host.machine.next_wake() is none
    and host.open.is_empty()
  (prediction, stepper)
}

// Runs a round in each style, all on one machine, and shows `inspect` how each went.
fn run_rounds(
  edit rng: Rng,
  options: Options,
  rounds: [Style],
  inspect: fn(Host, Prediction, Stepper),
) {
  var host = Host.new(options)
  for style in rounds {
    (prediction, stepper) = run_round(edit host, options, edit rng, style)
    inspect(host, prediction, stepper)
  }
}

fn without_reasons(lines: [Text]) -> List<Text> {
  lines
    .filter(line => not line.contains(" task") or line.contains(" cancel "))
    .map(line => copy line.cut('(').0.cut('<').0)
    .sorted()
}

test "random pages do what both models say" (seed: u64) {
  set_time_limit(120s)
  var rng = random.new(seed), exact_rounds = 0, late_turns = 0, shortened_groups = 0
  (takes_turns, leaves_time) = (each(false, true), each(false, true))

  // Turns make more ties, so it takes more rounds to find as many that have none.
  rounds = styles(if takes_turns { 120 } else { 60 }, takes_turns, leaves_time)
  run_rounds(edit rng, Options {}, rounds, (host, prediction, stepper) => {
    late_turns += stepper.late_turns
    shortened_groups += stepper.shortened_groups
    if prediction.actions_tie { return }

    lines = host.log + host.omission_log()
    if prediction.reasons_tie {
      expect without_reasons(lines) == without_reasons(prediction.lines)
    } else {
      expect lines.sorted() == prediction.lines.sorted()
      exact_rounds += 1
    }
  })

  expect exact_rounds >= 10
  expect (late_turns > 0) == takes_turns
  expect (shortened_groups > 0) == leaves_time
}

// Which start is refused depends on the order that tasks run in, which only the Stepper knows.
test "random pages with small limits are refused just the starts that the Stepper says" (
  seed: u64,
) {
  set_time_limit(120s)
  var rng = random.new(seed), refused_starts = 0
  for limit in 1..=5 {
    run_rounds(edit rng, Options { tasks_per_page: limit }, mixed_styles(24), (_, _, stepper) => {
      refused_starts += stepper.refused_starts
    })
  }

  expect refused_starts > 0
}

test "random pages with small reports list and count just what the Stepper says" (seed: u64) {
  set_time_limit(120s)
  var rng = random.new(seed), counts = 0
  for limit in 1..=4 {
    options = Options { omissions_per_page: limit }
    run_rounds(edit rng, options, mixed_styles(12), (_, _, stepper) => {
      counts += stepper.unlisted.size
    })
  }

  expect counts > 0
}
