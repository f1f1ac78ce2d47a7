// A slow, plain account of what a page should do, with no bytecode, scheduler or timers.
//
// It works out each step's ending by recursion. A group is tried once to find what decides it, and
// then again with the rest canceled at that time. It borrows only data types.

import pagetasks { Need, Reason, Value }

import ./scripts { Kind }

// Times are in milliseconds.
pub type Plan =
  | ask(Text, Int)
  | sleep(Int)
  | sequence(List<Plan>)
  | attempt(Plan, Int)
  | with_cleanup(Plan, Plan, Int)
  | group(Kind, List<Step>, Int, Pace, Margin)

pub type Step = start(Plan, Need, Int) | run(Plan) | attempt(List<Step>, Int)
pub data Pace { at_once: Int? = none, stagger: Int = 0 }
pub data Margin { spare: Int = 0, at_least: Int = 0 }
pub data Cancel { at: Int, reason: Reason }

// The model doesn't know the order of things that happen at the same time, so it says when that
// could matter.
pub data Prediction { lines: List<Text> = [], reasons_tie: Bool = false, actions_tie: Bool = false }

data Context { path: Text, now: Int, deadline: Int, cancel: Cancel }
data Ending { at: Int, value: Value }
data Turn { at: Int, passed_on_at: Int }
data Decision { step: Int, ending: Ending, reason: Reason }

// How far a group's body has got. Its steps are numbered as they run, and `decider` is the one that
// decides the group, and so isn't canceled.
data Body {
  kind: Kind,
  pace: Pace,
  context: Context,
  decider: Int?,
  now: Int,
  end: Int,  // When the last child so far ends.
  step: Int = 0,
  results: List<Value> = [],
  turns: List<Turn> = [],
  decisions: List<Decision> = [],
  is_canceled: Bool = false,  // The body or a child was canceled.
  is_stopped: Bool = false,   // The body was.
  skipped: List<Step> = [],   // The steps after the latest one that failed.
}

const no_cancel = Cancel { at: Int.max_value(), reason: :canceled_by_host }

// The children of a body that times out at its group's deadline are canceled as "timed out". A
// timeout can be caught and a cancellation can't, so the model keeps them apart until it prints
// them.
const late_body = Reason.gave_up("late body")

fn failure(at: Int, reason: Reason) -> Ending { Ending { at, value: :omitted(Frozen.of(reason)) } }

pub fn has_required_start(steps: [Step]) -> Bool {
  steps.any(step => match step {
    :start(_, need, _) => need == :required
    :attempt(inner, _) => has_required_start(inner)
    :run(_) => false
  })
}

fn Context.limited(self, timeout: Int) -> Context {
  Context { ..self, deadline: min(@deadline, @now + timeout) }
}

pub fn Prediction.add_page(edit self, plan: Plan, now: Int, timeout: Int, cancel_at: Int) {
  cancel = Cancel { at: cancel_at, reason: :canceled_by_host }
  ending = @run(plan, Context { path: "task", now, deadline: now + timeout, cancel })
  outcome = if ending.value is :omitted(reason) {
    "failed ({reason.value})"
  } else {
    "{ending.value}"
  }

  @lines.push("{ending.at} page {outcome}")
  @lines = @lines.map(line => line.replace("{late_body}", "timed out"))
}

fn Prediction.run(edit self, plan: Plan, context: Context) -> Ending {
  Context { now, deadline, cancel, .. } = context
  if cancel.at < now { return failure(now, cancel.reason) }
  if cancel.at == now and now < deadline { @actions_tie = true }

  ending = match plan {
    :ask(service, delay) => @ask(service, delay, context)
    :sleep(delay) if now + delay <= min(deadline, cancel.at) => Ending {
      at: now + delay,
      value: :nothing,
    }
    :sleep(_) if deadline <= cancel.at => failure(deadline, :timed_out)
    :sleep(_) => return failure(cancel.at, cancel.reason)
    :sequence(plans) => @sequence(plans, context)
    :attempt(body, timeout) => {
      tried = @run(body, context.limited(timeout))
      if was_canceled(tried, cancel) {
        tried
      } else {
        @note_omission("an attempt in {context.path}", tried)
        Ending { at: tried.at, value: Value.of_list([tried.value]) }
      }
    }
    :with_cleanup(body, cleanup, budget) => {
      work = @run(body, Context { ..context, deadline: max(now, deadline - budget) })
      cleaned =
        @run(cleanup, Context { ..context, now: work.at, cancel: no_cancel }.limited(budget))
      @note_omission("a cleanup in {context.path}", cleaned)
      Ending { at: cleaned.at, value: work.value }
    }
    :group(kind, steps, timeout, pace, margin) => {
      span = max(deadline - now - margin.spare, margin.at_least)
      @group(kind, pace, steps, context.limited(span).limited(timeout))
    }
  }

  if cancel.at == ending.at and not was_canceled(ending, cancel) { @reasons_tie = true }

  if cancel.at < ending.at { failure(ending.at, cancel.reason) } else { ending }
}

fn was_canceled(ending: Ending, cancel: Cancel) -> Bool {
  ending.at >= cancel.at and ending == failure(ending.at, cancel.reason)
}

fn Prediction.note_omission(edit self, what: Str, ending: Ending) {
  if ending.value is :omitted(reason) { @lines.push("{ending.at} {what} ({reason.value})") }
}

fn Prediction.ask(edit self, service: Str, delay: Int, context: Context) -> Ending {
  Context { now, deadline, cancel, .. } = context
  if now == deadline { return failure(now, :timed_out) }

  @lines.push("{now} ask {service} {delay} by {deadline}")
  due = now + delay
  if service != "silent" and due < deadline and due <= cancel.at {
    if due == cancel.at { @actions_tie = true }
    return if service == "down" {
      failure(due, :refused("down"))
    } else {
      Ending { at: due, value: :number(delay) }
    }
  }

  (at, reason) = if deadline <= cancel.at {
    (deadline, Reason.timed_out)
  } else {
    (cancel.at, cancel.reason)
  }

  @lines.push("{at} cancel {service} {delay} ({reason})")
  failure(at, reason)
}

fn Prediction.sequence(edit self, plans: [Plan], context: Context) -> Ending {
  var ending = Ending { at: context.now, value: :nothing }
  for plan in plans {
    ending = @run(plan, Context { ..context, now: ending.at })
    if ending.value is :omitted(_) { break }
  }

  ending
}

fn Prediction.group(edit self, kind: Kind, pace: Pace, steps: [Step], context: Context) -> Ending {
  var rehearsal = Prediction {}
  (_, decisions) = rehearsal.steps(kind, pace, steps, context, none)
  if decisions.min_by(each => each.ending.at) is some(decision)
      and decision.ending.at < context.cancel.at {
    cancel = Cancel { at: decision.ending.at, reason: decision.reason }
    for other in decisions {
      if other.step == decision.step or other.ending.at != decision.ending.at { continue }
      @reasons_tie = true

      // The other one may come first, and cancel this one.
      var swapped = Prediction {}
      _ = swapped.steps(kind, pace, steps, Context { ..context, cancel }, other.step)
      if swapped.actions_tie or other.ending != decision.ending { @actions_tie = true }
    }

    (last, _) = @steps(kind, pace, steps, Context { ..context, cancel }, decision.step)
    return Ending { at: last.at, value: decision.ending.value }
  }

  // The group would be decided just as it's canceled.
  if decisions.any(each => not was_canceled(each.ending, context.cancel)) { @actions_tie = true }

  @steps(kind, pace, steps, context, none).0
}

// Returns how the group ends if nothing decides it, and each ending that could.
fn Prediction.steps(
  edit self,
  kind: Kind,
  pace: Pace,
  steps: [Step],
  context: Context,
  decider: Int?,
) -> (Ending, List<Decision>) {
  var body = Body { kind, pace, context, decider, now: context.now, end: context.now }
  stopped_by = @run_steps(edit body, steps, context.deadline)
  if stopped_by is some(reason) {
    (step, ending) = (body.step, failure(body.now, reason))
    if reason != :timed_out {
      body.decisions.push(Decision { step, ending, reason: :parent_failed })
    } else if kind == :all or (kind == :gather and has_required_start(body.skipped)) {
      told: Reason = if body.now < context.deadline { :parent_failed } else { late_body }
      body.decisions.push(Decision { step, ending, reason: told })
    } else {
      @note_omission("the rest of a group in {context.path}", ending)
    }
  }

  at = max(body.end, body.now)
  if body.is_canceled { return (failure(at, context.cancel.reason), body.decisions) }
  if kind != :first {
    return (Ending { at, value: Value.of_list(body.results) }, body.decisions)
  }

  has_timeout = stopped_by == :timed_out or body.results.has(Value.of_reason(:timed_out))
  reason: Reason = if has_timeout or at == context.deadline { :timed_out } else { :no_success }
  (failure(at, reason), body.decisions)
}

// Returns the failure that stopped the steps, if they weren't canceled.
fn Prediction.run_steps(edit self, edit body: Body, steps: [Step], deadline: Int) -> Reason? {
  for position, action in steps {
    if body.is_stopped { break }
    body.step += 1
    cancel = if body.decider == body.step { no_cancel } else { body.context.cancel }
    here = Context { ..body.context, now: body.now, cancel }
    match action {
      :start(plan, need, timeout) => @start(edit body, plan, need, timeout, here)
      :attempt(inner, timeout) => {
        reason = @run_steps(edit body, inner, min(deadline, body.now + timeout)) else continue
        @note_omission("an attempt in {here.path}", failure(body.now, reason))
      }
      :run(plan) => {
        ending = @run(plan, Context { ..here, deadline })
        body.now = ending.at
        :omitted(reason) = ending.value else continue
        body.skipped = steps[position + 1..]
        if not was_canceled(ending, cancel) { return reason.value }
        body.is_canceled = true
        body.is_stopped = true
      }
    }
  }

  none
}

// When the next child's turn comes, if nothing stops the group first.
fn Body.next_turn(self) -> Int {
  if @turns.size < @results.size { return Int.max_value() }
  previous = @turns.last() else return @now
  room_at = if @pace.at_once is some(limit) and @turns.size >= limit {
    @turns.map(turn => turn.passed_on_at).sorted()[@turns.size - limit]
  } else {
    @now
  }

  max(max(@now, room_at), min(previous.passed_on_at, previous.at + @pace.stagger))
}

// Runs a child from its turn, or ends it when its group does.
fn Prediction.take_turn(
  edit self,
  edit body: Body,
  plan: Plan,
  timeout: Int,
  context: Context,
) -> Ending {
  Context { now, deadline, cancel, .. } = context
  turn = body.next_turn()
  if now == deadline and body.pace != (Pace {}) { @reasons_tie = true }
  if turn > now and turn >= min(deadline, cancel.at) {
    if turn == cancel.at and turn < deadline { @actions_tie = true }
    missed = if deadline <= cancel.at {
      failure(deadline, :timed_out)
    } else {
      failure(cancel.at, cancel.reason)
    }

    @note_omission("a turn for {context.path}", missed)
    return missed
  }

  child = Context { ..context, now: turn }.limited(timeout)
  ending = if child.deadline == turn { failure(turn, :timed_out) } else { @run(plan, child) }
  @note_omission(context.path, ending)

  // A child that decides its group, or is canceled with it, passes on its turn too late.
  is_too_late = body.decider == body.step or was_canceled(ending, cancel)
  body.turns.push(Turn { at: turn, passed_on_at: ending.at + Int(is_too_late) })
  ending
}

fn Prediction.start(
  edit self,
  edit body: Body,
  plan: Plan,
  need: Need,
  timeout: Int,
  context: Context,
) {
  (step, now) = (body.step, body.now)
  if now == body.context.cancel.at { @reasons_tie = true }
  child = Context { ..context, path: "{context.path}/task[{body.results.size}]" }
  ending = @take_turn(edit body, plan, timeout, child)
  body.results.push(ending.value)
  if was_canceled(ending, context.cancel) { body.is_canceled = true }
  body.end = max(body.end, ending.at)
  if ending.value is :omitted(_) {
    if need == :required {
      body.decisions.push(Decision { step, ending, reason: :sibling_failed })
    }
  } else if body.kind == :first {
    body.decisions.push(Decision { step, ending, reason: :lost_race })
  }
}
