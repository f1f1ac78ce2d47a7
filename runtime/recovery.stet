// The scopes that let a script act on a failure.

part of machine

fn Scheduler.open_attempt(edit self, id: TaskId, timeout: Span?, exit: Address) {
  proved require @is_sound() and @is_ready(id)
  claim @is_sound()

  edit task = @tasks[id]
  deadline = narrowed(task.top().deadline, @timers.now, timeout)
  task.open_scope(:attempt, deadline, exit)
}

fn Scheduler.close_attempt(edit self, id: TaskId, target: Slot, last_caught: Slot) {
  proved require @is_sound() and @is_ready(id)
  claim @is_sound()

  // Rule 7. A caught failure adds one omission, unless it repeats the last, and nothing else adds
  // any.
  spec caught = (old self).caught_by(id)
  spec news = if caught == (old self).reason_at(id, last_caught) { none } else { caught }
  claim @has_recorded(old self, (old @tasks)[id].page, :attempt, news)
  claim @reason_at(id, last_caught) == (caught else (old self).reason_at(id, last_caught))

  edit task = @tasks[id]
  attempt = task.close_scope()
  if task.top().verdict is not none {
    task.frame.next = task.top().exit
  } else if attempt.verdict is some(:omitted(reason)) {
    is_repeat = task.frame.registers[last_caught] is :omitted(last) and last.value == reason.value
    task.frame.registers[target] = :omitted(reason)
    task.frame.registers[last_caught] = :omitted(reason)
    if not is_repeat { @record_omission(id, :attempt, reason.value) }
  }
}

fn Scheduler.open_guarded(edit self, id: TaskId, budget: SpanIndex, exit: Address) {
  proved require @is_sound() and @is_ready(id)
  claim @is_sound()

  edit task = @tasks[id]
  deadline = leaving_room(task.top().deadline, @timers.now, task.frame.code.spans[budget])
  task.open_scope(:guarded, deadline, exit)
}

fn Scheduler.open_cleanup(edit self, id: TaskId, outcome: Slot, budget: SpanIndex, exit: Address) {
  proved require @is_sound() and @is_ready(id)
  claim @is_sound()

  edit task = @tasks[id]
  if task.top().verdict is some(failure) { task.frame.registers[outcome] = failure }
  task.begin_cleanup(@timers.now, task.frame.code.spans[budget], exit)
}

fn Task.begin_cleanup(edit self, now: Time, budget: Span, exit: Address) {
  // The cleanup uses the time that the guarded scope held back.
  inherited = @scopes[@scopes.size - 2].deadline
  @open_scope(:cleanup, narrowed(inherited, now, budget), exit)
  @open_cleanups += 1
  @begin_inner_slice()
}

fn Scheduler.close_cleanup(edit self, id: TaskId, target: Slot) {
  proved require @is_sound() and @is_ready(id)
  claim @is_sound()

  cleanup = @tasks[id].close_scope()
  @tasks[id].open_cleanups -= 1
  passes = @tasks[id].end_inner_slice()
  if cleanup.verdict is some(:omitted(reason)) { @record_omission(id, :cleanup, reason.value) }

  // Without this, the proof needs a much longer search.
  prove @pages_are_sound()
    and @counts_are_sound()
    and @omissions_are_within_limit()
    and @promises_are_kept()

  if @rest_after_cleanup(id, passes, cleanup.deadline) is some(span) {
    return @sleep_as_cleanup(id, span, cleanup.exit)
  }

  guarded = @tasks[id].close_scope()
  if guarded.verdict is some(failure) { @deliver(id, target, failure) }
}

// Sleeps in a cleanup of its own, since the real one may have failed. `exit` then closes this too.
fn Scheduler.sleep_as_cleanup(edit self, id: TaskId, span: Span, exit: Address) {
  proved require @is_sound() and @is_ready(id)
  claim @is_sound()

  @tasks[id].begin_cleanup(@timers.now, span, exit)
  @tasks[id].frame.next = exit
  @sleep(id, span)
}
