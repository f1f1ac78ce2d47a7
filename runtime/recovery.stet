// The scopes that let a script act on a failure.

part of machine

fn Scheduler.open_attempt(edit self, id: TaskId, timeout: Span?, exit: Address) {
  proved require @is_sound() and @is_ready(id)
  claim @is_sound()

  edit task = @tasks[id]
  deadline = narrowed(task.top().deadline, @timers.now, timeout)
  task.open_scope(:attempt, deadline, exit)
}

fn Scheduler.close_attempt(edit self, id: TaskId, target: Slot) {
  proved require @is_sound() and @is_ready(id)
  claim @is_sound()

  edit task = @tasks[id]
  attempt = task.close_scope()
  if task.top().verdict is not none {
    task.frame.next = task.top().exit
  } else if attempt.verdict is some(failure) {
    task.frame.registers[target] = failure
  }
}

fn Scheduler.open_guarded(edit self, id: TaskId, budget: SpanIndex, exit: Address) {
  proved require @is_sound() and @is_ready(id)
  claim @is_sound()

  edit task = @tasks[id]
  deadline = leaving_room(task.top().deadline, @timers.now, task.frame.code.spans[budget])
  task.open_scope(:guarded, deadline, exit)
}

fn Scheduler.open_cleanup(edit self, id: TaskId, outcome: Slot, budget: SpanIndex, exit: Address) {
  proved require @is_sound() and @is_ready(id)
  claim @is_sound()

  edit task = @tasks[id]
  if task.top().verdict is some(failure) { task.frame.registers[outcome] = failure }

  // The cleanup uses the time that the guarded scope held back.
  inherited = task.scopes[task.scopes.size - 2].deadline
  deadline = narrowed(inherited, @timers.now, task.frame.code.spans[budget])
  task.open_scope(:cleanup, deadline, exit)
}

fn Scheduler.close_cleanup(edit self, id: TaskId, target: Slot) {
  proved require @is_sound() and @is_ready(id)
  claim @is_sound()

  cleanup = @tasks[id].close_scope()
  guarded = @tasks[id].close_scope()
  if cleanup.verdict is some(:omitted(reason)) { @record_omission(id, :cleanup, reason.value) }
  if guarded.verdict is some(failure) { @deliver(id, target, failure) }
}
