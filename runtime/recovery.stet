// The scopes that let a script act on a failure.

part of machine

fn Machine.open_attempt(edit self, id: TaskId, timeout: Span?, exit: Address) {
  edit task = @tasks[id]
  deadline = narrowed(task.top().deadline, @timers.now, timeout)
  task.scopes.push(Scope { kind: :attempt, deadline, exit })
}

fn Machine.close_attempt(edit self, id: TaskId, target: Slot) {
  edit task = @tasks[id]
  attempt = task.pop_scope()
  if task.top().verdict is not none {
    task.frame.next = task.top().exit
  } else if attempt.verdict is some(failure) {
    task.frame.registers[target] = failure
  }
}
