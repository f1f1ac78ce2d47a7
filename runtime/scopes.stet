// Failure and cancellation.
//
// A task has a stack of scopes, of which the lowest is the task itself. A scope ends early by being
// given a verdict, which never changes. Whenever its top scope has one, the task goes straight to
// the instruction that closes that scope. So scopes close in order, however they end.

part of machine

type Scope {
  deadline: Time,
  exit: Address,  // The instruction that closes it.
  verdict: Value? = none,
}

fn Task.top(self) -> edit Scope { @scopes[@scopes.size - 1] }
fn Task.pop_scope(edit self) -> Scope { @scopes.pop() else panic("a scope is closed only once") }

// Fails the top scope of a task that isn't waiting.
fn Machine.raise(edit self, id: TaskId, take reason: Frozen<Reason>) {
  edit task = @tasks[id]
  task.frame.next = task.top().exit
  task.top().verdict = :omitted(reason)
}

// Cancels a task's scopes from `depth` up.
fn Machine.abandon(edit self, id: TaskId, depth: Int, reason: Frozen<Reason>) {
  edit task = @tasks[id]
  for edit scope in task.scopes[depth..] { scope.verdict = :omitted(reason) }
  task.frame.next = task.top().exit
  @interrupt(id, reason.value)
}
