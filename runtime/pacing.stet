// Children that wait for their turns.
//
// A waiting child is a task like any other, in a wait that its group's deadline will end. So it's
// counted, canceled and timed out as the others are, and then goes straight to its last
// instruction.

part of machine

fn Scheduler.line_up(edit self, parent: TaskId, depth: Int, waiter: Waiter) {
  edit group = @tasks[parent].scopes[depth]
  edit turns = group.turns else panic("a child only waits in a group that takes turns")
  turns.line.push_back(waiter)
  @timers.set(waiter.task, group.deadline)
  @tasks[waiter.task].state = :in_line
}

// Begins each of a group's waiting children whose turn is due. If only a stagger holds the next one
// back, its timer is moved up to the end of that.
fn Scheduler.pass_turns(edit self, parent: TaskId, depth: Int) {
  loop {
    edit group = @tasks[parent].scopes[depth]
    edit turns = group.turns else return
    if group.verdict is not none or @timers.now >= group.deadline { return }
    Waiter { task, timeout } = turns.line.first() else return
    due = turns.next_due() else return
    if not turns.admit(turns.given, @timers.now) { return @timers.bring_forward(task, due) }

    _ = turns.line.pop_front()
    deadline = narrowed(group.deadline, @timers.now, timeout)
    @tasks[task].has_had_turn = true
    @tasks[task].scopes[0].deadline = deadline
    @timers.clear(task)
    @begin_child(task)
  }
}
