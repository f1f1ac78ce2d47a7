// What holds of the scheduler between any two of its steps. Only proofs read this.
//
// None of it depends on the bytecode being well formed, since the steps check what they need of it.

part of machine

spec fn Scheduler.is_sound(self) -> Bool {
  @timers.is_sound()
    and @tasks.size <= no_task
    and @vacancies_are_sound()
    and @scopes_are_sound()
    and @waits_are_sound()
    and @children_are_sound()
    and @chains_are_sound()
}

spec fn Scheduler.is_live(self, id: TaskId) -> Bool {
  id < @tasks.size and @tasks[id].state is not :finished
}

spec fn Scheduler.is_ready(self, id: TaskId) -> Bool {
  id < @tasks.size and @tasks[id].state is :ready
}

// A place is only offered for reuse once, and not before its task has finished.
spec fn Scheduler.vacancies_are_sound(self) -> Bool {
  (every id in @vacant { id < @tasks.size and @tasks[id].state is :finished })
    and every j in 0..@vacant.size {
      every i in 0..j { @vacant[i] != @vacant[j] }
    }
}

spec fn Scheduler.scopes_are_sound(self) -> Bool {
  every task in @tasks {
    (task.scopes.size == 0) == (task.state is :finished)
      and (task.state is not :joining
        or task.scopes[task.scopes.size - 1].children.first != no_task)
      and every scope in task.scopes { scope.deadline <= task.scopes[0].deadline }
  }
}

// A request is open only while its task waits for it, and each wait has a timer that ends it by the
// task's deadline.
spec fn Scheduler.waits_are_sound(self) -> Bool {
  (every id: TaskId { @mailbox.request_of(id) == @awaited_by(id) })
    and (every id: TaskId { (@timers.time_of(id) is not none) == @is_waiting(id) })
    and every id: TaskId {
      if @timers.time_of(id) is some(time) { time <= @deadline_of(id, 0) }
    }
}

spec fn Scheduler.awaited_by(self, id: TaskId) -> RequestId? {
  if id < @tasks.size and @tasks[id].state is :requesting(request, _) { request } else { none }
}

spec fn Scheduler.has_abandoned(self, request: RequestId) -> Bool {
  @mailbox.was_sent(request)
    and not @mailbox.answered.has(request)
    and @awaited_by(request.task) != request
}

spec fn Scheduler.is_waiting(self, id: TaskId) -> Bool {
  id < @tasks.size and @tasks[id].state is (:sleeping | :overdue | :requesting(_, _))
}

spec fn Scheduler.has_scope(self, id: TaskId, depth: Int) -> Bool {
  id < @tasks.size and 0 <= depth < @tasks[id].scopes.size
}

spec fn Scheduler.deadline_of(self, id: TaskId, depth: Int) -> Time {
  if @has_scope(id, depth) { @tasks[id].scopes[depth].deadline } else { 0s }
}

// The group that a task is in, until it finishes.
spec fn Scheduler.group_of(self, id: TaskId) -> Membership? {
  if @is_live(id) { @tasks[id].membership } else { none }
}

// A child's group is open, and its deadline is no later than the group's.
spec fn Scheduler.children_are_sound(self) -> Bool {
  every id: TaskId {
    if @group_of(id) is some(member) {
      @has_scope(member.parent, member.depth)
        and @deadline_of(id, 0) <= @deadline_of(member.parent, member.depth)
    }
  }
}

// Each group's chain has just its unfinished children.
spec fn Scheduler.chains_are_sound(self) -> Bool {
  (every id: TaskId {
    if @group_of(id) is some(member) {
      @siblings.name_of(id) == group_name(member.parent, member.depth)
    } else {
      @siblings.name_of(id) is none
    }
  })
    and every id: TaskId {
      every depth: Int {
        if @has_scope(id, depth) {
          @siblings.has_ends(group_name(id, depth), @tasks[id].scopes[depth].children)
        }
      }
    }
}

spec fn group_name(parent: TaskId, depth: Int) -> ChainName {
  ChainName { major: parent, minor: depth }
}
