// What holds of the scheduler between any two of its steps. Only proofs read this.
//
// None of it depends on the bytecode being well formed, since the steps check what they need of it.

part of machine

spec data Serial { value: Int = 0 }
spec data Promise { page: Id<Page>, deadline: Time }

spec fn Scheduler.is_sound(self) -> Bool {
  @is_well_formed() and @has_spread() and @turns_are_sound() and @turns_are_prompt()
}

// This much holds even while a cancellation spreads.
spec fn Scheduler.is_well_formed(self) -> Bool {
  @is_well_formed_but_for_queue() and @queue_is_sound()
}

// And this much while a child is being started.
spec fn Scheduler.is_well_formed_but_for_queue(self) -> Bool {
  @timers.is_sound()
    and @tasks.size <= no_task
    and @vacancies_are_sound()
    and @scopes_are_sound()
    and @deadlines_are_nested()
    and @waits_are_sound()
    and @children_are_sound()
    and @chains_are_sound()
    and @pages_are_sound()
    and @counts_are_sound()
    and @omissions_are_within_limit()
    and @promises_are_kept()
}

// No task can run until the host makes its next call.
spec fn Scheduler.is_idle(self) -> Bool { @running is none and @ready.size == 0 }

spec fn Scheduler.is_live(self, id: TaskId) -> Bool {
  id < @tasks.size and @tasks[id].state is not :finished
}

spec fn Scheduler.is_ready(self, id: TaskId) -> Bool {
  id < @tasks.size and @tasks[id].state is :ready
}

// A place is only offered for reuse once, and not before its task has finished.
spec fn Scheduler.vacancies_are_sound(self) -> Bool {
  (every id in @vacant { id < @tasks.size and @tasks[id].state is :finished })
    and every j in 0..@vacant.size {
      every i in 0..j { @vacant[i] != @vacant[j] }
    }
}

spec fn Scheduler.scopes_are_sound(self) -> Bool {
  @births.value >= 0 and every task in @tasks {
    0 <= task.birth.value <= @births.value
      and (task.scopes.size == 0) == (task.state is :finished)
      and (task.state is not :joining
        or chain_in(task.scopes[task.scopes.size - 1]).first != no_task)
      and (task.scopes.size == 0 or task.scopes[0].kind is :task)
      and every scope in task.scopes { scope.deadline <= task.scopes[0].deadline }
  }
}

// A cleanup may use the time that the scope below it held back. No other scope outlasts the one
// below.
spec fn Scheduler.deadlines_are_nested(self) -> Bool {
  every id: TaskId {
    every depth: Int {
      if depth > 0 and @has_scope(id, depth) {
        @deadline_of(id, depth)
          <= @deadline_of(id, if @is_cleanup(id, depth) { depth - 2 } else { depth - 1 })
      }
    }
  }
}

// A request is open only while its task waits for it, and each wait has a timer that ends it by the
// deadline of the scope that it's in.
spec fn Scheduler.waits_are_sound(self) -> Bool {
  @settled_at <= @timers.now
    and (every id: TaskId { @mailbox.request_of(id) == @awaited_by(id) })
    and (every id: TaskId { (@timers.time_of(id) is not none) == @is_waiting(id) })
    and every id: TaskId {
      if @timers.time_of(id) is some(time) {
        @settled_at < time <= @deadline_of(id, @tasks[id].scopes.size - 1)
      }
    }
}

spec fn Scheduler.awaited_by(self, id: TaskId) -> RequestId? {
  if id < @tasks.size and @tasks[id].state is :requesting(request, _) { request } else { none }
}

spec fn Scheduler.has_abandoned(self, request: RequestId) -> Bool {
  @mailbox.was_sent(request)
    and not @mailbox.answered.has(request)
    and @awaited_by(request.task) != request
}

spec fn Scheduler.is_waiting(self, id: TaskId) -> Bool {
  id < @tasks.size and @tasks[id].state is (:sleeping | :overdue | :in_line | :requesting(_, _))
}

spec fn Scheduler.has_scope(self, id: TaskId, depth: Int) -> Bool {
  id < @tasks.size and 0 <= depth < @tasks[id].scopes.size
}

spec fn Scheduler.deadline_of(self, id: TaskId, depth: Int) -> Time {
  if @has_scope(id, depth) { @tasks[id].scopes[depth].deadline } else { 0s }
}

// A scope's unfinished children. Only a group has any.
spec fn chain_in(scope: Scope) -> Chain {
  if scope.kind is :group(group) { group.children } else { Chain {} }
}

// The group that a task is in, until it finishes.
spec fn Scheduler.group_of(self, id: TaskId) -> Membership? {
  if @is_live(id) { @tasks[id].membership } else { none }
}

spec fn Scheduler.is_child_of(self, id: TaskId, parent: TaskId, depth: Int) -> Bool {
  @group_of(id) is some(member) and member.parent == parent and member.depth == depth
}

// A child's group is open, and its deadline is no later than the group's.
spec fn Scheduler.children_are_sound(self) -> Bool {
  every id: TaskId {
    if @group_of(id) is some(member) {
      @has_scope(member.parent, member.depth)
        and @deadline_of(id, 0) <= @deadline_of(member.parent, member.depth)
        and @tasks[id].page == @tasks[member.parent].page
        and @tasks[id].birth.value > @tasks[member.parent].birth.value
    }
  }
}

// Each group's chain has just its unfinished children.
spec fn Scheduler.chains_are_sound(self) -> Bool {
  (every id: TaskId {
    if @group_of(id) is some(member) {
      @siblings.name_of(id) == group_name(member.parent, member.depth)
    } else {
      @siblings.name_of(id) is none
    }
  })
    and every id: TaskId {
      every depth: Int {
        if @has_scope(id, depth) {
          @siblings.has_ends(group_name(id, depth), chain_in(@tasks[id].scopes[depth]))
        }
      }
    }
}

spec fn group_name(parent: TaskId, depth: Int) -> ChainName {
  ChainName { major: parent, minor: depth }
}

spec fn Scheduler.queue_is_sound(self) -> Bool {
  every id: TaskId {
    if @is_ready(id) { @running == id or @ready.items().has(id) }
  }
}

// The pages are those whose roots haven't finished, and none is past its deadline.
spec fn Scheduler.pages_are_sound(self) -> Bool {
  (every page: Id<Page> {
    if @root_of(page) is some(root) {
      @is_live(root)
        and @group_of(root) is none
        and @tasks[root].page == page
        and @timers.now <= @deadline_of(root, 0)
    }
  })
    and every id: TaskId {
      if @is_live(id) and @group_of(id) is none { @root_of(@tasks[id].page) == id }
    }
}

spec fn Scheduler.root_of(self, page: Id<Page>) -> TaskId? { @pages.get(page)?.root }

// A page's counts are those of its unfinished tasks, and are within the limit.
spec fn Scheduler.counts_are_sound(self) -> Bool {
  every page: Id<Page> {
    every allowance: Allowance {
      @unfinished_in(page, allowance) == @counted_in(page, allowance) <= @options.tasks_per_page
    }
  }
}

spec fn Scheduler.unfinished_in(self, page: Id<Page>, allowance: Allowance) -> Int {
  @tasks.count(
    task => task.state is not :finished and task.page == page and task.allowance == allowance
  )
}

spec fn Scheduler.counted_in(self, id: Id<Page>, allowance: Allowance) -> Int {
  if @pages.get(id) is some(page) { page.unfinished(allowance) } else { 0 }
}

spec fn Scheduler.omissions_of(self, id: Id<Page>) -> [Omission] {
  if @pages.get(id) is some(page) { page.omissions } else { [] }
}

spec fn Scheduler.omissions_are_within_limit(self) -> Bool {
  every page: Id<Page> { @omissions_of(page).size <= @options.omissions_per_page }
}

spec fn Scheduler.promises_are_kept(self) -> Bool {
  every promise in @promises {
    @has_kept(promise)
      or (@root_of(promise.page) is some(root) and @deadline_of(root, 0) == promise.deadline)
  }
}

spec fn Scheduler.has_kept(self, promise: Promise) -> Bool {
  @mailbox.has_reported(PageId { number: promise.page.number() }, promise.deadline)
}

// A task that can't run is waiting for a timer, or for a child, which is younger and is due no
// later.
proof fn has_a_timer_by_its_deadline(scheduler: Scheduler, id: TaskId) {
  require scheduler.is_sound(), scheduler.is_idle(), scheduler.is_live(id)
  decreases scheduler.births.value - scheduler.tasks[id].birth.value
  claim any waiter: TaskId {
    scheduler.timers.time_of(waiter) is some(time) and time <= scheduler.deadline_of(id, 0)
  }

  task = scheduler.tasks[id]
  if task.state is :joining {
    has_a_timer_by_its_deadline(scheduler, chain_in(task.scopes[task.scopes.size - 1]).first)
  }
}

proof fn inner_scopes_end_no_later(scheduler: Scheduler, id: TaskId, outer: Int, inner: Int) {
  require scheduler.deadlines_are_nested(), 0 <= outer <= inner, scheduler.has_scope(id, inner)
  require not scheduler.is_cleanup(id, outer + 1)
  decreases inner
  claim scheduler.deadline_of(id, inner) <= scheduler.deadline_of(id, outer)

  if inner > outer {
    below = if scheduler.is_cleanup(id, inner) { inner - 2 } else { inner - 1 }
    inner_scopes_end_no_later(scheduler, id, outer, below)
  }
}

// So a root that has closed its groups is the last task of its page.
proof fn is_root_or_below_its_group(scheduler: Scheduler, id: TaskId) {
  require scheduler.is_sound(), scheduler.is_live(id)
  decreases scheduler.tasks[id].birth.value
  claim scheduler.root_of(scheduler.tasks[id].page) is some(root)
    and (root == id or scheduler.has_scope(root, 1))

  if scheduler.group_of(id) is some(member) { is_root_or_below_its_group(scheduler, member.parent) }
}
