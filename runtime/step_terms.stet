// The terms that the claims of single steps use, to say what one step did. Only proofs read this.

part of machine

// Why a task that's about to finish has no result.
spec fn Scheduler.failure_of(self, id: TaskId, source: Slot) -> Reason? {
  task = try @tasks.get(id)
  value = try (task.scopes.first()?.verdict else task.frame.registers.get(source))
  reason_in(value)
}

// The failure that a task's attempt catches as it closes. A cancellation has ended the scope below
// too.
spec fn Scheduler.caught_by(self, id: TaskId) -> Reason? {
  task = try @tasks.get(id)
  if @has_verdict(id, task.scopes.size - 2) { none } else { @top_failure(id) }
}

spec fn Scheduler.reason_at(self, id: TaskId, slot: Slot) -> Reason? {
  task = try @tasks.get(id)
  reason_in(try task.frame.registers.get(slot))
}

spec fn reason_in(value: Value) -> Reason? {
  if value is :omitted(reason) { reason.value } else { none }
}

spec fn Scheduler.unlisted_in(self, id: Id<Page>, reason: Reason) -> Int {
  if @pages.get(id) is some(page) { page.unlisted.get(reason) else 0 } else { 0 }
}

spec fn Scheduler.has_counts_in(self, id: Id<Page>, report: Report) -> Bool {
  @pages.get(id) is some(page)
    and report.unlisted.size == page.unlisted.size
    and every at in 0..report.unlisted.size {
      report.unlisted[at].reason == page.unlisted.key_at(at)
        and report.unlisted[at].count == page.unlisted.value_at(at)
    }
}

// The page has the omissions that it had `earlier`, and one more if there's a `failure`. That's
// listed if there was room, and otherwise counted.
spec fn Scheduler.has_recorded(
  self,
  earlier: Scheduler,
  page: Id<Page>,
  missing: Missing,
  failure: Reason?,
) -> Bool {
  (before, after) = (earlier.omissions_of(page), @omissions_of(page))
  has_room = before.size < @options.omissions_per_page
  (every reason: Reason {
    @unlisted_in(page, reason)
      == earlier.unlisted_in(page, reason) + Int(not has_room and failure == reason)
  })
    and if has_room and failure is some(reason) {
      after.last() is some(added)
        and identical(after, before + [added])
        and added.missing == missing
        and added.reason == reason
        and added.at == @now()
    } else {
      identical(after, before)
    }
}

spec fn Scheduler.has_just_started(self, parent: TaskId, plan: ChildPlan) -> Bool {
  if not @has_scope(parent, plan.depth) { return false }
  group = @tasks[parent].scopes[plan.depth]
  child = chain_in(group).last
  @group_of(child) is some(member)
    and member.need == plan.need
    and @deadline_of(child, 0)
      == if @lacks_turn(child) {
        group.deadline
      } else {
        narrowed(group.deadline, @timers.now, plan.timeout)
      }
}

// Why a task's top scope has failed.
spec fn Scheduler.top_failure(self, id: TaskId) -> Reason? {
  task = try @tasks.get(id)
  reason_in(try task.scopes.last()?.verdict)
}

spec fn Scheduler.may_owe_gather_a_child(self, id: TaskId) -> Bool {
  @tasks.get(id) is some(task)
    and task.scopes.last() is some(scope)
    and scope.kind is :group(group)
    and group.policy == :gather
    and task.frame.next < group.required_end
}
