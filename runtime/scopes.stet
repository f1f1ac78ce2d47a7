// Failure and cancellation.
//
// A task has a stack of scopes, of which the lowest is the task itself. A scope ends early by being
// given a verdict, which never changes. Whenever its top scope has one, the task goes straight to
// the instruction that closes that scope. So scopes close in order, however they end.

part of machine

type ScopeKind =
  | task
  | attempt
  | guarded  // Work that has a cleanup. It stays open under the cleanup, to keep its verdict.
  | cleanup
  | group(Group)

type Scope {
  kind: ScopeKind,
  deadline: Time,
  exit: Address,  // The instruction that closes it.
  verdict: Value? = none,
}

fn Task.top(self) -> edit Scope { @scopes[@scopes.size - 1] }

fn Task.pop_scope(edit self) -> Scope {
  // A group never finishes while one of its children is still running.
  require not @top().has_children()

  @scopes.pop() else panic("a scope is closed only once")
}

fn Task.open_scope(edit self, take kind: ScopeKind, deadline: Time, exit: Address) {
  // Only a cleanup begins in a scope that has ended.
  require kind is :cleanup or @top().verdict is none

  @scopes.push(Scope { kind, deadline, exit })
}

// Closes a scope other than the task's own.
fn Task.close_scope(edit self) -> Scope {
  require @scopes.size > 1

  @pop_scope()
}

// Fails a scope that isn't a group, and so has nothing to cancel.
fn Task.fail_top_scope(edit self, take reason: Frozen<Reason>) {
  @top().verdict = :omitted(reason)
  @frame.next = @top().exit
}

// Gives a task that isn't waiting the result of a request, or of the scope that it has just closed.
fn Scheduler.deliver(edit self, id: TaskId, target: Slot, take value: Value) {
  proved require @is_sound() and @is_ready(id)
  claim @is_sound()

  edit task = @tasks[id]
  if task.top().verdict is not none {
    task.frame.next = task.top().exit
  } else if value is :omitted(reason) {
    @raise(id, reason)
  } else {
    task.frame.registers[target] = value
  }
}

// Fails the top scope of a task that isn't waiting.
fn Scheduler.raise(edit self, id: TaskId, take reason: Frozen<Reason>) {
  proved require @is_sound() and @is_ready(id)
  claim @is_sound()

  // Rule 9. A gather fails if its body stops short of `required_end`.
  claim if (old self).may_owe_gather_a_child(id) { @top_failure(id) == old reason.value }

  // A failure other than a timeout ends any scope. No task starts or finishes here.
  claim if old reason.value != :timed_out { @top_failure(id) == old reason.value }
  claim every other: TaskId { @is_live(other) == (old self).is_live(other) }

  edit task = @tasks[id]
  :group(group) = task.top().kind else return task.fail_top_scope(reason)
  can_carry_on = survives_late_body(group.policy, task.frame.next < group.required_end)
  task.frame.next = task.top().exit
  depth = task.scopes.size - 1
  is_timeout = reason.value is :timed_out
  if is_timeout and can_carry_on {
    task.top().group().has_late_body = true
    @record_omission(id, :rest_of_group, :timed_out)
  } else if is_timeout and @timers.now >= task.top().deadline {
    @decide_group(id, depth, :omitted(reason), :timed_out)
  } else {
    // Even if something shorter timed out, the children still had time, and aren't to blame.
    @decide_group(id, depth, :omitted(reason), :parent_failed)
  }
}

// Cancels a task's scopes from `depth` up, the tasks in `to_cancel`, and all that's below them.
// None of them runs until all have been told. It visits no other task.
fn Scheduler.cancel_from(edit self, id: TaskId, depth: Int, reason: Frozen<Reason>) {
  proved require @is_well_formed() and @has_only_decided_groups_to_cancel()
  proved require if depth == 0 { @is_live(id) } else { @has_verdict(id, depth - 1) }
  proved require every other: TaskId {
    if @is_untold(other) { @is_to_be_canceled(other) }
  }

  proved require @has_spread_except_at(id, depth)
  proved require @turns_are_sound() and @turns_are_prompt() and not @lacks_turn(id)

  // Rule 5. Nothing is canceled as timed out unless the group around it has reached its deadline.
  proved require reason.value != :timed_out or (depth > 0 and @deadline_of(id, depth - 1) <= @now())

  claim @is_sound() and @has_reached(id, depth)
  claim @has_same_tree_as(old self) and @has_canceled_only_below(old self, id, depth)

  @abandon(id, depth, reason)
  while @to_cancel.pop_front() is some(children) {
    invariant @is_well_formed() and @has_only_decided_groups_to_cancel() and @has_reached(id, depth)
    invariant @has_same_tree_as(old self) and @has_canceled_only_below(old self, id, depth)
    invariant every other: TaskId { @has_spread_within(other) }
    invariant every other: TaskId {
      if @is_untold(other) { @is_to_be_canceled(other) }
    }

    var child = children.first
    prove every other: TaskId {
      if @chain_around(other) == children { @siblings.is_at_or_after(other, child) }
    }

    while child != no_task {
      invariant @is_well_formed()
        and @has_only_decided_groups_to_cancel()
        and @has_reached(id, depth)
      invariant child == no_task or @is_in_decided_group(child)
      invariant every other: TaskId {
        if @is_untold(other) {
          @is_to_be_canceled(other) or @siblings.is_at_or_after(other, child)
        }
      }

      spec before = self
      @abandon(child, 0, reason)
      proof cancellations_add_up(old self, before, self, id, depth, child)
      prove @is_in_decided_group(child)
      child = @siblings.after(child)
    }
  }

  proof cancellation_keeps_turns(old self, self, id, depth)
}

// Cancels one task's scopes from `depth` up, and adds their children to `to_cancel`.
fn Scheduler.abandon(edit self, id: TaskId, depth: Int, reason: Frozen<Reason>) {
  proved require @is_well_formed() and @has_only_decided_groups_to_cancel()
  proved require if depth == 0 { @is_live(id) } else { @has_verdict(id, depth - 1) }
  proved require @has_spread_except_at(id, depth)
  claim @is_well_formed() and @has_only_decided_groups_to_cancel() and @has_reached(id, depth)
  claim @has_same_tree_as(old self) and @has_canceled_only_below(old self, id, depth)
  claim every other: TaskId { @has_spread_within(other) }
  claim every other: TaskId {
    if @is_untold(other) and not @is_to_be_canceled(other) {
      (old self).is_untold(other) and not (old self).is_to_be_canceled(other)
    }
  }

  @cancel_steps += 1
  for level in depth..@tasks[id].scopes.size {
    invariant @is_well_formed() and @has_only_decided_groups_to_cancel()
    invariant @has_same_tree_as(old self) and @has_canceled_only_below(old self, id, depth)

    // The cancellation has got as far as `level`.
    invariant @has_spread_except_at(id, level)
    invariant if level == depth {
      depth == 0 or @has_verdict(id, depth - 1)
    } else {
      @has_verdict(id, depth) and @has_verdict(id, level - 1)
    }

    invariant every other: TaskId {
      if @is_untold(other) and not @is_to_be_canceled(other) {
        (old self).is_untold(other) and not (old self).is_to_be_canceled(other)
      }
    }

    @cancel_steps += 1
    edit scope = @tasks[id].scopes[level]

    // The task will find the verdicts below its cleanup when that's over.
    if scope.kind is :cleanup { return }

    // All that's inside a scope with a verdict has been canceled, so no subtree is walked twice.
    if scope.verdict is not none { return }
    scope.verdict = :omitted(reason)
    if scope.has_children() { @to_cancel.push_back(scope.group().children) }
  }

  spec told = self  // Every scope has been told, and only the wait is left to end.
  @tasks[id].frame.next = @tasks[id].top().exit
  @interrupt(id, reason.value)

  prove @has_same_tree_as(told)
  prove every other: TaskId {
    every level: Int { @has_verdict(other, level) == told.has_verdict(other, level) }
  }

  prove every other: TaskId { @chain_around(other) == told.chain_around(other) }
  prove @waits_are_sound()
  prove @children_are_sound()
  prove @promises_are_kept()
}
