// How far a cancellation has spread, and what it may change. Only proofs read this.

part of machine

// Each verdict has reached all that's inside its scope, other than cleanups.
spec fn Scheduler.has_spread(self) -> Bool {
  @to_cancel.size == 0
    and (every id: TaskId { @has_spread_within(id) })
    and every id: TaskId { not @is_untold(id) }
}

spec fn Scheduler.has_verdict(self, id: TaskId, depth: Int) -> Bool {
  @has_scope(id, depth) and @tasks[id].scopes[depth].verdict is not none
}

spec fn Scheduler.is_cleanup(self, id: TaskId, depth: Int) -> Bool {
  @has_scope(id, depth) and @tasks[id].scopes[depth].kind is :cleanup
}

// Each verdict in a task has reached the next scope, or if there's none, has ended the task's wait.
spec fn Scheduler.has_spread_within(self, id: TaskId) -> Bool {
  every depth: Int {
    if @has_verdict(id, depth) { @has_reached(id, depth + 1) }
  }
}

spec fn Scheduler.has_spread_except_at(self, origin: TaskId, next: Int) -> Bool {
  every id: TaskId {
    every depth: Int {
      if @has_verdict(id, depth) {
        @has_reached(id, depth + 1) or (id == origin and depth + 1 == next)
      }
    }
  }
}

spec fn Scheduler.has_reached(self, id: TaskId, depth: Int) -> Bool {
  if @has_scope(id, depth) {
    @has_verdict(id, depth) or @is_cleanup(id, depth)
  } else {
    not @is_waiting(id)
  }
}

spec fn Scheduler.is_in_decided_group(self, id: TaskId) -> Bool {
  @group_of(id) is some(member) and @has_verdict(member.parent, member.depth)
}

// The task's group has a verdict, and the task hasn't been canceled.
spec fn Scheduler.is_untold(self, id: TaskId) -> Bool {
  @is_in_decided_group(id) and not @has_verdict(id, 0)
}

// The task's group is in `to_cancel`.
spec fn Scheduler.is_to_be_canceled(self, id: TaskId) -> Bool {
  @group_of(id) is some(member)
    and @has_scope(member.parent, member.depth)
    and @to_cancel.items().has(chain_in(@tasks[member.parent].scopes[member.depth]))
}

spec fn Scheduler.has_only_decided_groups_to_cancel(self) -> Bool {
  every chain in @to_cancel.items() {
    chain.first == no_task
      or (@is_in_decided_group(chain.first) and @chain_around(chain.first) == chain)
  }
}

// The chain of a task's group.
spec fn Scheduler.chain_around(self, id: TaskId) -> Chain? {
  member = try @group_of(id)
  if @has_scope(member.parent, member.depth) {
    chain_in(@tasks[member.parent].scopes[member.depth])
  } else {
    none
  }
}

// Only verdicts have been added since `earlier`, and waits ended.
spec fn Scheduler.has_same_tree_as(self, earlier: Scheduler) -> Bool {
  @tasks.size == earlier.tasks.size
    and (every id: TaskId {
      @group_of(id) == earlier.group_of(id) and @lacks_turn(id) == earlier.lacks_turn(id)
    })
    and every id: TaskId {
      every depth: Int {
        @has_scope(id, depth) == earlier.has_scope(id, depth)
          and (not @has_scope(id, depth)
            or keeps(@tasks[id].scopes[depth], earlier.tasks[id].scopes[depth]))
      }
    }
}

spec fn keeps(scope: Scope, earlier: Scope) -> Bool {
  identical(scope.kind, earlier.kind)
    and scope.deadline == earlier.deadline
    and (identical(scope.verdict, earlier.verdict)
      or (earlier.verdict is none and scope.verdict is some(:omitted(_))))
}

// Since `earlier`, no cleanup has been canceled, and no scope but the one at `depth` in `origin`,
// unless it's directly inside one that has a verdict. No wait has ended but in a canceled scope.
spec fn Scheduler.has_canceled_only_below(
  self,
  earlier: Scheduler,
  origin: TaskId,
  from: Int,
) -> Bool {
  (every id: TaskId {
    every depth: Int {
      if @has_verdict(id, depth) and not earlier.has_verdict(id, depth) {
        not @is_cleanup(id, depth)
          and ((id == origin and depth == from) or @is_inside_a_verdict(id, depth))
      }
    }
  })
    and every id: TaskId {
      if id < @tasks.size
          and id < earlier.tasks.size
          and (@tasks[id].state != earlier.tasks[id].state
            or @timers.time_of(id) != earlier.timers.time_of(id)) {
        @is_ready(id) and @has_verdict(id, @tasks[id].scopes.size - 1)
      }
    }
}

spec fn Scheduler.is_inside_a_verdict(self, id: TaskId, depth: Int) -> Bool {
  if depth == 0 { @is_in_decided_group(id) } else { @has_verdict(id, depth - 1) }
}

// Canceling a child of a decided group is part of the cancellation that decided it.
proof fn cancellations_add_up(
  first: Scheduler,
  middle: Scheduler,
  last: Scheduler,
  origin: TaskId,
  from: Int,
  child: TaskId,
) {
  require middle.has_same_tree_as(first), middle.has_canceled_only_below(first, origin, from)
  require last.has_same_tree_as(middle), last.has_canceled_only_below(middle, child, 0)
  require middle.is_in_decided_group(child)
  claim last.has_same_tree_as(first) and last.has_canceled_only_below(first, origin, from)
}
