// Groups: opening one, deciding it early, and waiting for the last of its children.

part of machine

// What a scope has if it's a group.
type Group {
  policy: Policy,
  required_end: Address,        // Its body may start a required child until it gets here.
  has_late_body: Bool = false,  // A timeout ended its body, and it carried on.
  children: Chain = Chain {},   // Those that haven't finished.
  results: List<Value> = [],    // A place for each child that it has started.
  turns: Box<Turns>? = none,    // Most groups have none, and run every child at once.
}

fn Scope.group(self) -> edit Group {
  if edit @kind is :group(group) { group } else { panic("only a group has children") }
}

fn Scope.has_children(self) -> Bool { @kind is :group(group) and not group.children.is_empty() }

fn Scheduler.open_group(edit self, id: TaskId, index: u32, exit: Address) {
  proved require @is_sound() and @is_ready(id)
  claim @is_sound()

  spec depth = (old @tasks)[id].scopes.size
  spec inherited = (old self).deadline_of(id, depth - 1)

  // The group opens unless the slice is used up, with the deadline that its plan asks for.
  claim @has_scope(id, depth) or (old self).has_used_slice(id)
  claim if @has_scope(id, depth) {
    (old @tasks)[id].frame.code.groups.get(index) is some(asked)
      and @deadline_of(id, depth)
        == group_deadline(inherited, @now(), asked.timeout, asked.spare, asked.at_least)
  }

  // Rule 13. Neither the group nor a sleep before it may last into the spare time.
  claim if (old @tasks)[id].frame.code.groups.get(index) is some(asked) and asked.at_least == 0s {
    (if @has_scope(id, depth) { some(@deadline_of(id, depth)) } else { @timers.time_of(id) })
        is some(end)
      and inherited - end >= min(asked.spare, inherited - @now())
  }

  if @rest_before_group(id, index) is some(span) {
    // The task runs this instruction again when it wakes, so the group's time counts from then.
    @tasks[id].frame.next -= 1
    return @sleep(id, span)
  }

  if @tasks[id].path is none { @tasks[id].path = Frozen.of(@path_of(id)) }
  edit task = @tasks[id]
  GroupPlan { policy, timeout, spare, at_least, pace, required_end } = task.frame.code.groups[index]
  deadline = group_deadline(task.top().deadline, @timers.now, timeout, spare, at_least)
  task.open_scope(:group(Group { policy, required_end }), deadline, exit)
  if pace is some(chosen) { task.top().group().turns = Box.of(Turns.new(chosen)) }
  if deadline <= @timers.now { task.begin_inner_slice() }
}

// Ends a group early, and cancels both its children and what's left of its body.
fn Scheduler.decide_group(
  edit self,
  id: TaskId,
  depth: Int,
  take verdict: Value,
  take reason: Reason,
) {
  proved require @is_sound_except_at(id, depth) and @has_scope(id, depth) and not @lacks_turn(id)
  proved require reason != :timed_out or @deadline_of(id, depth) <= @now()
  claim @is_sound() and @has_verdict(id, depth)
  claim every other: TaskId {
    if @is_in_line(other) { (old self).is_in_line(other) }
  }

  claim if depth == (old @tasks)[id].scopes.size - 1 { @top_failure(id) == reason_in(old verdict) }
  claim every other: TaskId { @is_live(other) == (old self).is_live(other) }

  edit scope = @tasks[id].scopes[depth]
  scope.verdict = verdict
  @to_cancel.push_back(scope.group().children)
  @cancel_from(id, depth + 1, Frozen.of(reason))
}

fn Scheduler.join(edit self, id: TaskId, target: Slot) {
  proved require @is_sound() and @is_ready(id)
  claim @is_sound()

  edit task = @tasks[id]
  if not task.top().group().children.is_empty() {
    // The last child wakes this task, which then joins again.
    task.frame.next = task.top().exit
    task.state = :joining
    return
  }

  Scope { kind, deadline, verdict, .. } = task.close_scope()
  :group(group) = take kind else panic("only a group is joined")
  task.end_inner_slice()
  value: Value = if take verdict is some(decided) {
    decided
  } else if group.policy != :first {
    Value.of_list(take group.results)
  } else if group.has_seen_timeout() or @timers.now >= deadline {
    :omitted(@timed_out)
  } else {
    Value.of_reason(:no_success)
  }

  @deliver(id, target, value)
}

// A group's body and its children can each time out long before the group's own deadline.
fn Group.has_seen_timeout(self) -> Bool {
  @has_late_body or @results.any(value => value is :omitted(reason) and reason.value is :timed_out)
}
