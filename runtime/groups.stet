// Groups: starting children, hearing how they ended, and waiting for the last of them.

part of machine

// What a scope has if it's a group.
type Group {
  policy: Policy,
  required_end: Address,        // Its body may start a required child until it gets here.
  has_late_body: Bool = false,  // A timeout ended its body, and it carried on.
  children: Chain = Chain {},   // Those that haven't finished.
  results: List<Value> = [],    // A place for each child that it has started.
  turns: Box<Turns>?,           // Most groups have none, and run every child at once.
}

// A child's place in its group, which is the scope at `depth` in `parent`.
type Membership {
  parent: TaskId,
  depth: u32,
  position: u32,
  need: Need,
  started_at: Time,
  slice_level: u32,  // How many slices were around the one that it was started in.
}

fn Scope.group(self) -> edit Group {
  if edit @kind is :group(group) { group } else { panic("only a group has children") }
}

fn Scope.has_children(self) -> Bool { @kind is :group(group) and not group.children.is_empty() }

fn Scheduler.open_group(edit self, id: TaskId, index: u32, exit: Address) {
  proved require @is_sound() and @is_ready(id)
  claim @is_sound()

  spec depth = (old @tasks)[id].scopes.size
  spec inherited = (old self).deadline_of(id, depth - 1)

  // The group opens unless the slice is used up, with the deadline that its plan asks for.
  claim @has_scope(id, depth) or (old self).has_used_slice(id)
  claim if @has_scope(id, depth) {
    (old @tasks)[id].frame.code.groups.get(index) is some(asked)
      and @deadline_of(id, depth)
        == group_deadline(inherited, @now(), asked.timeout, asked.spare, asked.at_least)
  }

  // Rule 13. Neither the group nor a sleep before it may last into the spare time.
  claim if (old @tasks)[id].frame.code.groups.get(index) is some(asked) and asked.at_least == 0s {
    (if @has_scope(id, depth) { some(@deadline_of(id, depth)) } else { @timers.time_of(id) })
        is some(end)
      and inherited - end >= min(asked.spare, inherited - @now())
  }

  if @rest_before_group(id, index) is some(span) {
    // The task runs this instruction again when it wakes, so the group's time counts from then.
    @tasks[id].frame.next -= 1
    return @sleep(id, span)
  }

  if @tasks[id].path is none { @tasks[id].path = Frozen.of(@path_of(id)) }
  edit task = @tasks[id]
  GroupPlan { policy, timeout, spare, at_least, pace, required_end } = task.frame.code.groups[index]
  deadline = group_deadline(task.top().deadline, @timers.now, timeout, spare, at_least)
  turns = if pace is some(chosen) { Box.of(Turns.new(chosen)) } else { none }
  task.open_scope(:group(Group { policy, required_end, turns }), deadline, exit)
  if deadline <= @timers.now { task.begin_inner_slice() }
}

fn Scheduler.start_child(edit self, id: TaskId, index: u32, source: Slot) {
  proved require @is_sound() and @is_ready(id)
  claim @is_sound()

  spec own_page = (old @tasks)[id].page
  spec own_allowance = (old @tasks)[id].allowance_for_child()
  spec earlier_count = (old self).unfinished_in(own_page, own_allowance)
  spec has_room = earlier_count < old @options.tasks_per_page

  // Rule 8. A page with room gains a task, whatever other pages have. A full one fails the start.
  claim if has_room {
    @unfinished_in(own_page, own_allowance) == earlier_count + 1
  } else {
    @top_failure(id) == :too_many_tasks
      and every other: TaskId { @is_live(other) == (old self).is_live(other) }
  }

  // The child is as the script asked, and has its group's deadline, whatever scope it's started in.
  claim if has_room {
    (old @tasks)[id].frame.code.children.get(index) is some(asked) and @has_just_started(id, asked)
  }

  prove @counted_in(own_page, own_allowance) == earlier_count
  if not @has_room_for_child(id) { return @raise(id, Frozen.of(Reason.too_many_tasks)) }

  prove has_room
  (page, allowance) = (@tasks[id].page, @tasks[id].allowance_for_child())
  edit task = @tasks[id]
  plan = copy task.frame.code.children[index]
  input = copy task.frame.registers[source]
  edit scope = task.scopes[plan.depth]
  if scope.verdict is not none { panic("a child starts in an undecided group") }
  inherited = scope.deadline
  edit group = scope.group()

  membership = Membership {
    parent: id,
    depth: plan.depth,
    position: u32(group.results.size),
    need: plan.need,
    started_at: @timers.now,
    slice_level: u32(task.suspended_slices.size),
  }

  has_turn = group.turns is not some(turns) or turns.is_due(membership.position, @timers.now)
  deadline = narrowed(inherited, @timers.now, if has_turn { plan.timeout } else { none })
  group.results.push(:nothing)

  child = @add_task(take plan.code, input, page, allowance, deadline, membership, has_turn)
  @siblings.append(
    proof_only(group_name(id, membership.depth)),
    edit @tasks[id].scopes[membership.depth].group().children,
    child,
  )

  var wait_until = deadline
  if edit @tasks[id].scopes[membership.depth].group().turns is some(turns) {
    turns.add(Waiter { task: child, timeout: plan.timeout })
    if has_turn {
      turns.give(@timers.now)
    } else if membership.position == turns.given and turns.next_due() is some(due) {
      wait_until = min(deadline, due)
    }
  }

  if has_turn or deadline <= @timers.now {
    @begin_child(child)
  } else {
    @tasks[child].state = :in_line
    @timers.set(child, wait_until)
  }

  prove not (old self).is_live(child)
    and @is_live(child)
    and @group_of(child) == membership
    and child != id
  prove @tasks[child].scopes.size == 1
    and @lacks_turn(child) == not has_turn
    and @deadline_of(child, 0) == deadline
  prove every other: TaskId {
    other == child
      or (@group_of(other) == (old self).group_of(other)
        and @is_live(other) == (old self).is_live(other))
  }

  prove @has_same_turns_as(old self, child, id, membership.depth)
  prove @is_newest_child(old self, child, membership)
  prove every other: Id<Page> {
    every kind: Allowance {
      @unfinished_in(other, kind)
        == (old self).unfinished_in(other, kind) + Int(other == page and kind == allowance)
    }
  }

  prove @counts_are_sound()
  prove @vacancies_are_sound()
  prove @scopes_are_sound()
  prove @deadlines_are_nested()
  prove @waits_are_sound()
  prove @children_are_sound()
  prove @chains_are_sound()
  prove @queue_is_sound()
  prove @pages_are_sound()
  prove @promises_are_kept()
  prove @has_spread()
  proof starting_keeps_turns(old self, self, child, membership)
}

fn Scheduler.begin_child(edit self, child: TaskId) {
  @wake(child)

  // Otherwise nested retry loops would multiply their passes at the deadline, where nothing waits.
  if @tasks[child].top().deadline <= @timers.now { @tasks[child].fail_top_scope(@timed_out) }
}

fn Scheduler.leave_group(edit self, child: TaskId, parent: TaskId, depth: Int, position: Int) {
  proved require if @turns_of(parent, depth) is some(listed) { listed.child_at(position) == child }
  proved require @has_scope(parent, depth) and @siblings.name_of(child) == group_name(parent, depth)
  proved require @siblings.has_ends(
    group_name(parent, depth),
    chain_in(@tasks[parent].scopes[depth]),
  )

  edit group = @tasks[parent].scopes[depth].group()
  @siblings.remove(proof_only(group_name(parent, depth)), edit group.children, child)
  if edit group.turns is some(turns) { turns.release(position) }
  if @tasks[parent].state is :joining and not @tasks[parent].top().has_children() { @wake(parent) }
}

fn Scheduler.finish_child(edit self, child: TaskId, membership: Membership, take value: Value) {
  proved require @is_sound_except_at(membership.parent, membership.depth) and child < @tasks.size
  claim @is_sound_except_at(membership.parent, membership.depth)
  claim every other: TaskId { @is_live(other) == (old self).is_live(other) }
  claim @has_recorded(
    old self,
    (old @tasks)[child].page,
    (old @tasks)[child].missing(),
    reason_in(old value),
  )

  claim every other: TaskId {
    if @is_in_line(other) { (old self).is_in_line(other) }
  }

  claim if old value is :omitted(_) and membership.need == :required {
    @has_verdict(membership.parent, membership.depth)
  }

  claim if old value is :omitted(_) and membership.need == :optional {
    identical(@mailbox, old @mailbox) and every id: TaskId {
      every depth: Int { @has_verdict(id, depth) == (old self).has_verdict(id, depth) }
    }
  }

  if value is :omitted(reason) {
    @record_omission(child, @tasks[child].missing(), reason.value)
  }

  @charge_for_child(child, membership)
  Membership { parent, depth, position, need, .. } = membership
  edit scope = @tasks[parent].scopes[depth]
  if scope.verdict is none {
    edit group = scope.group()
    match ruling(group.policy, need, value is not :omitted(_)) {
      :carry_on => group.results[position] = value
      :win => @decide_group(parent, depth, value, :lost_race)
      :fail_group => @decide_group(parent, depth, value, :sibling_failed)
    }
  }
}

// Ends a group early, and cancels both its children and what's left of its body.
fn Scheduler.decide_group(
  edit self,
  id: TaskId,
  depth: Int,
  take verdict: Value,
  take reason: Reason,
) {
  proved require @is_sound_except_at(id, depth) and @has_scope(id, depth) and not @lacks_turn(id)
  proved require reason != :timed_out or @deadline_of(id, depth) <= @now()
  claim @is_sound() and @has_verdict(id, depth)
  claim every other: TaskId {
    if @is_in_line(other) { (old self).is_in_line(other) }
  }

  claim if depth == (old @tasks)[id].scopes.size - 1 { @top_failure(id) == reason_in(old verdict) }
  claim every other: TaskId { @is_live(other) == (old self).is_live(other) }

  edit scope = @tasks[id].scopes[depth]
  scope.verdict = verdict
  @to_cancel.push_back(scope.group().children)
  @cancel_from(id, depth + 1, Frozen.of(reason))
}

fn Scheduler.join(edit self, id: TaskId, target: Slot) {
  proved require @is_sound() and @is_ready(id)
  claim @is_sound()

  edit task = @tasks[id]
  if task.top().has_children() {
    // The last child wakes this task, which then joins again.
    task.frame.next = task.top().exit
    task.state = :joining
    return
  }

  Scope { kind, deadline, verdict, .. } = task.close_scope()
  :group(group) = take kind else panic("only a group is joined")
  task.end_inner_slice()
  value: Value = if take verdict is some(decided) {
    decided
  } else if group.policy != :first {
    Value.of_list(take group.results)
  } else if group.has_seen_timeout() or @timers.now >= deadline {
    :omitted(@timed_out)
  } else {
    Value.of_reason(:no_success)
  }

  @deliver(id, target, value)
}

// A group's body and its children can each time out long before the group's own deadline.
fn Group.has_seen_timeout(self) -> Bool {
  @has_late_body or @results.any(value => value is :omitted(reason) and reason.value is :timed_out)
}
