// A group's children: starting one, and telling the group how it ended.

part of machine

// A child's place in its group, which is the scope at `depth` in `parent`.
type Membership {
  parent: TaskId,
  depth: u32,
  position: u32,
  need: Need,
  started_at: Time,
  slice_level: u32,  // How many slices were around the one that it was started in.
}

fn Scheduler.start_child(edit self, id: TaskId, index: u32, source: Slot) {
  proved require @is_sound() and @is_ready(id)
  claim @is_sound()

  spec own_page = (old @tasks)[id].page
  spec own_allowance = (old @tasks)[id].allowance_for_child()
  spec earlier_count = (old self).unfinished_in(own_page, own_allowance)
  spec has_room = earlier_count < old @options.tasks_per_page

  // Rule 8. A page with room gains a task, whatever other pages have. A full one fails the start.
  claim if has_room {
    @unfinished_in(own_page, own_allowance) == earlier_count + 1
  } else {
    @top_failure(id) == :too_many_tasks
      and every other: TaskId { @is_live(other) == (old self).is_live(other) }
  }

  // The child is as the script asked, and has its group's deadline, whatever scope it's started in.
  claim if has_room {
    (old @tasks)[id].frame.code.children.get(index) is some(asked) and @has_just_started(id, asked)
  }

  prove @counted_in(own_page, own_allowance) == earlier_count
  if not @has_room_for_child(id) { return @raise(id, Frozen.of(Reason.too_many_tasks)) }

  plan = copy @tasks[id].frame.code.children[index]
  timeout = plan.timeout
  (child, membership) = @place_child(id, plan, source)
  @seek_turn(child, membership, timeout)

  proof starting_keeps_turns(old self, self, child, membership)
}

// Adds a task at the end of its group. The caller has to seek its turn.
fn Scheduler.place_child(
  edit self,
  id: TaskId,
  take plan: ChildPlan,
  source: Slot,
) -> (TaskId, Membership) {
  proved require @is_sound() and @is_ready(id) and @has_room_for_child(id)

  spec own_page = (old @tasks)[id].page
  spec own_allowance = (old @tasks)[id].allowance_for_child()

  claim @is_only_placed(result.0, result.1) and @has_appended(old self, result.0, result.1) by {
    prove not (old self).is_live(result.0)
      and @is_live(result.0)
      and @group_of(result.0) == result.1
      and result.0 != id
    prove @tasks[result.0].scopes.size == 1
    prove every other: TaskId {
      other == result.0
        or (@group_of(other) == (old self).group_of(other)
          and @is_live(other) == (old self).is_live(other))
    }

    prove every other: Id<Page> {
      every kind: Allowance {
        @unfinished_in(other, kind)
          == (old self).unfinished_in(other, kind)
            + Int(other == own_page and kind == own_allowance)
      }
    }

    prove @has_same_turns_as(old self, result.0, id, result.1.depth)
    prove @counts_are_sound()
    prove @vacancies_are_sound()
    prove @scopes_are_sound()
    prove @deadlines_are_nested()
    prove @waits_are_sound()
    prove @children_are_sound()
    prove @chains_are_sound()
    prove @pages_are_sound()
    prove @promises_are_kept()
    prove @has_spread()
  }

  claim result.1.parent == id
    and result.1.depth == old plan.depth
    and result.1.need == old plan.need
  claim @unfinished_in(own_page, own_allowance)
    == (old self).unfinished_in(own_page, own_allowance) + 1

  edit task = @tasks[id]
  (page, allowance) = (task.page, task.allowance_for_child())
  input = copy task.frame.registers[source]
  edit scope = task.scopes[plan.depth]
  if scope.verdict is not none { panic("a child starts in an undecided group") }

  membership = Membership {
    parent: id,
    depth: plan.depth,
    position: u32(scope.group().results.size),
    need: plan.need,
    started_at: @timers.now,
    slice_level: u32(task.suspended_slices.size),
  }

  scope.group().results.push(:nothing)
  child = @add_task(take plan.code, input, page, allowance, scope.deadline, membership)
  edit group = @tasks[id].scopes[membership.depth].group()
  @siblings.append(proof_only(group_name(id, membership.depth)), edit group.children, child)
  (child, membership)
}

fn Scheduler.finish_child(edit self, id: TaskId, source: Slot, membership: Membership) {
  proved require @is_sound() and @is_ready(id) and @group_of(id) == membership
  claim @is_sound() and not @is_live(id)

  // Rule 4. A required task's failure cancels its siblings, and an optional one's cancels nothing.
  claim if (old self).failure_of(id, source) is not none {
    match membership.need {
      :required => every other: TaskId {
        if @is_child_of(other, membership.parent, membership.depth) { @has_verdict(other, 0) }
      }
      :optional => identical(@mailbox, old @mailbox) and every other: TaskId {
        every depth: Int { other == id or @has_same_verdict_as(old self, other, depth) }
      }
    }
  }

  // Rule 7. A child that has no result adds one omission to its page's, and any other adds none.
  claim @has_recorded(
    old self,
    (old @tasks)[id].page,
    if (old self).lacks_turn(id) { :turn } else { :task_result },
    (old self).failure_of(id, source),
  )

  // Rule 12. A child whose turn never came has no result, so it's reported.
  claim if (old self).lacks_turn(id) { (old self).failure_of(id, source) is not none }

  Membership { parent, depth, position, .. } = membership
  value = @remove_task(id, source)
  takes_turns = @leave_group(id, parent, depth, position)
  prove @is_sound_except_at(parent, depth) by {
    prove @has_same_turns_as(old self, id, parent, depth)
    finishing_keeps_turns(old self, self, id, membership)
    prove @counts_are_sound()
    prove @vacancies_are_sound()
    prove @scopes_are_sound()
    prove @deadlines_are_nested()
    prove @waits_are_sound()
    prove @children_are_sound()
    prove @chains_are_sound()
    prove @pages_are_sound()
  }

  @tell_group(id, membership, value)
  prove every other: TaskId {
    if @is_in_line(other) { (old self).is_in_line(other) }
  }

  if takes_turns { @pass_turns(parent, depth) }
}

// Returns whether the group takes turns, and so may have one to pass on.
fn Scheduler.leave_group(
  edit self,
  child: TaskId,
  parent: TaskId,
  depth: Int,
  position: Int,
) -> Bool {
  proved require if @turns_of(parent, depth) is some(turns) { turns.child_at(position) == child }
  proved require @has_scope(parent, depth) and @siblings.name_of(child) == group_name(parent, depth)
  proved require @siblings.has_ends(
    group_name(parent, depth),
    chain_in(@tasks[parent].scopes[depth]),
  )

  edit group = @tasks[parent].scopes[depth].group()
  @siblings.remove(proof_only(group_name(parent, depth)), edit group.children, child)
  if edit group.turns is some(turns) { turns.release(position) }
  (is_last, takes_turns) = (group.children.is_empty(), group.turns is not none)
  if is_last and @tasks[parent].state is :joining and depth == @tasks[parent].scopes.size - 1 {
    @wake(parent)
  }

  takes_turns
}

// Reports the child if it has no result, and decides its group if that's called for.
fn Scheduler.tell_group(edit self, child: TaskId, membership: Membership, take value: Value) {
  proved require @is_sound_except_at(membership.parent, membership.depth) and child < @tasks.size
  claim @is_sound_except_at(membership.parent, membership.depth)
  claim every other: TaskId { @is_live(other) == (old self).is_live(other) }
  claim @has_recorded(
    old self,
    (old @tasks)[child].page,
    (old @tasks)[child].missing(),
    reason_in(old value),
  )

  claim every other: TaskId {
    if @is_in_line(other) { (old self).is_in_line(other) }
  }

  claim if old value is :omitted(_) and membership.need == :required {
    @has_verdict(membership.parent, membership.depth)
  }

  claim if old value is :omitted(_) and membership.need == :optional {
    identical(@mailbox, old @mailbox) and every id: TaskId {
      every depth: Int { @has_verdict(id, depth) == (old self).has_verdict(id, depth) }
    }
  }

  if value is :omitted(reason) {
    @record_omission(child, @tasks[child].missing(), reason.value)
  }

  @charge_for_child(child, membership)
  Membership { parent, depth, position, need, .. } = membership
  edit scope = @tasks[parent].scopes[depth]
  if scope.verdict is none {
    edit group = scope.group()
    match ruling(group.policy, need, value is not :omitted(_)) {
      :carry_on => group.results[position] = value
      :win => @decide_group(parent, depth, value, :lost_race)
      :fail_group => @decide_group(parent, depth, value, :sibling_failed)
    }
  }
}
