// The scheduler's steps for turns: putting a child in line, and giving it its turn.
//
// A waiting child is a task like any other, in a wait that its group's deadline will end. So it's
// counted, canceled and timed out as the others are, and then goes straight to its last
// instruction. If only a stagger holds it back, its timer is at the end of that instead.

part of machine

// Begins a child that has just been placed in its group, or puts it in line if its turn isn't due.
fn Scheduler.seek_turn(edit self, child: TaskId, membership: Membership, timeout: Span?) {
  proved require @is_only_placed(child, membership)
  claim @is_well_formed() and @has_spread() by {
    prove every id: TaskId { @group_of(id) == (old self).group_of(id) }
    prove every id: TaskId {
      every depth: Int {
        @has_scope(id, depth) == (old self).has_scope(id, depth)
          and (id == child
            or (@deadline_of(id, depth) == (old self).deadline_of(id, depth)
              and @has_verdict(id, depth) == (old self).has_verdict(id, depth)))
      }
    }

    prove @has_same_turns_as(old self, child, membership.parent, membership.depth)
    prove @vacancies_are_sound()
    prove @scopes_are_sound()
    prove @deadlines_are_nested()
    prove @waits_are_sound()
    prove @children_are_sound()
    prove @chains_are_sound()
    prove @queue_is_sound()
    prove @pages_are_sound()
    prove @counts_are_sound()
    prove @promises_are_kept()
  }

  claim @has_sought_turn(old self, child, membership)
  claim @deadline_of(child, 0)
    == if @lacks_turn(child) {
      @deadline_of(membership.parent, membership.depth)
    } else {
      narrowed(@deadline_of(membership.parent, membership.depth), @now(), timeout)
    }

  edit scope = @tasks[membership.parent].scopes[membership.depth]
  deadline = scope.deadline
  edit turns = scope.group().turns else return @begin_child(child, timeout)
  turns.add(Waiter { task: child, timeout })
  if turns.is_due(membership.position, @timers.now) {
    turns.give(@timers.now)
    @begin_child(child, timeout)
  } else if deadline <= @timers.now {
    @wake_child(child)
  } else {
    @timers.set(child, min(deadline, turns.due_at(membership.position) else deadline))
    @tasks[child].state = :in_line
  }
}

// Begins each of a group's waiting children whose turn is due.
fn Scheduler.pass_turns(edit self, parent: TaskId, depth: Int) {
  proved require @is_sound_except_at(parent, depth)
  claim @is_sound()
  claim every id: TaskId {
    @is_live(id) == (old self).is_live(id) and @group_of(id) == (old self).group_of(id)
  }

  claim every id: TaskId {
    every level: Int { @has_same_verdict_as(old self, id, level) }
  }

  loop {
    invariant @is_sound_except_at(parent, depth)
    invariant every id: TaskId {
      @is_live(id) == (old self).is_live(id) and @group_of(id) == (old self).group_of(id)
    }

    invariant every id: TaskId {
      if @lacks_turn(id) {
        (old self).lacks_turn(id) and @is_in_line(id) == (old self).is_in_line(id)
      }
    }

    scope = @tasks[parent].scopes[depth]
    turns = scope.group().turns else return
    if scope.verdict is not none or @now() >= scope.deadline { return }
    waiter = turns.first_in_line() else return
    due = turns.due_at(turns.given) else return
    prove @is_in_line(waiter.task) and @is_child_of(waiter.task, parent, depth)
    if @now() < due { return @timers.bring_forward(waiter.task, due) }
    @give_turn(parent, depth, waiter)
  }
}

fn Scheduler.give_turn(edit self, parent: TaskId, depth: Int, waiter: Waiter) {
  proved require @is_sound_except_at(parent, depth) and @is_open(parent, depth)
  proved require @is_in_line(waiter.task) and @is_child_of(waiter.task, parent, depth)
  proved require @turns_of(parent, depth) is some(next)
    and next.child_at(next.given) == waiter.task
    and next.is_due(next.given, @now())

  claim @is_sound_except_at(parent, depth) and not @lacks_turn(waiter.task)
  claim every id: TaskId {
    @is_live(id) == (old self).is_live(id) and @group_of(id) == (old self).group_of(id)
  }

  claim every id: TaskId {
    id == waiter.task
      or (@lacks_turn(id) == (old self).lacks_turn(id)
        and @is_in_line(id) == (old self).is_in_line(id)
        and @deadline_of(id, 0) == (old self).deadline_of(id, 0))
  }

  claim every id: TaskId {
    every level: Int { @has_same_verdict_as(old self, id, level) }
  }

  // The child's timeout counts from now.
  claim @deadline_of(waiter.task, 0)
    == narrowed(@deadline_of(parent, depth), @now(), waiter.timeout)

  edit group = @tasks[parent].scopes[depth].group()
  edit turns = group.turns else panic("a child only waits in a group that takes turns")
  turns.give(@timers.now)
  @timers.clear(waiter.task)
  @begin_child(waiter.task, waiter.timeout)

  prove every id: TaskId { @group_of(id) == (old self).group_of(id) }
  prove @vacancies_are_sound()
  prove @scopes_are_sound()
  prove @deadlines_are_nested()
  prove @waits_are_sound()
  prove @children_are_sound()
  prove @chains_are_sound()
  prove @pages_are_sound()
  prove @counts_are_sound()
  prove @promises_are_kept()
  prove @has_spread()
  prove @waiters_are_inert()
  prove @turns_have_every_child()
  prove @turns_have_only_children()
  prove @turns_count_every_start()
}

// A waiting child's timer is due, at the end of a stagger or at its group's deadline.
fn Scheduler.end_wait_in_line(edit self, id: TaskId) {
  proved require @is_sound() and @is_in_line(id)
  claim @is_sound()

  member = @tasks[id].membership else panic("only a child waits for a turn")
  if @now() < @tasks[id].top().deadline { return @pass_turns(member.parent, member.depth) }
  @timers.clear(id)
  @wake_child(id)

  prove every other: TaskId { @group_of(other) == (old self).group_of(other) }
  prove @scopes_are_sound()
  prove @waits_are_sound()
  prove @children_are_sound()
  prove @chains_are_sound()
  prove @has_spread()
  prove @turns_are_sound()
}

// A child's turn has come, and its timeout counts from now.
inline fn Scheduler.begin_child(edit self, child: TaskId, timeout: Span?) {
  edit task = @tasks[child]
  task.has_had_turn = true
  task.top().deadline = narrowed(task.top().deadline, @timers.now, timeout)
  @wake_child(child)
}

// A child that has no time wakes only to finish. Otherwise nested retry loops would multiply their
// passes at the deadline, where nothing waits.
fn Scheduler.wake_child(edit self, child: TaskId) {
  @wake(child)
  if @tasks[child].top().deadline <= @timers.now { @tasks[child].fail_top_scope(@timed_out) }
}
