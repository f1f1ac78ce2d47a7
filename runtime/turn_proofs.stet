// The proofs about turns: what holds of each group's Turns between any two steps, and why starting,
// finishing and canceling keep it so.

part of machine

spec fn Scheduler.turns_are_sound(self) -> Bool {
  @waiters_are_inert()
    and @turns_have_every_child()
    and @turns_have_only_children()
    and @turns_count_every_start()
}

spec fn Scheduler.is_in_line(self, id: TaskId) -> Bool {
  id < @tasks.size and @tasks[id].state is :in_line
}

spec fn Scheduler.lacks_turn(self, id: TaskId) -> Bool {
  @is_live(id) and not @tasks[id].has_had_turn
}

spec fn Scheduler.turns_of(self, id: TaskId, depth: Int) -> read Turns? {
  if @has_scope(id, depth)
      and @tasks[id].scopes[depth].kind is :group(group)
      and group.turns is some(turns) {
    turns.value
  } else {
    none
  }
}

// Whether a scope has no verdict, and hasn't reached its deadline.
spec fn Scheduler.is_open(self, id: TaskId, depth: Int) -> Bool {
  @has_scope(id, depth) and not @has_verdict(id, depth) and @timers.now < @deadline_of(id, depth)
}

// Until its turn, a child opens no scope. It stays in line for as long as its group is open, and is
// otherwise about to finish with no result.
spec fn Scheduler.is_inert_until_turn(self, id: TaskId) -> Bool {
  if @lacks_turn(id) {
    @group_of(id) is some(member)
      and @deadline_of(id, 0) == @deadline_of(member.parent, member.depth)
      and not @has_scope(id, 1)
      and (@is_in_line(id)
        or (@is_ready(id) and @has_failed(id) and not @is_open(member.parent, member.depth)))
  } else {
    not @is_in_line(id)
  }
}

spec fn Scheduler.has_failed(self, id: TaskId) -> Bool {
  @has_scope(id, 0) and @tasks[id].scopes[0].verdict is some(:omitted(_))
}

spec fn Scheduler.waiters_are_inert(self) -> Bool {
  every id: TaskId { @is_inert_until_turn(id) }
}

// A group's Turns has each child at its position, and knows whether it has had its turn.
spec fn Scheduler.turns_have_every_child(self) -> Bool {
  every id: TaskId {
    if @group_of(id) is some(member) {
      if @turns_of(member.parent, member.depth) is some(turns) {
        turns.child_at(member.position) == id
          and @lacks_turn(id) == (member.position >= turns.given)
      } else {
        not @lacks_turn(id)
      }
    }
  }
}

// It has no other task, except in the line of a group that's no longer open.
spec fn Scheduler.turns_have_only_children(self) -> Bool {
  every parent: TaskId {
    every depth: Int {
      every position: Int {
        if @turns_of(parent, depth) is some(turns)
            and turns.child_at(position) is some(id)
            and (position < turns.given or @is_open(parent, depth)) {
          @is_child_at(id, parent, depth, position)
        }
      }
    }
  }
}

spec fn Scheduler.is_child_at(self, id: TaskId, parent: TaskId, depth: Int, position: Int) -> Bool {
  @group_of(id) is some(member)
    and member.parent == parent
    and member.depth == depth
    and member.position == position
}

spec fn Scheduler.started_in(self, id: TaskId, depth: Int) -> Int {
  if @has_scope(id, depth) and @tasks[id].scopes[depth].kind is :group(group) {
    group.results.size
  } else {
    0
  }
}

spec fn Scheduler.turns_count_every_start(self) -> Bool {
  every parent: TaskId {
    every depth: Int {
      if @turns_of(parent, depth) is some(turns) { turns.started() == @started_in(parent, depth) }
    }
  }
}

// If nothing but time holds back the first child in line, its timer is due no later than its turn.
spec fn Scheduler.is_prompt(self, id: TaskId) -> Bool {
  if @is_in_line(id)
      and @group_of(id) is some(member)
      and @turns_of(member.parent, member.depth) is some(turns)
      and @is_open(member.parent, member.depth)
      and member.position == turns.given
      and turns.next_due() is some(due) {
    @timers.time_of(id) is some(time) and time <= due
  } else {
    true
  }
}

spec fn Scheduler.turns_are_prompt(self) -> Bool {
  every id: TaskId { @is_prompt(id) }
}

// This much holds while one group has a turn to pass on.
spec fn Scheduler.is_sound_except_at(self, parent: TaskId, depth: Int) -> Bool {
  @is_well_formed()
    and @has_spread()
    and @turns_are_sound()
    and every id: TaskId { @is_child_of(id, parent, depth) or @is_prompt(id) }
}

// No scope has ended since `earlier`, unless a child's turn came and its timeout was zero.
spec fn Scheduler.has_same_verdict_as(self, earlier: Scheduler, id: TaskId, depth: Int) -> Bool {
  @has_verdict(id, depth) == earlier.has_verdict(id, depth)
    or (earlier.is_in_line(id)
      and not @lacks_turn(id)
      and @has_verdict(id, depth)
      and @deadline_of(id, 0) <= @now())
}

// A cancellation only ends a wait for a turn in a group that's decided.
proof fn cancellation_keeps_turns(first: Scheduler, last: Scheduler, origin: TaskId, from: Int) {
  require first.is_well_formed(), first.turns_are_sound(), first.turns_are_prompt()
  require first.has_spread_except_at(origin, from), not first.lacks_turn(origin)
  require last.has_same_tree_as(first), last.has_canceled_only_below(first, origin, from)
  require last.timers.now == first.timers.now
  claim last.turns_are_sound() and last.turns_are_prompt()

  prove every id: TaskId { last.lacks_turn(id) == first.lacks_turn(id) }
  prove every id: TaskId {
    every depth: Int {
      identical(last.turns_of(id, depth), first.turns_of(id, depth))
        and (first.is_open(id, depth) or not last.is_open(id, depth))
    }
  }

  prove every id: TaskId {
    if first.lacks_turn(id) { last.has_scope(id, 0) and not last.has_scope(id, 1) }
  }

  prove last.waiters_are_inert()
  prove last.turns_have_every_child()
  prove last.turns_have_only_children()
  prove last.turns_count_every_start()
}

// Nothing that bears on turns has changed since `earlier`, but for one child and its group's Turns.
spec fn Scheduler.has_same_turns_as(
  self,
  earlier: Scheduler,
  child: TaskId,
  parent: TaskId,
  level: Int,
) -> Bool {
  (every id: TaskId {
    id == child
      or (@group_of(id) == earlier.group_of(id)
        and @lacks_turn(id) == earlier.lacks_turn(id)
        and @is_in_line(id) == earlier.is_in_line(id)
        and @has_failed(id) == earlier.has_failed(id)
        and (@is_ready(id) or not earlier.is_ready(id))
        and @timers.time_of(id) == earlier.timers.time_of(id))
  })
    and (every id: TaskId {
      every depth: Int {
        id == child
          or (@has_scope(id, depth) == earlier.has_scope(id, depth)
            and @is_open(id, depth) == earlier.is_open(id, depth)
            and @deadline_of(id, depth) == earlier.deadline_of(id, depth))
      }
    })
    and every id: TaskId {
      every depth: Int {
        if id == child {
          @turns_of(id, depth) is none
        } else {
          (id == parent and depth == level)
            or (identical(@turns_of(id, depth), earlier.turns_of(id, depth))
              and @started_in(id, depth) == earlier.started_in(id, depth))
        }
      }
    }
}

// A new child is the last of its group, and has that group's deadline. It's not yet in the queue of
// ready tasks, or in its group's Turns.
spec fn Scheduler.is_only_placed(self, child: TaskId, member: Membership) -> Bool {
  Membership { parent, depth, position, .. } = member
  @is_well_formed_but_for_queue()
    and @has_spread()
    and (every id: TaskId {
      if id != child and @is_ready(id) { @running == id or @ready.items().has(id) }
    })
    and @group_of(child) == member
    and @chain_around(child)?.last == child
    and @is_ready(child)
    and @lacks_turn(child)
    and not @has_scope(child, 1)
    and not @has_verdict(child, 0)
    and not @has_verdict(parent, depth)
    and @deadline_of(child, 0) == @deadline_of(parent, depth)
    and if @turns_of(parent, depth) is some(turns) { turns.started() == position }
}

// What placing a child changes.
spec fn Scheduler.has_appended(
  self,
  earlier: Scheduler,
  child: TaskId,
  member: Membership,
) -> Bool {
  Membership { parent, depth, position, .. } = member
  not earlier.is_live(child)
    and @has_same_turns_as(earlier, child, parent, depth)
    and identical(@turns_of(parent, depth), earlier.turns_of(parent, depth))
    and position == earlier.started_in(parent, depth)
    and @started_in(parent, depth) == position + 1
}

// What seeking its turn changes.
spec fn Scheduler.has_sought_turn(
  self,
  earlier: Scheduler,
  child: TaskId,
  member: Membership,
) -> Bool {
  @has_same_turns_as(earlier, child, member.parent, member.depth)
    and @started_in(member.parent, member.depth) == earlier.started_in(member.parent, member.depth)
    and @chain_around(child) == earlier.chain_around(child)
    and @is_newest_child(earlier, child, member)
}

// A child has been added after the last of its group, and has its turn or is in line for it.
spec fn Scheduler.is_newest_child(
  self,
  earlier: Scheduler,
  child: TaskId,
  member: Membership,
) -> Bool {
  Membership { parent, depth, position, .. } = member
  @group_of(child) == member
    and @is_inert_until_turn(child)
    and @is_prompt(child)
    and if earlier.turns_of(parent, depth) is some(before) {
      @turns_of(parent, depth) is some(after)
        and after.started() == position + 1
        and after.child_at(position) == child
        and (every other: Int {
          other == position or after.child_at(other) == before.child_at(other)
        })
        and if @lacks_turn(child) {
          after.given == before.given and after.next_due() == before.next_due()
        } else {
          before.given == position and after.given == position + 1
        }
    } else {
      @turns_of(parent, depth) is none and not @lacks_turn(child)
    }
}

proof fn starting_keeps_turns(
  first: Scheduler,
  last: Scheduler,
  child: TaskId,
  member: Membership,
) {
  require first.turns_are_sound(), first.turns_are_prompt(), first.children_are_sound()
  require not first.is_live(child), not first.has_scope(child, 0), member.parent != child
  require last.has_same_turns_as(first, child, member.parent, member.depth)
  require last.is_newest_child(first, child, member)
  require first.started_in(member.parent, member.depth) == member.position
  require last.started_in(member.parent, member.depth) == member.position + 1
  claim last.turns_are_sound() and last.turns_are_prompt()

  prove last.turns_have_every_child()
  prove last.turns_have_only_children()
}

proof fn finishing_keeps_turns(
  first: Scheduler,
  last: Scheduler,
  child: TaskId,
  member: Membership,
) {
  (parent, depth, position) = (member.parent, member.depth, member.position)

  require first.turns_are_sound(), first.turns_are_prompt()
  require first.group_of(child) == member,
    first.is_ready(child),
    not last.is_live(child),
    parent != child
  require every id: TaskId {
    if first.group_of(id) is some(other) { other.parent != child }
  }

  require last.has_same_turns_as(first, child, parent, depth)
  require last.started_in(parent, depth) == first.started_in(parent, depth)
  require if first.turns_of(parent, depth) is some(before) {
    last.turns_of(parent, depth) is some(after) and after.has_released(before, position)
  } else {
    last.turns_of(parent, depth) is none
  }

  claim last.turns_are_sound()
  claim every id: TaskId { last.is_child_of(id, parent, depth) or last.is_prompt(id) }

  prove first.is_inert_until_turn(child)
  prove last.turns_have_only_children()
}
