// The rules of NOTES.md, proved of any Machine between two calls from its host.

part of machine

// Rule 1. Once the clock has reached a page's deadline, the page has reported, and no later than
// that.
pub proof fn pages_finish_on_time(machine: Machine) {
  scheduler = machine.scheduler
  claim every promise in scheduler.promises {
    machine.now() < promise.deadline or scheduler.has_kept(promise)
  } by {
    if scheduler.root_of(promise.page) is some(root) {
      has_a_timer_by_its_deadline(scheduler, root)
    }
  }
}

// Rule 1. A host that waits until `next_wake` misses no deadline.
pub proof fn no_deadline_is_slept_through(machine: Machine) {
  scheduler = machine.scheduler
  claim every promise in scheduler.promises {
    scheduler.has_kept(promise) or (machine.next_wake() is some(wake) and wake <= promise.deadline)
  } by {
    if scheduler.root_of(promise.page) is some(root) {
      has_a_timer_by_its_deadline(scheduler, root)
    }
  }
}

// Rule 2. While a task runs, its group is open, and neither its parent nor its page has finished.
pub proof fn nothing_is_left_running(machine: Machine, id: TaskId) {
  scheduler = machine.scheduler

  require scheduler.is_live(id)
  decreases scheduler.tasks[id].birth.value

  claim if scheduler.group_of(id) is some(member) {
    scheduler.is_live(member.parent) and scheduler.has_scope(member.parent, member.depth)
  }

  claim scheduler.root_of(scheduler.tasks[id].page) is some(root) and scheduler.is_live(root)

  if scheduler.group_of(id) is some(member) { nothing_is_left_running(machine, member.parent) }
}

// Rule 3. Nothing in a child has a later deadline than its group, or than its parent.
pub proof fn no_child_extends_a_deadline(machine: Machine, id: TaskId, depth: Int) {
  scheduler = machine.scheduler
  claim if scheduler.group_of(id) is some(member) {
    scheduler.deadline_of(id, depth)
      <= scheduler.deadline_of(member.parent, member.depth)
      <= scheduler.deadline_of(member.parent, 0)
  }
}

// Rules 4 and 5. The children of a group that has been decided or canceled are all canceled.
pub proof fn cancellation_reaches_every_child(machine: Machine, id: TaskId) {
  scheduler = machine.scheduler
  claim if scheduler.is_in_decided_group(id) { scheduler.has_verdict(id, 0) }
}

// Rules 4 and 5. Outside a cleanup, nothing in a canceled scope goes on, or has a request open.
pub proof fn canceled_work_has_stopped(machine: Machine, id: TaskId, depth: Int) {
  scheduler = machine.scheduler

  require scheduler.has_verdict(id, depth)
  require every inner: Int { inner <= depth or not scheduler.is_cleanup(id, inner) }
  decreases scheduler.tasks[id].scopes.size - depth

  claim every inner in depth..scheduler.tasks[id].scopes.size { scheduler.has_verdict(id, inner) }
  claim not scheduler.is_waiting(id) and scheduler.mailbox.request_of(id) is none

  if scheduler.has_scope(id, depth + 1) { canceled_work_has_stopped(machine, id, depth + 1) }
}

// Rule 5. Every abandoned request has been canceled exactly once, and no other has been canceled.
pub proof fn abandoned_requests_are_canceled_once(machine: Machine, request: RequestId) {
  scheduler = machine.scheduler
  claim scheduler.mailbox.cancels_of(request) == Int(scheduler.has_abandoned(request))
}

// Rule 8. No page has more unfinished tasks than the limit, in either allowance.
pub proof fn no_page_passes_its_limit(machine: Machine, page: PageId) {
  scheduler = machine.scheduler
  claim every allowance: Allowance {
    scheduler.unfinished_in(Id.from_number(page.number), allowance)
      <= scheduler.options.tasks_per_page
  }
}

// Rule 10. A group's runners are just its children that have had a turn and not finished, and there
// are never more than `at_once`.
pub proof fn no_group_passes_at_once(machine: Machine, parent: TaskId, depth: Int) {
  scheduler = machine.scheduler
  claim if scheduler.turns_of(parent, depth) is some(turns) {
    (turns.pace.at_once is not some(limit) or turns.runners.size() <= max(limit, 0))
      and every position: Int {
        every id: TaskId {
          (turns.runners.get(position) == id)
            == (scheduler.is_child_at(id, parent, depth, position) and not scheduler.lacks_turn(id))
        }
      }
  } by {
    if scheduler.turns_of(parent, depth) is some(turns) {
      prove every position: Int {
        turns.runners.get(position)
          == if position < turns.given { turns.child_at(position) } else { none }
      }
    }
  }
}

// Rule 11. A child only waits behind an earlier sibling that's waiting, or while its group is full,
// or while the child just before it is running and hasn't had its stagger.
pub proof fn no_child_waits_without_cause(machine: Machine, id: TaskId) {
  scheduler = machine.scheduler

  require scheduler.lacks_turn(id)

  claim scheduler.group_of(id) is some(member)
    and scheduler.turns_of(member.parent, member.depth) is some(turns)
    and ((turns.child_at(turns.given) is some(ahead)
        and scheduler.lacks_turn(ahead)
        and scheduler.is_child_at(ahead, member.parent, member.depth, turns.given)
        and turns.given < member.position)
      or (turns.pace.at_once is some(limit) and turns.runners.size() >= limit)
      or (turns.runners.has(member.position - 1)
        and machine.now() < turns.given_at + turns.pace.stagger))

  // It's in line, so if only time held it back, its timer would have given it its turn.
  prove scheduler.is_inert_until_turn(id) and scheduler.is_in_line(id) and scheduler.is_prompt(id)
}

// Rule 11. No child has had its turn while one that was started before it is waiting.
pub proof fn no_child_overtakes(machine: Machine, waiter: TaskId, later: TaskId) {
  scheduler = machine.scheduler
  claim if scheduler.lacks_turn(waiter)
      and scheduler.group_of(waiter) is some(member)
      and scheduler.is_child_of(later, member.parent, member.depth)
      and scheduler.group_of(later) is some(other)
      and other.position > member.position {
    scheduler.lacks_turn(later)
  }
}

// Rule 12. A child that's waiting has no request, group or cleanup open. It's gone once its group
// is decided, is canceled or reaches its deadline.
pub proof fn waiting_children_do_nothing(machine: Machine, id: TaskId) {
  scheduler = machine.scheduler

  require scheduler.lacks_turn(id)

  claim scheduler.mailbox.request_of(id) is none and not scheduler.has_scope(id, 1)
  claim scheduler.group_of(id) is some(member) and scheduler.is_open(member.parent, member.depth)

  prove scheduler.is_inert_until_turn(id) and scheduler.is_in_line(id)
}

// Rule 13. Once the clock has reached a scope's deadline, the scope has closed. The exception is
// one that's directly under a cleanup, which the Builder never makes of a group.
pub proof fn groups_close_on_time(machine: Machine, id: TaskId, depth: Int) {
  scheduler = machine.scheduler

  require scheduler.has_scope(id, depth), not scheduler.is_cleanup(id, depth + 1)

  claim machine.now() < scheduler.deadline_of(id, depth)

  task = scheduler.tasks[id]
  inner_scopes_end_no_later(scheduler, id, depth, task.scopes.size - 1)
  if task.state is :joining {
    has_a_timer_by_its_deadline(scheduler, chain_in(task.scopes[task.scopes.size - 1]).first)
  }
}
