// The rules of NOTES.md, proved of any Machine between two calls from its host.

part of machine

// Rule 1. Once the clock has reached a page's deadline, the page has reported, and no later than
// that.
pub proof fn pages_finish_on_time(machine: Machine) {
  scheduler = machine.scheduler
  claim every promise in scheduler.promises {
    machine.now() < promise.deadline or scheduler.has_kept(promise)
  } by {
    if scheduler.root_of(promise.page) is some(root) {
      has_a_timer_by_its_deadline(scheduler, root)
    }
  }
}

// Rule 1. A host that waits until `next_wake` misses no deadline.
pub proof fn no_deadline_is_slept_through(machine: Machine) {
  scheduler = machine.scheduler
  claim every promise in scheduler.promises {
    scheduler.has_kept(promise) or (machine.next_wake() is some(wake) and wake <= promise.deadline)
  } by {
    if scheduler.root_of(promise.page) is some(root) {
      has_a_timer_by_its_deadline(scheduler, root)
    }
  }
}

// Rule 2. While a task runs, its group is open, and neither its parent nor its page has finished.
pub proof fn nothing_is_left_running(machine: Machine, id: TaskId) {
  scheduler = machine.scheduler

  require scheduler.is_live(id)
  decreases scheduler.tasks[id].birth.value

  claim if scheduler.group_of(id) is some(member) {
    scheduler.is_live(member.parent) and scheduler.has_scope(member.parent, member.depth)
  }

  claim scheduler.root_of(scheduler.tasks[id].page) is some(root) and scheduler.is_live(root)

  if scheduler.group_of(id) is some(member) { nothing_is_left_running(machine, member.parent) }
}

// Rule 3. Nothing in a child has a later deadline than its group, or than its parent.
pub proof fn no_child_extends_a_deadline(machine: Machine, id: TaskId, depth: Int) {
  scheduler = machine.scheduler
  claim if scheduler.group_of(id) is some(member) {
    scheduler.deadline_of(id, depth)
      <= scheduler.deadline_of(member.parent, member.depth)
      <= scheduler.deadline_of(member.parent, 0)
  }
}

// Rules 4 and 5. The children of a group that has been decided or canceled are all canceled.
pub proof fn cancellation_reaches_every_child(machine: Machine, id: TaskId) {
  scheduler = machine.scheduler
  claim if scheduler.is_in_decided_group(id) { scheduler.has_verdict(id, 0) }
}

// Rules 4 and 5. Outside a cleanup, nothing in a canceled scope goes on, or has a request open.
pub proof fn canceled_work_has_stopped(machine: Machine, id: TaskId, depth: Int) {
  scheduler = machine.scheduler

  require scheduler.has_verdict(id, depth)
  require every inner: Int { inner <= depth or not scheduler.is_cleanup(id, inner) }
  decreases scheduler.tasks[id].scopes.size - depth

  claim every inner in depth..scheduler.tasks[id].scopes.size { scheduler.has_verdict(id, inner) }
  claim not scheduler.is_waiting(id) and scheduler.mailbox.request_of(id) is none

  if scheduler.has_scope(id, depth + 1) { canceled_work_has_stopped(machine, id, depth + 1) }
}

// Rule 5. Every abandoned request has been canceled exactly once, and no other has been canceled.
pub proof fn abandoned_requests_are_canceled_once(machine: Machine, request: RequestId) {
  scheduler = machine.scheduler
  claim scheduler.mailbox.cancels_of(request) == Int(scheduler.has_abandoned(request))
}

// Rule 8. No page has more unfinished tasks than the limit, in either allowance.
pub proof fn no_page_passes_its_limit(machine: Machine, page: PageId) {
  scheduler = machine.scheduler
  claim every allowance: Allowance {
    scheduler.unfinished_in(Id.from_number(page.number), allowance)
      <= scheduler.options.tasks_per_page
  }
}
