// The machine, as its host sees it.

// The scheduler and its steps.
part allowances, children, groups, omissions, pages, recovery, scheduler, scopes, slices
part turn_steps, waits

// Only proofs read these.
part invariants, rules, spreading, step_terms, turn_proofs

import idmap { Id, IdMap }

import ./bytecode { Address, ChildPlan, Code, GroupPlan, Script, Slot, SpanIndex, Trap }
import ./chains { Chain, ChainName, Links, TaskId, no_task }
import ./deadlines { Span, Time, group_deadline, leaving_room, narrowed }
import ./frame { Frame }
import ./mailbox { Event, Mailbox, RequestId }
import ./policies { Need, Policy, ruling, survives_late_body }
import ./reports { Missing, Omission, Outcome, PageId, ReasonCount, Report, TaskPath }
import ./timers { Timers }
import ./turn_state { Turns, Waiter }
import ./values { Reason, Value }

// Computing takes no simulated time, except that a task sleeps for `slice_time` after each slice of
// loop passes. So an endless loop lets the other tasks run, and meets its deadline as they do. A
// child that takes no time adds its passes to its parent's. A cleanup begins with a whole slice,
// and so does the body of a group that opens with no time.
//
// `tasks_per_page` limits each page's unfinished tasks, its root included. Those that its cleanups
// start, and all below them, have a second allowance of the same size.
//
// `omissions_per_page` limits the omissions that a report lists. It counts the rest by reason.
pub data Options {
  passes_per_slice: u32 = 10_000,
  slice_time: Duration = 100us,
  tasks_per_page: Int = 10_000,
  omissions_per_page: Int = 100_000,
} where passes_per_slice > 0 and slice_time > 0s and tasks_per_page > 0 and omissions_per_page > 0

// A copy would cancel the same requests again, so it's unique.
pub unique type Machine { scheduler: Scheduler }
  claim @scheduler.is_sound()
    and @scheduler.is_idle()
    and @scheduler.settled_at == @scheduler.timers.now

  // The limits stay as the host set them.
  claim every pub method { @scheduler.options == old @scheduler.options }

  // No page's deadline is changed or forgotten.
  claim every pub method except [start] { @scheduler.promises == old @scheduler.promises }

  // Only the host's answer lets a task leave a request without abandoning it.
  claim every pub method except [answer, refuse] {
    @scheduler.mailbox.answered == old @scheduler.mailbox.answered
  }

pub fn Machine.new(options: Options = Options {}) -> Machine {
  claim result.scheduler.options == options

  Machine { scheduler: Scheduler { options } }
}

// Starts a page, whose report will be ready within `timeout`, cleanups included.
pub fn Machine.start(
  edit self,
  script: Script,
  take input: Value,
  timeout: Span,
) -> ignorable PageId {
  claim @scheduler.promises
    == old @scheduler.promises
      + [Promise { page: Id.from_number(result.number), deadline: old @now() + timeout }]

  page = @scheduler.add_page(script, input, timeout)
  @scheduler.run_ready_tasks()
  page
}

// Returns false, and does nothing, if the request has already been answered or canceled. An answer
// that's an omission fails the request, for that reason.
pub fn Machine.answer(edit self, request: RequestId, take value: Value) -> ignorable Bool {
  claim result == (old @scheduler.awaited_by(request.task) == request)
  claim @scheduler.mailbox.answered
    == old @scheduler.mailbox.answered + if result { [request] } else { [] }
  claim result or identical(self, old self)

  if not @scheduler.receive(request, value) { return false }
  @scheduler.run_ready_tasks()
  true
}

// Like `answer`, but fails the request with `:refused(message)`.
pub fn Machine.refuse(edit self, request: RequestId, message: Str) -> ignorable Bool {
  claim result == (old @scheduler.awaited_by(request.task) == request)
  claim @scheduler.mailbox.answered
    == old @scheduler.mailbox.answered + if result { [request] } else { [] }

  @answer(request, Value.of_reason(:refused(message)))
}

// Cancels a page, which reports once its cleanups are over. Returns false if it has finished.
pub fn Machine.cancel(edit self, page: PageId) -> ignorable Bool {
  claim result == ((old @scheduler).root_of(Id.from_number(page.number)) is not none)

  root = @scheduler.pages.get(Id.from_number(page.number))?.root else return false
  prove @scheduler.root_of(Id.from_number(page.number)) == root
  @scheduler.cancel_from(root, 0, Frozen.of(Reason.canceled_by_host))
  @scheduler.run_ready_tasks()
  true
}

// Moves the clock forward. Each sleep and deadline up to and including `time` ends at its own time.
pub fn Machine.advance_to(edit self, time: Time) {
  require time >= @now()
  claim @now() == time

  edit scheduler = @scheduler
  while scheduler.move_clock_toward(time) {
    // The clock only moves while no task can run.
    invariant scheduler.is_sound() and scheduler.is_idle()

    // Tasks that share a deadline all time out, before one's failure can cancel the others.
    while scheduler.timers.due_task() is some(task) {
      invariant scheduler.is_sound()

      scheduler.end_timed_wait(task)
    }

    scheduler.run_ready_tasks()
  }
}

// Takes the oldest event. Any call that changes the machine may add some.
pub fn Machine.next_event(edit self) -> Event? {
  claim identical(result, (old @scheduler.mailbox).history().get(old @scheduler.mailbox.taken.size))
  claim @scheduler.mailbox.taken.size == old @scheduler.mailbox.taken.size + Int(result is not none)

  @scheduler.mailbox.next_event()
}

// Returns when to call `advance_to` if no answer comes first, or none once every page has finished.
// It's always after `now`. It may be the time of a wait that has since ended, and then nothing
// happens.
pub fn Machine.next_wake(self) -> Time? { @scheduler.timers.next_wake() }

pub fn Machine.now(self) -> Time { @scheduler.now() }

// Returns how many tasks have started and not finished.
pub fn Machine.task_count(self) -> Int { @scheduler.tasks.size - @scheduler.vacant.size }
