// The machine: what the host calls, and the scheduler.
//
// Each call from the host runs the ready tasks, in the order that they became ready, until all of
// them are waiting. Nothing here is recursive, so the tree of tasks can be any depth.

part groups, recovery, scopes, waits

import idmap { Id, IdMap }

import ./bytecode { Address, Code, GroupPlan, Script, Slot, SpanIndex, Trap }
import ./chains { Chain, ChainName, Links, TaskId, no_task }
import ./deadlines { Span, Time, leaving_room, narrowed }
import ./frame { Frame }
import ./mailbox { Event, Mailbox, RequestId }
import ./policies { Need, Policy, ruling }
import ./reports { Missing, Omission, Outcome, PageId, Report, TaskPath }
import ./timers { Timers }
import ./values { Reason, Value }

// Computing takes no simulated time, except that a task sleeps for `slice_time` after each slice of
// loop passes. So an endless loop lets the other tasks run, and meets its deadline as they do. A
// child that takes no time adds its passes to its parent's.
pub data Options { passes_per_slice: u32 = 10_000, slice_time: Duration = 100us }
  where passes_per_slice > 0 and slice_time > 0s

// A copy would cancel the same requests again, so it's unique.
pub unique type Machine {
  options: Options,
  pages: IdMap<Page> = IdMap.new(),
  tasks: List<Task> = [],
  vacant: List<TaskId> = [],
  ready: Deque<TaskId> = Deque(),
  siblings: Links = Links.new(),
  to_cancel: Deque<Chain> = Deque(),  // This is empty except while a cancellation spreads.
  // The tasks and scopes that cancellations have visited, for tests to count.
  cancel_steps: Int = 0,
  timers: Timers = Timers.new(),
  mailbox: Mailbox = Mailbox.new(),
  timed_out: Frozen<Reason> = Frozen.of(Reason.timed_out),  // Shared, to save an allocation.
}

type Page { root: TaskId, omissions: List<Omission> = [] }

// A finished task keeps the memory of its lists, for the next one to use.
type Task {
  frame: Frame,
  page: Id<Page>,
  membership: Membership? = none,  // A page's root is in no group.
  path: Frozen<TaskPath>? = none,  // For its children to share, once it has opened a group.
  scopes: List<Scope> = [],
  state: State = :finished,
  slice_began: Time = 0s,
}

type State =
  | ready  // It's in the queue, or running.
  | sleeping
  | overdue  // It's in a sleep that its deadline will end.
  | requesting(RequestId, Slot)
  | joining
  | finished

pub fn Machine.new(options: Options = Options {}) -> Machine { Machine { options } }

// Starts a page, whose report will be ready within `timeout`, cleanups included.
pub fn Machine.start(
  edit self,
  script: Script,
  take input: Value,
  timeout: Span,
) -> ignorable PageId {
  page = @pages.add(Page { root: 0 })
  root = @add_task(script.code, input, page, @now() + timeout, none)
  @pages.at(page).root = root
  @run_ready_tasks()
  PageId { number: page.number() }
}

// Returns false, and does nothing, if the request has already been answered or canceled. An answer
// that's an omission fails the request, for that reason.
pub fn Machine.answer(edit self, request: RequestId, take value: Value) -> ignorable Bool {
  if not @mailbox.close(request) { return false }
  @receive(request.task, value)
  @run_ready_tasks()
  true
}

// Like `answer`, but fails the request with `:refused(message)`.
pub fn Machine.refuse(edit self, request: RequestId, message: Str) -> ignorable Bool {
  @answer(request, Value.of_reason(:refused(message)))
}

// Cancels a page, which reports once its cleanups are over. Returns false if it has finished.
pub fn Machine.cancel(edit self, page: PageId) -> ignorable Bool {
  root = @pages.get(Id.from_number(page.number))?.root else return false
  @cancel_from(root, 0, Frozen.of(Reason.canceled_by_host))
  @run_ready_tasks()
  true
}

// Moves the clock forward. Each sleep and deadline up to and including `time` ends at its own time.
pub fn Machine.advance_to(edit self, time: Time) {
  require time >= @now()

  while @timers.advance_toward(time) {
    // Tasks that share a deadline all time out, before one's failure can cancel the others.
    while @timers.due_task() is some(task) { @end_timed_wait(task) }
    @run_ready_tasks()
  }
}

// Takes the oldest event. Any call that changes the machine may add some.
pub fn Machine.next_event(edit self) -> Event? { @mailbox.next_event() }

// Returns when to call `advance_to` if no answer comes first, or none once every page has finished.
// It's always after `now`. It may be the time of a wait that has since ended, and then nothing
// happens.
pub fn Machine.next_wake(self) -> Time? { @timers.next_wake() }

pub fn Machine.now(self) -> Time { @timers.now }

// Returns how many tasks have started and not finished.
pub fn Machine.task_count(self) -> Int { @tasks.size - @vacant.size }

fn Machine.run_ready_tasks(edit self) {
  while @ready.pop_front() is some(id) {
    @tasks[id].renew_slice(@timers.now)
    while @tasks[id].state is :ready {
      stop = @tasks[id].frame.run(@options.passes_per_slice) catch fault {
        @raise(id, Frozen.of(Reason.fault(fault)))
        continue
      }

      match stop {
        :trap(trap) => @handle(id, trap)
        :slice_used => @sleep(id, @options.slice_time)
      }
    }
  }
}

// A task only gets a new slice once the clock has moved. Otherwise a loop that caught its own
// timeout could go on forever at the deadline.
fn Task.renew_slice(edit self, now: Time) {
  if now == @slice_began { return }
  @slice_began = now
  @frame.passes = 0
}

fn Machine.handle(edit self, id: TaskId, trap: Trap) {
  match trap {
    :request(target, service, argument) => @request(id, target, service, argument)
    :sleep(span) => @sleep(id, @tasks[id].frame.code.spans[span])
    :open_group(plan, exit) => @open_group(id, plan, exit)
    :start(plan, input) => @start_child(id, plan, input)
    :join(target) => @join(id, target)
    :open_attempt(timeout, exit) => @open_attempt(id, @tasks[id].frame.code.timeouts[timeout], exit)
    :close_attempt(target) => @close_attempt(id, target)
    :open_guarded(budget, exit) => @open_guarded(id, budget, exit)
    :open_cleanup(outcome, budget, exit) => @open_cleanup(id, outcome, budget, exit)
    :close_cleanup(target) => @close_cleanup(id, target)
    :raise(source) => if @tasks[id].frame.registers[source] is :omitted(reason) {
      @raise(id, reason)
    }
    :finish(source) => @finish(id, source)
  }
}

fn Machine.add_task(
  edit self,
  take code: Frozen<Code>,
  take input: Value,
  page: Id<Page>,
  deadline: Time,
  membership: Membership?,
) -> TaskId {
  id = @vacant.pop() else {
    @tasks.push(Task { frame: Frame { code }, page })
    u32(@tasks.size - 1)
  }

  edit task = @tasks[id]
  task.page = page
  task.membership = membership
  task.scopes.push(Scope { kind: :task, deadline, exit: u32(code.instructions.size - 1) })
  task.frame.load(code, input)
  @wake(id)
  id
}

fn Machine.finish(edit self, id: TaskId, source: Slot) {
  edit task = @tasks[id]
  scope = task.pop_scope()
  value = take scope.verdict else replace(edit task.frame.registers[source], :nothing)
  task.frame.registers.clear()
  task.path = none
  task.state = :finished
  @vacant.push(id)
  match @tasks[id].membership {
    some(membership) => @finish_child(id, membership, value)
    none => @finish_page(@tasks[id].page, value)
  }
}

fn Machine.finish_page(edit self, id: Id<Page>, take value: Value) {
  page = @pages.remove(id) else panic("a page finishes only once")
  outcome: Outcome = if value is :omitted(reason) {
    :failed(reason.value)
  } else {
    :succeeded(value)
  }

  @mailbox.report(Report {
    page: PageId { number: id.number() },
    outcome,
    omissions: take page.omissions,
    finished_at: @now(),
  })
}

fn Machine.record_omission(edit self, id: TaskId, missing: Missing, take reason: Reason) {
  omission = Omission { task: @path_of(id), missing, reason, at: @now() }
  @pages.at(@tasks[id].page).omissions.push(omission)
}

fn Machine.path_of(self, id: TaskId) -> TaskPath {
  script = @tasks[id].frame.code.name
  match @tasks[id].membership {
    some(member) => TaskPath {
      script,
      position: member.position,
      parent: @tasks[member.parent].path,
    }
    none => TaskPath { script, position: 0, parent: none }
  }
}
