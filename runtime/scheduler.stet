// The scheduler, which starts, runs and finishes tasks.
//
// Each call from the host runs the ready tasks, in the order that they became ready, until all of
// them are waiting. Nothing here is recursive, so the tree of tasks can be any depth.

part of machine

type Scheduler {
  options: Options,
  pages: IdMap<Page> = IdMap.new(),
  tasks: List<Task> = [],
  vacant: List<TaskId> = [],
  ready: Deque<TaskId> = Deque(),
  siblings: Links = Links.new(),
  to_cancel: Deque<Chain> = Deque(),  // This is empty except while a cancellation spreads.
  // The tasks and scopes that cancellations have visited, for tests to count.
  cancel_steps: Int = 0,
  timers: Timers = Timers.new(),
  mailbox: Mailbox = Mailbox.new(),
  timed_out: Frozen<Reason> = Frozen.of(Reason.timed_out),  // Shared, to save an allocation.

  // The rest are for proofs.
  running: ProofOnly<TaskId?> = proof_only(none),
  births: ProofOnly<Serial> = proof_only(Serial {}),  // How many tasks have ever started.
  settled_at: ProofOnly<Time> = proof_only(0s),  // Every wait that was due by then has ended.
  promises: ProofOnly<List<Promise>> = proof_only([]),  // One for each page that was ever started.
}

// A finished task keeps the memory of its lists, for the next one to use.
type Task {
  frame: Frame,
  page: Id<Page>,
  allowance: Allowance = :ordinary,
  membership: Membership? = none,  // A page's root is in no group.
  has_had_turn: Bool = true,       // A root needs none.
  path: Frozen<TaskPath>? = none,  // For its children to share, once it has opened a group.
  scopes: List<Scope> = [],
  // How many of those are cleanups, so that a `start` needn't search them to find its allowance.
  open_cleanups: u32 = 0,
  state: State = :finished,
  slice_began: Time = 0s,
  suspended_slices: List<SuspendedSlice> = [],  // From the outermost.
  birth: ProofOnly<Serial> = proof_only(Serial {}),
}

type State =
  | ready  // It's in the queue, or running.
  | sleeping
  | overdue  // It's in a sleep that its deadline will end.
  | in_line  // It's waiting for its turn, and has run no instruction.
  | requesting(RequestId, Slot)
  | joining
  | finished

fn Scheduler.now(self) -> Time { @timers.now }

fn Scheduler.run_ready_tasks(edit self) {
  proved require @is_sound() and @running is none
  claim @is_sound() and @is_idle()

  while @ready.pop_front() is some(id) {
    invariant @is_sound() and @running is none

    @running = proof_only(id)
    @tasks[id].renew_slices(@timers.now)
    while @tasks[id].state is :ready {
      invariant @is_sound()

      stop = @tasks[id].frame.run(@options.passes_per_slice) catch fault {
        @raise(id, Frozen.of(Reason.fault(fault)))
        continue
      }

      match stop {
        :trap(trap) => @handle(id, trap)
        :slice_used => @sleep(id, @options.slice_time)
      }
    }

    @running = proof_only(none)
  }
}

fn Scheduler.handle(edit self, id: TaskId, trap: Trap) {
  proved require @is_sound() and @is_ready(id)
  claim @is_sound()

  match trap {
    :request(target, service, argument) => @request(id, target, service, argument)
    :sleep(span) => @sleep(id, @tasks[id].frame.code.spans[span])
    :open_group(plan, exit) => @open_group(id, plan, exit)
    :start(plan, input) => @start_child(id, plan, input)
    :join(target) => @join(id, target)
    :open_attempt(timeout, exit) => @open_attempt(id, @tasks[id].frame.code.timeouts[timeout], exit)
    :close_attempt(target, last_caught) => @close_attempt(id, target, last_caught)
    :open_guarded(budget, exit) => @open_guarded(id, budget, exit)
    :open_cleanup(outcome, budget, exit) => @open_cleanup(id, outcome, budget, exit)
    :close_cleanup(target) => @close_cleanup(id, target)
    :raise(source) => if @tasks[id].frame.registers[source] is :omitted(reason) {
      @raise(id, reason)
    }
    :finish(source) => @finish(id, source)
  }
}

// The caller has to wake the task, or put it in line.
fn Scheduler.add_task(
  edit self,
  take code: Frozen<Code>,
  take input: Value,
  page: Id<Page>,
  allowance: Allowance,
  deadline: Time,
  membership: Membership?,
) -> TaskId {
  id = @vacant.pop() else {
    if @tasks.size == no_task { panic("a machine has room for {no_task} tasks") }
    @tasks.push(Task { frame: Frame { code }, page })
    u32(@tasks.size - 1)
  }

  edit task = @tasks[id]
  @births = proof_only(Serial { value: @births.value + 1 })
  task.birth = proof_only(@births)
  task.page = page
  task.allowance = allowance
  task.membership = membership
  task.has_had_turn = membership is none
  task.state = :ready
  task.scopes.push(Scope { kind: :task, deadline, exit: u32(code.instructions.size - 1) })
  task.frame.load(code, input)
  @pages.at(page).unfinished(allowance) += 1
  id
}

fn Scheduler.finish(edit self, id: TaskId, source: Slot) {
  proved require @is_sound() and @is_ready(id)
  claim @is_sound() and not @is_live(id)

  match @tasks[id].membership {
    some(membership) => @finish_child(id, source, membership)
    none => @finish_root(id, source)
  }
}

// Frees a task's place, and returns its result. The caller has to tell its group, or the host.
fn Scheduler.remove_task(edit self, id: TaskId, source: Slot) -> Value {
  edit task = @tasks[id]
  if task.scopes.size != 1 { panic("a script closes each scope that it opens") }
  scope = task.pop_scope()
  value = take scope.verdict else replace(edit task.frame.registers[source], :nothing)
  task.frame.registers.clear()
  task.path = none
  task.state = :finished
  @pages.at(task.page).unfinished(task.allowance) -= 1
  @vacant.push(id)
  value
}
