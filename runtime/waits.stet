// Sleeps and host requests.
//
// These, and a wait for a turn, are the only places where time passes, and each has a timer that's
// no later than its scope's deadline. That's all that enforces deadlines: a group needs no timer,
// since its children end in time. At its deadline a task may still compute, to put together what
// has arrived, but can't wait.

part of machine

fn Task.wait_limit(self) -> Time {
  // A task goes straight to the end of a scope that has a verdict.
  require @top().verdict is none

  @top().deadline
}

fn Scheduler.request(edit self, id: TaskId, target: Slot, service: u32, argument: Slot) {
  proved require @is_sound() and @is_ready(id)
  claim @is_sound()

  // Rule 12. No other step sends a request.
  claim not (old self).lacks_turn(id)

  edit task = @tasks[id]
  deadline = task.wait_limit()
  if @timers.now >= deadline { return @raise(id, @timed_out) }

  page = PageId { number: task.page.number() }
  request = @mailbox.send(
    id,
    page,
    task.frame.code.services[service],
    task.frame.registers[argument],
    deadline,
  )
  task.state = :requesting(request, target)
  @timers.set(id, deadline)
}

// Returns false if the request wasn't open.
fn Scheduler.receive(edit self, request: RequestId, take answer: Value) -> Bool {
  proved require @is_sound()
  claim @is_sound()
  claim @mailbox.answered
    == if result { old @mailbox.answered + [request] } else { old @mailbox.answered }

  if not @mailbox.close(request) { return false }
  id = request.task
  :requesting(_, target) = @tasks[id].state else panic("an open request has a task waiting for it")
  @timers.clear(id)
  @wake(id)
  @deliver(id, target, answer)
  true
}

fn Scheduler.sleep(edit self, id: TaskId, span: Span) {
  proved require @is_sound() and @is_ready(id)
  claim @is_sound()

  if span == 0s { return }
  edit task = @tasks[id]
  time_left = task.wait_limit() - @timers.now
  if time_left <= 0s { return @raise(id, @timed_out) }

  task.state = if span <= time_left { :sleeping } else { :overdue }
  @timers.set(id, @timers.now + min(span, time_left))
}

// Moves the clock to the next timer and returns true, or to `limit` if none is due by then.
fn Scheduler.move_clock_toward(edit self, limit: Time) -> Bool {
  proved require @is_sound() and @is_idle()
  claim @is_sound() and (result or @settled_at == @now() == limit)

  prove every id: TaskId {
    if @is_live(id) {
      any waiter: TaskId {
        @timers.time_of(waiter) is some(time) and time <= @deadline_of(id, 0)
      }
    }
  } by {
    if @is_live(id) { has_a_timer_by_its_deadline(self, id) }
  }

  if @timers.advance_toward(limit) { return true }
  @settled_at = proof_only(limit)
  false
}

fn Scheduler.end_timed_wait(edit self, id: TaskId) {
  proved require @is_sound() and @is_waiting(id)
  claim @is_sound()

  if @tasks[id].state is :in_line { return @end_wait_in_line(id) }

  has_timed_out = @tasks[id].state is not :sleeping
  @interrupt(id, :timed_out)

  // Without this, the proof needs a much longer search.
  prove @waits_are_sound() and @promises_are_kept() and @queue_is_sound()
  if has_timed_out { @raise(id, @timed_out) }
}

// Ends a task's wait, if it's in one. This is the only way to leave a request without
// its answer. It's inline so that its callers prove that a waiting task has a timer.
inline fn Scheduler.interrupt(edit self, id: TaskId, reason: Reason) {
  match @tasks[id].state {
    :requesting(request, _) => @mailbox.cancel(request, reason)
    :sleeping | :overdue | :in_line => {}
    :ready | :joining => return
    :finished => panic("nothing refers to a finished task")
  }

  @timers.clear(id)
  @wake(id)
}

fn Scheduler.wake(edit self, id: TaskId) {
  @tasks[id].state = :ready
  @ready.push_back(id)
}
