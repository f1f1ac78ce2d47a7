// Everything that the machine says to its host. Only this module can queue an event, and it knows
// which requests are open, so nothing else can cancel a request twice.

import ./chains { TaskId }
import ./deadlines { Time }
import ./reports { PageId, Report }
import ./values { Reason, Value }

// Names a request, in the machine that made it. It's never reused.
pub type RequestId { internal readonly task: TaskId, serial: Int }

RequestId is Equal

pub data Request {
  id: RequestId,
  page: PageId,
  service: Frozen<Text>,
  argument: Value,
  deadline: Time,  // The request is canceled when the clock reaches this.
}

pub type Event =
  | request(Request)           // Begin this work, and then call `answer` or `refuse`.
  | cancel(RequestId, Reason)  // Stop that work, since nothing is waiting for it.
  | finished(Report)           // This is the last event of its page.

// A task has at most one request open, and `open` has its serial number.
internal type Mailbox {
  events: Deque<Event> = Deque(),
  open: List<Int?> = [],
  issued: Int = 0,
  // What `next_event` has returned.
  internal readonly taken: ProofOnly<List<Event>> = proof_only([]),
  internal readonly answered: ProofOnly<List<RequestId>> = proof_only([]),
}
  // A request that's neither open nor answered has been canceled once, and no other has been.
  claim every id: RequestId {
    @cancels_of(id) == Int(@was_sent(id) and not @is_open(id) and not @answered.has(id))
  }
  claim every id: RequestId {
    if @was_sent(id) { id.serial <= @issued }
  }
  claim every id: RequestId {
    if @is_open(id) { @was_sent(id) }
  }
  claim every id in @answered { @has_closed(id) }

  // Events are only ever added at the end.
  claim every method { (old self).history().is_prefix_of(@history()) }
  claim every method {
    every page: PageId {
      every time: Time {
        if (old self).has_reported(page, time) { @has_reported(page, time) }
      }
    }
  }
  claim every slot in @open {
    if slot is some(serial) { serial <= @issued }
  }

  // A request that has been answered or canceled is never open again.
  claim every method {
    every id: RequestId {
      if (old self).has_closed(id) { @has_closed(id) }
    }
  }

internal fn Mailbox.new() -> Mailbox { Mailbox {} }

internal fn Mailbox.is_open(self, id: RequestId) -> Bool {
  id.serial <= @issued and id.task < @open.size and @open[id.task] == id.serial
}

// Every event that the host has taken, or has yet to take.
internal spec fn Mailbox.history(self) -> [Event] { @taken + @events.items() }

internal spec fn Mailbox.was_sent(self, id: RequestId) -> Bool {
  @history().count(event => event is :request(request) and request.id == id) > 0
}

internal spec fn Mailbox.cancels_of(self, id: RequestId) -> Int {
  @history().count(event => event is :cancel(canceled, _) and canceled == id)
}

// Whether there's a report that the page finished at or before `time`.
internal spec fn Mailbox.has_reported(self, page: PageId, time: Time) -> Bool {
  opaque
  @history().count(
    event => event is :finished(report) and report.page == page and report.finished_at <= time
  ) > 0
}

// The request that a task has open.
internal spec fn Mailbox.request_of(self, task: TaskId) -> RequestId? {
  if task < @open.size and @open[task] is some(serial) { RequestId { task, serial } } else { none }
}

spec fn Mailbox.has_closed(self, id: RequestId) -> Bool {
  id.serial <= @issued and not @is_open(id)
}

internal fn Mailbox.send(
  edit self,
  task: TaskId,
  page: PageId,
  take service: Frozen<Text>,
  take argument: Value,
  deadline: Time,
) -> RequestId {
  // Otherwise the task's earlier request would be forgotten, and never canceled.
  proved require @request_of(task) is none
  claim @request_of(task) == result
  claim every other: TaskId {
    other == task or @request_of(other) == (old self).request_of(other)
  }

  claim @is_open(result) and not (old self).is_open(result)

  if task >= @open.size { @open.grow_to(Int(task) + 1, none) }
  @issued += 1
  @open[task] = @issued
  id = RequestId { task, serial: @issued }
  @events.push_back(:request(Request { id, page, service, argument, deadline }))
  id
}

// Closes a request that the host has answered. Returns false if it wasn't open.
internal fn Mailbox.close(edit self, id: RequestId) -> Bool {
  claim result == (old self).is_open(id)
  claim if result { @has_closed(id) }
  claim @answered == if result { old @answered + [id] } else { old @answered }
  claim every other: RequestId { other == id or @is_open(other) == (old self).is_open(other) }

  if not @is_open(id) { return false }
  @open[id.task] = none
  @answered = proof_only(@answered + [id])
  true
}

internal fn Mailbox.cancel(edit self, id: RequestId, reason: Reason) {
  // The host is told once if the request was open, and otherwise not at all.
  claim @events.size == old @events.size + Int((old self).is_open(id))
  claim if (old self).is_open(id) {
    @has_closed(id) and @events.last() is some(:cancel(canceled, _)) and canceled == id
  }

  if not @is_open(id) { return }
  @open[id.task] = none
  @events.push_back(:cancel(id, reason))
}

internal fn Mailbox.report(edit self, take report: Report) {
  claim identical(@history(), (old self).history() + [Event.finished(old report)])
  claim every time: Time {
    if time >= old report.finished_at { @has_reported(old report.page, time) }
  }

  @events.push_back(:finished(report))
}

internal fn Mailbox.next_event(edit self) -> Event? {
  claim identical(@history(), (old self).history())
  claim identical(result, @history().get(old @taken.size))
  claim @taken.size == old @taken.size + Int(result is not none)

  event = try @events.pop_front()
  @taken = proof_only(@taken + [event])
  event
}
