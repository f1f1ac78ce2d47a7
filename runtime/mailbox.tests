fn Mailbox.ask(edit self, task: TaskId) -> RequestId {
  id = @send(task, PageId { number: 0 }, Frozen.of(copy "prices"), :nothing, 1s)
  expect @next_event() is some(:request(request)) and request.id == id
  id
}

test "a second cancel says nothing, even once the task has asked again" {
  var mailbox = Mailbox.new()
  first = mailbox.ask(3)
  mailbox.cancel(first, :timed_out)
  expect mailbox.next_event() == :cancel(first, :timed_out)
  second = mailbox.ask(3)
  mailbox.cancel(first, :lost_race)
  expect mailbox.next_event() is none and not mailbox.close(first) and mailbox.is_open(second)
}

test "an answered request isn't canceled" {
  var mailbox = Mailbox.new()
  id = mailbox.ask(0)
  expect mailbox.close(id)
  mailbox.cancel(id, :timed_out)
  expect mailbox.next_event() is none
}
