// How a deadline is inherited. Every deadline below a page's own comes from this module.

// A length of simulated time.
pub type Span = Duration where it >= 0s

// A reading of the simulated clock, which is the time since the machine was made.
pub type Time = Duration where it >= 0s

// Returns the deadline of a task, a group or a cleanup that begins now, under `inherited`.
internal fn narrowed(inherited: Time, now: Time, timeout: Span?) -> Time {
  // No timeout extends a deadline.
  claim result <= inherited

  // The timeout is honored, and no time is taken away without cause.
  claim if timeout is some(span) { result - now <= span }
  claim result == inherited or (timeout is some(span) and result - now == span)

  span = timeout else return inherited
  min(inherited, now + span)
}

// Returns the deadline of work that has to leave `budget` for what follows, such as its cleanup.
internal fn leaving_room(inherited: Time, now: Time, budget: Span) -> Time {
  require now <= inherited

  claim now <= result <= inherited

  // What follows is left its budget, or all the time that there is.
  claim inherited - result == min(budget, inherited - now)

  max(now, inherited - budget)
}

// Returns the deadline of a group that opens now.
internal fn group_deadline(
  inherited: Time,
  now: Time,
  timeout: Span?,
  spare: Span,
  at_least: Span,
) -> Time {
  // No setting extends a deadline, or a timeout.
  claim result <= inherited
  claim if timeout is some(span) { result - now <= span }

  // Within those, the group has all but `spare` of the time that's left, or `at_least` if that's
  // more.
  spec time_left = inherited - now
  spec limit = min(time_left, timeout else time_left)
  claim if now <= inherited { result - now == min(limit, max(time_left - spare, at_least)) }

  // Rule 13.
  claim if at_least == 0s { inherited - result >= min(spare, time_left) }

  if spare == 0s { return narrowed(inherited, now, timeout) }
  allowed = max(leaving_room(inherited, now, spare), narrowed(inherited, now, at_least))
  narrowed(allowed, now, timeout)
}
