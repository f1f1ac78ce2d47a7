// When the next child of a group may begin, if the group doesn't run them all at once.

import ./chains { TaskId }
import ./deadlines { Span, Time }

internal data Pace { at_once: Int?, stagger: Span }

internal data Waiter { task: TaskId, timeout: Span? }

internal data Turns {
  pace: Pace,
  // The children that are waiting, in order. Once the group has a verdict or has reached its
  // deadline, they end where they stand, and this is never read again.
  line: Deque<Waiter> = Deque(),
  given: Int = 0,         // The children at positions below this have had their turns.
  running: Int = 0,       // How many of those haven't finished.
  held_until: Time = 0s,  // The end of the latest one's stagger, unless it has finished.
}

// When the next turn is due, or none if a child has to finish first.
internal fn Turns.next_due(self) -> Time? {
  if @pace.at_once is some(limit) and @running >= limit { none } else { @held_until }
}

// Gives the child at `position` its turn, if that's due.
internal fn Turns.admit(edit self, position: Int, now: Time) -> Bool {
  due = @next_due() else return false
  if position != @given or now < due { return false }
  @given += 1
  @running += 1
  @held_until = now + @pace.stagger
  true
}

// Notes that the child at `position` has finished, whether or not it had a turn.
internal fn Turns.release(edit self, position: Int) {
  if position < @given { @running -= 1 }
  if position == @given - 1 { @held_until = 0s }
}
