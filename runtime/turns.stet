// When the next child of a group may begin, if the group doesn't run them all at once.

import ./chains { TaskId }
import ./deadlines { Span }

internal data Pace { at_once: Int }

internal data Waiter { task: TaskId, timeout: Span? }

internal data Turns {
  pace: Pace,
  // The children that are waiting, in order. Once the group has a verdict or has reached its
  // deadline, they end where they stand, and this is never read again.
  line: Deque<Waiter> = Deque(),
  given: Int = 0,    // The children at positions below this have had their turns.
  running: Int = 0,  // How many of those haven't finished.
}

// Gives the child at `position` its turn, if that's due.
internal fn Turns.admit(edit self, position: Int) -> Bool {
  if position != @given or @running >= @pace.at_once { return false }
  @given += 1
  @running += 1
  true
}

// Notes that the child at `position` has finished, whether or not it had a turn.
internal fn Turns.release(edit self, position: Int) {
  if position < @given { @running -= 1 }
}
