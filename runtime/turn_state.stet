// The data for turns: when the next child of a group may begin, if the group doesn't run them all
// at once. The scheduler uses it in turn_steps.stet, and turn_proofs.stet says how the two agree.

import ./chains { TaskId }
import ./deadlines { Span, Time }

// The two settings that make a group's children take turns.
internal data Pace { at_once: Int?, stagger: Span }

internal data Waiter { task: TaskId, timeout: Span? }

internal type Turns {
  internal readonly pace: Pace,
  // The children that have had no turn, in order. Once the group has a verdict or has reached its
  // deadline, they end without leaving this, and so no later child can overtake them.
  line: Deque<Waiter> = Deque(),
  internal readonly given: Int = 0,  // The children at positions below this have had their turns.
  running: Int = 0,                  // How many of those haven't finished.
  held_until: Time = 0s,             // The end of the latest one's stagger, unless it has finished.

  // For proofs: the running children by position, and when the latest turn was given.
  internal readonly runners: ProofOnly<SpecMap<Int, TaskId>> = proof_only(SpecMap<Int, TaskId>()),
  internal readonly given_at: ProofOnly<Time> = proof_only(0s),
}
  // Rule 10.
  claim if @pace.at_once is some(limit) { @runners.size() <= max(limit, 0) }

  claim @given >= 0 and @running == @runners.size()
  claim every position: Int {
    if @runners.has(position) { 0 <= position < @given }
  }
  claim @held_until == if @runners.has(@given - 1) { @given_at + @pace.stagger } else { 0s }

internal spec fn Turns.started(self) -> Int { @given + @line.size }

// The child at a position, unless it has had its turn and finished.
internal spec fn Turns.child_at(self, position: Int) -> TaskId? {
  opaque

  claim if result is not none { 0 <= position < @started() }
  claim if @given <= position < @started() { result is not none }

  if position < @given {
    @runners.get(position)
  } else {
    @line.items().get(position - @given)?.task
  }
}

internal fn Turns.new(pace: Pace) -> Turns {
  claim result.pace == pace and result.given == 0 and result.started() == 0

  Turns { pace }
}

internal fn Turns.first_in_line(self) -> Waiter? {
  claim result?.task == @child_at(@given)

  @line.first()
}

// When the next turn is due, or none if a child has to finish first.
internal fn Turns.next_due(self) -> Time? {
  if @pace.at_once is some(limit) and @running >= limit { none } else { @held_until }
}

// When the turn of the child at `position` is due, or none if more than time holds it back.
internal fn Turns.due_at(self, position: Int) -> Time? {
  if position == @given { @next_due() } else { none }
}

internal fn Turns.is_due(self, position: Int, now: Time) -> Bool {
  // Rule 11. Every earlier child has had its turn, there's room, and the one just before has
  // finished or has had its stagger.
  claim result
    == (position == @given
      and (@pace.at_once is not some(limit) or @runners.size() < limit)
      and (not @runners.has(position - 1) or now >= @given_at + @pace.stagger))

  @due_at(position) is some(due) and due <= now
}

internal fn Turns.add(edit self, waiter: Waiter) {
  claim @started() == (old self).started() + 1 and @child_at((old self).started()) == waiter.task
  claim every position: Int {
    position == (old self).started() or @child_at(position) == (old self).child_at(position)
  }

  @line.push_back(waiter)
}

// Gives the first child in line its turn.
internal fn Turns.give(edit self, now: Time) {
  proved require @is_due(@given, now)
  claim @given == old @given + 1 and @given_at == now and @started() == (old self).started()
  claim every position: Int { @child_at(position) == (old self).child_at(position) }

  waiter = @line.pop_front() else panic("a turn goes to a child in line")
  @runners = proof_only(@runners.with_entry(@given, waiter.task))
  @given_at = proof_only(now)
  @given += 1
  @running += 1
  @held_until = now + @pace.stagger
}

// Notes that the child at `position` has finished, whether or not it had a turn.
internal fn Turns.release(edit self, position: Int) {
  proved require @child_at(position) is not none
  claim @has_released(old self, position)

  if position >= @given { return }
  @runners = proof_only(@runners.without(position))
  @running -= 1
  if position == @given - 1 { @held_until = 0s }
}

internal spec fn Turns.has_released(self, earlier: Turns, position: Int) -> Bool {
  @given == earlier.given and @started() == earlier.started() and every other: Int {
    @child_at(other)
      == if other == position and other < @given { none } else { earlier.child_at(other) }
  }
}
