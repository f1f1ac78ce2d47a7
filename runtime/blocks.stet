// The Builder's blocks that open a scope. A timeout can only shorten the deadline that's inherited.

part of builder

type OpenGroup { index: u32, depth: u32 }  // `index` is its place in the code's `groups`.

// A group's settings, as its script gave them.
type GroupSettings { timeout: Span?, at_once: Int?, stagger: Span?, spare: Span?, at_least: Span? }

// A group that waits for every child, and gives their results as a list, in the order that they
// were started. Its children are required unless they say otherwise.
//
// In any kind of group, at most `at_once` children run at a time, and the rest wait in order.
// With a `stagger`, each also waits until the one before it has finished, or has had that long.
//
// `spare` leaves time for what follows the group, by putting its deadline that long before the one
// that it inherits. `at_least` takes back enough of that time to give the group that long from when
// it opens. Neither takes the group past its `timeout`, or past the deadline that it inherits.
pub fn Builder.all(
  edit self,
  body: fn(edit Builder),
  timeout: Span? = none,
  at_once: Int? = none,
  stagger: Span? = none,
  spare: Span? = none,
  at_least: Span? = none,
) -> ignorable Register {
  @add_group(:all, GroupSettings { timeout, at_once, stagger, spare, at_least }, body)
}

// A group that gives its first success, and cancels the other children and the rest of its body. It
// fails if none succeeds, and as timed out if its body or any child timed out. Its children are
// optional unless they say otherwise.
pub fn Builder.first(
  edit self,
  body: fn(edit Builder),
  timeout: Span? = none,
  at_once: Int? = none,
  stagger: Span? = none,
  spare: Span? = none,
  at_least: Span? = none,
) -> ignorable Register {
  @add_group(:first, GroupSettings { timeout, at_once, stagger, spare, at_least }, body)
}

// A group that gives a list of whatever has arrived by its deadline, with an omission in the place
// of each missing result. Its children are optional unless they say otherwise.
pub fn Builder.gather(
  edit self,
  body: fn(edit Builder),
  timeout: Span? = none,
  at_once: Int? = none,
  stagger: Span? = none,
  spare: Span? = none,
  at_least: Span? = none,
) -> ignorable Register {
  @add_group(:gather, GroupSettings { timeout, at_once, stagger, spare, at_least }, body)
}

// Starts a child in the innermost group. It first runs once its turn has come and its parent
// waits, and `timeout` counts from its turn.
pub fn Builder.start(
  edit self,
  script: Script,
  input: Register,
  need: Need? = none,
  timeout: Span? = none,
) {
  group = @group else {
    @mistake = :start_outside_group
    return
  }

  @emit(:trap(:start(u32(@code.children.size), @slot_of(input))))
  child_need = need else @code.groups[group.index].policy.default_need
  @code.children.push(ChildPlan {
    code: script.code,
    depth: group.depth,
    need: child_need,
    timeout,
  })

  if child_need == :required { @code.groups[group.index].required_end = @here() }
}

// Gives the result of `body`, or an omission if that fails or times out. It can't stop a
// cancellation. A task that `body` starts in an outer group has that group's deadline.
//
// The host is told of the failure, unless the last one that this attempt caught in the same task
// had an equal reason.
pub fn Builder.attempt(
  edit self,
  body: fn(edit Builder) -> Register,
  timeout: Span? = none,
) -> ignorable Register {
  (outcome, index) = (@new_block_result(), u32(@code.timeouts.size))
  @code.timeouts.push(timeout)
  opening = @leave_gap()
  @nest(1, @group, inner => {
    value = body(edit inner)
    inner.assign(outcome, value)
  })

  @fill_gap(opening, :trap(:open_attempt(index, @here())))
  last_caught = @new_register()
  @emit(:trap(:close_attempt(outcome.slot, last_caught.slot)))
  outcome
}

// Gives the result of `body`, and runs `cleanup` however that ends. The cleanup is passed that
// result, or an omission that says why there's none.
//
// No cancellation interrupts the cleanup, but it times out after `budget`. So that it has that long
// before the deadline, `body` times out `budget` early. A cleanup's failure is reported to the
// host, and doesn't change the result. To start tasks, either block has to open a group of its own.
pub fn Builder.with_cleanup(
  edit self,
  budget: Span,
  body: fn(edit Builder) -> Register,
  cleanup: fn(edit Builder, Register),
) -> ignorable Register {
  (output, outcome, span) = (@new_block_result(), @new_block_result(), @add_span(budget))
  opening = @leave_gap()
  @nest(1, none, inner => {
    value = body(edit inner)
    inner.assign(output, value)
    inner.assign(outcome, value)
  })

  cleanup_opening = @leave_gap()
  @nest(2, none, inner => cleanup(edit inner, outcome))
  @fill_gap(opening, :trap(:open_guarded(span, cleanup_opening)))
  @fill_gap(cleanup_opening, :trap(:open_cleanup(outcome.slot, span, @here())))
  @emit(:trap(:close_cleanup(output.slot)))
  output
}

fn Builder.add_group(
  edit self,
  policy: Policy,
  settings: GroupSettings,
  body: fn(edit Builder),
) -> Register {
  if settings.at_once is some(limit) and limit < 1 { @mistake = :at_once_below_one }
  (output, index) = (@new_block_result(), u32(@code.groups.size))
  @code.groups.push(settings.plan(policy))
  opening = @leave_gap()
  @nest(1, OpenGroup { index, depth: @depth + 1 }, body)
  @fill_gap(opening, :trap(:open_group(index, @here())))
  @emit(:trap(:join(output.slot)))
  output
}

// For every span but the timeout, none is the same as zero.
fn GroupSettings.plan(self, policy: Policy) -> GroupPlan {
  pace = Pace { at_once: @at_once, stagger: @stagger else 0s }
  GroupPlan {
    policy,
    timeout: @timeout,
    spare: @spare else 0s,
    at_least: @at_least else 0s,
    pace: if pace.at_once is none and pace.stagger == 0s { none } else { pace },
  }
}

// Adds a block that runs with more scopes open, and whose children join `group`.
fn Builder.nest(edit self, scopes: u32, group: OpenGroup?, body: fn(edit Builder)) {
  outer = replace(edit @group, group)
  @depth += scopes
  body(edit self)
  @depth -= scopes
  @group = outer
}
