// Slices, which decide when a task sleeps for its loop passes.
//
// Computing takes no simulated time, so a script that never waited could keep the clock from
// reaching its deadline. Each task therefore has a slice of `passes_per_slice` passes, and a new
// one only once the clock has moved. These use up a slice:
// - each pass of a loop, which `Frame.run` counts
// - each child that ends at the time of its `start` (`charge_for_child`)
// - the passes of each inner slice, once that ends (`end_inner_slice`)
//
// A task that has used up its slice sleeps for `slice_time`, or sometimes less, at the first of:
// - its next loop pass (`run_ready_tasks`)
// - the opening of a group (`rest_before_group`)
// - the end of a cleanup that used any passes (`rest_after_cleanup`)
//
// Two kinds of scope have an inner slice, which starts whole, whatever ran before them. One is a
// cleanup, whose budget is its own. The other is a group that opens with no time, whose body can't
// sleep, so that earlier passes would stop its first loop.

part of machine

// A slice that has an inner one. It goes on once the scope at `depth` has closed.
type SuspendedSlice { passes: Int, depth: u32 }

// Without a move of the clock, a loop that caught its own timeout could go on forever at the
// deadline.
fn Task.renew_slices(edit self, now: Time) {
  if now == @slice_began { return }
  @slice_began = now
  @frame.passes = 0
  for edit slice in @suspended_slices { slice.passes = 0 }
}

fn Scheduler.has_used_slice(self, id: TaskId) -> Bool {
  @tasks[id].frame.passes >= @options.passes_per_slice
}

// Gives the top scope a slice of its own.
fn Task.begin_inner_slice(edit self) {
  passes = replace(edit @frame.passes, 0)
  @suspended_slices.push(SuspendedSlice { passes, depth: u32(@scopes.size - 1) })
}

// If the scope that has just closed had a slice of its own, adds its passes to the slice around it.
// Returns how many it added.
fn Task.end_inner_slice(edit self) -> ignorable Int {
  outer = copy @suspended_slices.last() else return 0
  if outer.depth != @scopes.size { return 0 }

  _ = @suspended_slices.pop()
  used = @frame.passes
  @frame.passes += outer.passes
  used
}

// A child that took no time is paid for by the slice that it was started in, or else loops in
// nested tasks would multiply their slices while the clock stood still.
fn Scheduler.charge_for_child(edit self, child: TaskId, membership: Membership) {
  proved require @is_sound_except_at(membership.parent, membership.depth)
  claim @is_sound_except_at(membership.parent, membership.depth)

  if membership.started_at != @now() { return }

  cost = @tasks[child].frame.passes + 1
  edit parent = @tasks[membership.parent]
  if membership.slice_level == parent.suspended_slices.size {
    parent.frame.passes += cost
  } else {
    parent.suspended_slices[membership.slice_level].passes += cost
  }
}

// How long a task sleeps before it opens a group, if at all. Earlier children may have used up its
// slice, and a script with no loop is metered only here. There's no need if the group will have no
// time, since its children then don't run.
fn Scheduler.rest_before_group(self, id: TaskId, index: u32) -> Span? {
  if not @has_used_slice(id) { return none }

  (plan, inherited) = (@tasks[id].frame.code.groups[index], @tasks[id].top().deadline)
  if plan.spare == 0s or plan.at_least > 0s {
    return if @now() < inherited { @options.slice_time } else { none }
  }

  // The spare time is promised to what follows the group.
  @rest_until(leaving_room(inherited, @now(), plan.spare))
}

// How long a task sleeps after a cleanup that used `passes`, if at all. Without this, cleanups in
// nested tasks would multiply their slices while the clock stood still.
fn Scheduler.rest_after_cleanup(self, id: TaskId, passes: Int, deadline: Time) -> Span? {
  if passes > 0 and @has_used_slice(id) { @rest_until(deadline) } else { none }
}

// A rest that's cut short or skipped, so as to be over by `end`.
fn Scheduler.rest_until(self, end: Time) -> Span? {
  if end > @now() { min(@options.slice_time, end - @now()) } else { none }
}
