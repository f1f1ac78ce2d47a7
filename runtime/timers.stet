// The simulated clock, and a timer for each waiting task.
//
// The timers form a radix heap. Unlike a binary heap, it sets and clears one in constant time, so
// canceling a task costs the same however many others are waiting. A timer's bucket is the highest
// bit in which its time differs from `base`. As the clock moves, a timer only ever drops to a lower
// bucket, and timers with the same time stay in the order that they were set.

import ./chains { Chain, Links, TaskId, no_task }
import ./deadlines { Time }

internal type Timers {
  internal readonly now: Time = 0s,
  base: Time = 0s,  // This is never after `now`.
  buckets: [Bucket; 64] = [Bucket {}; 64],
  occupied: u64 = 0,  // A bit for each bucket that has a timer.
  links: Links = Links.new(),
  times: List<Time> = [],
}

// Clearing a timer leaves `earliest` alone, so it's only a lower bound.
type Bucket { tasks: Chain = Chain {}, earliest: Time = 0s }

internal fn Timers.new() -> Timers { Timers {} }

// The task mustn't have a timer already.
internal fn Timers.set(edit self, task: TaskId, time: Time) {
  require time >= @now

  if task >= @times.size { @times.grow_to(Int(task) + 1, 0s) }
  @times[task] = time
  @file(task, time)
}

// The task must have a timer.
internal fn Timers.clear(edit self, task: TaskId) {
  index = @bucket_for(@times[task])
  @links.remove(edit @buckets[index].tasks, task)
  if @buckets[index].tasks.is_empty() { @occupied &= ~(u64(1) << index) }
}

// Returns a time before which no timer is due, or none if there are no timers.
internal fn Timers.next_wake(self) -> Time? {
  if @occupied == 0 { none } else { @buckets[@occupied.trailing_zeros()].earliest }
}

// Moves the clock to the next timer and returns true, or to `limit` if none is due by then.
internal fn Timers.advance_toward(edit self, limit: Time) -> Bool {
  require limit >= @now

  while @next_wake() is some(time) and time <= limit {
    @now = time
    if @due_task() is not none { return true }
    @split_first_bucket()
  }

  @now = limit
  false
}

// Returns the first task whose timer `advance_toward` has reached. Its timer stays set.
internal fn Timers.due_task(self) -> TaskId? {
  if @buckets[0].tasks.is_empty() { none } else { @buckets[0].tasks.first }
}

fn Timers.split_first_bucket(edit self) {
  index = @occupied.trailing_zeros()
  bucket = replace(edit @buckets[index], Bucket {})
  @occupied &= ~(u64(1) << index)
  @base = bucket.earliest
  var task = bucket.tasks.first
  while task != no_task {
    next = @links.after(task)
    @file(task, @times[task])
    task = next
  }
}

fn Timers.file(edit self, task: TaskId, time: Time) {
  index = @bucket_for(time)
  edit bucket = @buckets[index]
  bucket.earliest = if bucket.tasks.is_empty() { time } else { min(bucket.earliest, time) }
  @links.append(edit bucket.tasks, task)
  @occupied |= u64(1) << index
}

fn Timers.bucket_for(self, time: Time) -> Int {
  (u64(time.micros()) ^ u64(@base.micros())).bit_width()
}
