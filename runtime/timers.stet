// The simulated clock, and a timer for each waiting task.
//
// The timers form a radix heap. Unlike a binary heap, it sets and clears one in constant time, so
// canceling a task costs the same however many others are waiting. A timer's bucket is the highest
// bit in which its time differs from `base`. As the clock moves, a timer only ever drops to a lower
// bucket, and timers with the same time stay in the order that they were set.

import ./chains { Chain, ChainName, Links, TaskId, no_task }
import ./deadlines { Time }

internal type Timers {
  internal readonly now: Time = 0s,
  base: Time = 0s,  // This is never after `now`.
  buckets: [Bucket; 64] = [Bucket {}; 64],
  occupied: u64 = 0,  // A bit for each bucket that has a timer.
  links: Links = Links.new(),
  times: List<Time> = [],
}

// Clearing a timer leaves `earliest` alone, so it's only a lower bound.
type Bucket { tasks: Chain = Chain {}, earliest: Time = 0s }

// When a task's timer is due, if it has one.
internal spec fn Timers.time_of(self, task: TaskId) -> Time? {
  if @links.name_of(task) is none { none } else { @times.get(task) }
}

// Each timer is in the right bucket, and none is before `now`.
internal spec fn Timers.is_sound(self) -> Bool {
  opaque
  @base <= @now
    and (every index in 0..64 { @is_bucket_sound(index) })
    and every task: TaskId { @links.name_of(task) is none or @is_filed(task) }
}

spec fn Timers.is_bucket_sound(self, index: Int) -> Bool {
  require 0 <= index < 64

  Bucket { tasks, earliest } = @buckets[index]
  @links.has_ends(bucket_name(index), tasks)
    and has_bit(@occupied, index) == (tasks.first != no_task)
    and (tasks.first == no_task or (earliest >= @now and bucket_of(earliest, @base) == index))
}

spec fn Timers.is_filed(self, task: TaskId) -> Bool {
  task < @times.size
    and @links.name_of(task) == bucket_name(bucket_of(@times[task], @base))
    and @times[task] >= @buckets[bucket_of(@times[task], @base)].earliest
}

spec fn bucket_name(index: Int) -> ChainName { ChainName { major: index, minor: 0 } }

spec fn has_bit(bits: u64, index: Int) -> Bool {
  require 0 <= index < 64

  (bits & (u64(1) << index)) != 0
}

internal fn Timers.new() -> Timers {
  claim result.is_sound() and result.now == 0s
  claim every task: TaskId { result.time_of(task) is none }

  Timers {}
}

internal fn Timers.set(edit self, task: TaskId, time: Time) {
  require time >= @now
  proved require @is_sound() and @time_of(task) is none and task != no_task
  claim @is_sound() and @time_of(task) == time
  claim every other: TaskId {
    other == task or @time_of(other) == (old self).time_of(other)
  }

  if task >= @times.size { @times.grow_to(Int(task) + 1, 0s) }
  @times[task] = time
  @file(task, time)
}

internal fn Timers.clear(edit self, task: TaskId) {
  proved require @is_sound() and @time_of(task) is not none
  claim @is_sound() and @time_of(task) is none
  claim every other: TaskId {
    other == task or @time_of(other) == (old self).time_of(other)
  }

  index = bucket_for(@times[task], @base)
  @links.remove(proof_only(bucket_name(index)), edit @buckets[index].tasks, task)
  if @buckets[index].tasks.is_empty() { @occupied = without_bit(@occupied, index) }
}

// Moves a task's timer to `time`, unless it's due by then anyway.
internal fn Timers.bring_forward(edit self, task: TaskId, time: Time) {
  require time >= @now
  proved require @is_sound() and @time_of(task) is not none
  claim @is_sound()
  claim (old self).time_of(task) is some(earlier) and @time_of(task) == min(earlier, time)
  claim every other: TaskId {
    other == task or @time_of(other) == (old self).time_of(other)
  }

  if @times[task] <= time { return }
  @clear(task)
  @set(task, time)
}

// Returns a time before which no timer is due, or none if there are no timers.
internal fn Timers.next_wake(self) -> Time? {
  proved require @is_sound()
  claim if result is some(wake) { wake >= @now }
  claim every task: TaskId {
    if @time_of(task) is some(time) { result is some(wake) and wake <= time }
  }

  claim if result is some(wake) {
    @occupied != 0 and wake == @buckets[lowest_bit(@occupied)].earliest
  }

  if @occupied == 0 { none } else { @buckets[lowest_bit(@occupied)].earliest }
}

// Moves the clock to the next timer and returns true, or to `limit` if none is due by then.
internal fn Timers.advance_toward(edit self, limit: Time) -> Bool {
  require limit >= @now
  proved require @is_sound()
  claim @is_sound() and old @now <= @now <= limit
  claim every task: TaskId { @time_of(task) == (old self).time_of(task) }
  claim result or @now == limit

  // The clock never passes a timer.
  claim every task: TaskId {
    if @time_of(task) is some(time) { time >= @now and (result or time > limit) }
  }

  while @next_wake() is some(time) and time <= limit {
    invariant @is_sound() and old @now <= @now <= limit

    @now = time
    if @due_task() is not none { return true }
    @split_first_bucket()
  }

  @now = limit
  false
}

// Returns the first task whose timer `advance_toward` has reached. Its timer stays set.
internal fn Timers.due_task(self) -> TaskId? {
  proved require @is_sound()
  claim if result is some(task) { @time_of(task) == @now }
  claim (result is none) == (@buckets[0].tasks.first == no_task)

  if @buckets[0].tasks.is_empty() { none } else { @buckets[0].tasks.first }
}

fn Timers.split_first_bucket(edit self) {
  proved require @is_sound() and @occupied != 0 and @buckets[0].tasks.first == no_task
  proved require @buckets[lowest_bit(@occupied)].earliest == @now
  claim @is_sound()
  claim every task: TaskId { @time_of(task) == (old self).time_of(task) }

  index = lowest_bit(@occupied)
  var tasks = replace(edit @buckets[index], Bucket {}).tasks
  @occupied = without_bit(@occupied, index)
  @base = @now
  while not tasks.is_empty() {
    invariant @base == @now and @links.has_ends(bucket_name(index), tasks)
    invariant not has_bit(@occupied, index)
      and @buckets[index].tasks.first == no_task
      and @buckets[index].tasks.last == no_task
    invariant every other in 0..64 { other == index or @is_bucket_sound(other) }
    invariant every task: TaskId {
      if @links.name_of(task) == bucket_name(index) {
        task < @times.size and @times[task] >= @now and bucket_of(@times[task], @base) < index
      } else {
        @links.name_of(task) is none or @is_filed(task)
      }
    }

    task = tasks.first
    @links.remove(proof_only(bucket_name(index)), edit tasks, task)
    @file(task, @times[task])
  }
}

fn Timers.file(edit self, task: TaskId, time: Time) {
  proved require @is_bucket_sound(bucket_of(time, @base))
  proved require @links.name_of(task) is none and task != no_task

  index = bucket_for(time, @base)
  edit bucket = @buckets[index]
  bucket.earliest = if bucket.tasks.is_empty() { time } else { min(bucket.earliest, time) }
  @links.append(proof_only(bucket_name(index)), edit bucket.tasks, task)
  @occupied = with_bit(@occupied, index)
}

fn bucket_for(time: Time, base: Time) -> Int {
  claim result == bucket_of(time, base)

  (u64(time.micros()) ^ u64(base.micros())).bit_width()
}

spec fn bucket_of(time: Time, base: Time) -> Int {
  opaque

  claim 0 <= result < 64
  claim (result == 0) == (time == base)

  (u64(time.micros()) ^ u64(base.micros())).bit_width()
}

proof fn lower_buckets_are_earlier(a: Time, b: Time, base: Time) {
  about bucket_of(a, base), bucket_of(b, base)
  claim if a >= base and b >= base and bucket_of(a, base) < bucket_of(b, base) { a < b }
}

// When `base` moves into a bucket, that bucket's times drop, and those of higher ones stay.
proof fn moving_the_base(time: Time, from: Time, to: Time) {
  about bucket_of(time, from), bucket_of(time, to)
  claim if bucket_of(time, from) > bucket_of(to, from) {
    bucket_of(time, to) == bucket_of(time, from)
  }

  claim if time >= from and to > from and bucket_of(time, from) == bucket_of(to, from) {
    bucket_of(time, to) < bucket_of(time, from)
  }
}

fn with_bit(bits: u64, index: Int) -> u64 {
  require 0 <= index < 64
  claim every other in 0..64 {
    has_bit(result, other) == (other == index or has_bit(bits, other))
  }

  bits | (u64(1) << index)
}

fn without_bit(bits: u64, index: Int) -> u64 {
  require 0 <= index < 64
  claim every other in 0..64 {
    has_bit(result, other) == (other != index and has_bit(bits, other))
  }

  bits & ~(u64(1) << index)
}

fn lowest_bit(bits: u64) -> Int {
  require bits != 0
  claim 0 <= result < 64 and has_bit(bits, result)
  claim every other in 0..result { not has_bit(bits, other) }

  bits.trailing_zeros()
}
