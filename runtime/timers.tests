import random

// A delay is a small count of a power of two, so that timers tie, and reach every bucket.
data Delay { count: u8, shift: u8 }
type Step = toggle(u8, Delay) | advance(Delay)

fn Delay.span(self) -> Duration { (Int(@count % 8) << (@shift % 58)) * 1us }

fn check_against_a_list(steps: [Step]) {
  var timers = Timers.new(), plain = List<(TaskId, Time)>()
  for step in steps {
    match step {
      :toggle(pick, delay) => {
        task = u32(pick % 32)
        if plain.find_where(entry => entry.0 == task) is some(position) {
          timers.clear(task)
          plain.remove(position)
        } else {
          timers.set(task, timers.now + delay.span())
          plain.push((task, timers.now + delay.span()))
        }
      }
      :advance(delay) => {
        limit = timers.now + delay.span()
        var fired = List<(TaskId, Time)>()
        while timers.advance_toward(limit) {
          task = timers.due_task() else panic("a timer is due")
          timers.clear(task)
          fired.push((task, timers.now))
        }

        expect fired == plain.filter(entry => entry.1 <= limit).sorted_by(entry => entry.1)
        expect timers.now == limit
        if timers.next_wake() is some(wake) { expect wake > limit }
        plain.retain(entry => entry.1 > limit)
      }
    }

    expect (timers.next_wake() is none) == plain.is_empty()
    if timers.next_wake() is some(wake) { expect plain.all(entry => wake <= entry.1) }
  }
}

test "timers fire as a sorted list would" (steps: List<Step>) { check_against_a_list(steps) }

test "timers agree with a sorted list through a long, busy run" (seed: u64) {
  var rng = random.new(seed), steps = List<Step>()
  for _ in 0..500 {
    delay = Delay { count: u8(rng.below(8)), shift: u8(rng.below(10)) }
    steps.push(if rng.below(8) == 0 { :advance(delay) } else { :toggle(u8(rng.below(32)), delay) })
  }

  check_against_a_list(steps)
}
