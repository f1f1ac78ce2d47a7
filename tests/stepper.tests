// A second model, which takes one step of a plan at a time, in the order that NOTES.md gives. So it
// settles every tie, and says exactly what a Host will log. It searches plain lists, never reuses a
// task, and borrows only data types.

import pagetasks { Need, Options, Reason, Value }

import ./model { Pace, Plan, Step, has_required_start }
import ./scripts { Kind }

// Times are in milliseconds, and a job is known by its place in `jobs`.
pub type Stepper {
  pub log: List<Text> = [],
  pub omissions: List<Text> = [],
  pub unlisted: List<Text> = [],
  pub refused_starts: Int = 0,
  pub late_turns: Int = 0,        // The turns that a child had to wait for.
  pub shortened_groups: Int = 0,  // Those whose `spare` moved their deadline.
  now: Int,
  options: Options,
  jobs: List<Job> = [],
  queue: List<Int> = [],
  waits: List<Wait> = [],  // In the order that they began.
}

data Job {
  path: Text,
  page: Int,
  place: Place?,
  blocks: List<Block>,  // It has none once it has ended.
  last_value: Value = :nothing,
  is_joining: Bool = false,
  turn_at: Int? = none,
  omissions: List<(Text, Reason)> = [],  // A root has those of its whole page.
}

data Place { parent: Int, depth: Int, position: Int, need: Need, timeout: Int }

data Block {
  role: Role,
  deadline: Int,
  steps: List<Step>,
  verdict: Value? = none,
  results: List<Value> = [],
  members: List<Int> = [],  // Every child that a group has started.
  pace: Pace = Pace {},
  has_late_body: Bool = false,
}

type Role = task | group(Kind) | attempt | work(Plan, Int) | cleanup(Value)

// It ends at `until` with `value`, unless it's a request that's answered first. The end of a
// stagger gives a turn instead.
data Wait { job: Int, until: Int, value: Value, request: Asked? = none, is_stagger: Bool = false }
data Asked { service: Text, delay: Int, due: Int? }

fn omitted(reason: Reason) -> Value { :omitted(Frozen.of(reason)) }

pub fn Stepper.new(now: Int, options: Options) -> Stepper { Stepper { now, options } }

pub fn Stepper.start(edit self, plan: Plan, timeout: Int) {
  @queue.push(@add_job("task", @jobs.size, none, plan, @now + timeout))
  @run_queue()
}

pub fn Stepper.cancel_first_page(edit self) {
  @spread(0, 0, [], :canceled_by_host)
  @run_queue()
}

// At each time, sleeps and deadlines end together, and then the host answers one request at a time.
pub fn Stepper.run_until(edit self, end: Int) {
  loop {
    while @waits.find_where(wait => wait.until == @now) is some(position) {
      (job, value) = (@waits[position].job, copy @waits[position].value)
      if @waits[position].is_stagger and @jobs[job].place is some(place) {
        @give_turns(place.parent, place.depth)
      } else {
        @stop_waiting(job, :timed_out)
        @give(job, value)
      }
    }

    @run_queue()
    if @waits.find_where(wait => wait.due() == @now) is some(position) {
      wait = @waits.remove(position)
      asked = wait.request else panic("only a request is answered")
      @queue.push(wait.job)
      @give(
        wait.job,
        if asked.service == "down" { omitted(:refused("down")) } else { :number(asked.delay) },
      )
    } else if @now < end {
      @now = min(end, @waits.map(wait => wait.due()).min() else end)
    } else {
      return
    }
  }
}

fn Wait.due(self) -> Int {
  if @request is some(asked) { min(@until, asked.due else @until) } else { @until }
}

fn Stepper.add_job(
  edit self,
  path: Str,
  page: Int,
  place: Place?,
  plan: Plan,
  deadline: Int,
) -> Int {
  @jobs.push(Job {
    path,
    page,
    place,
    blocks: [Block { role: :task, deadline, steps: [:run(plan)] }],
  })

  @jobs.size - 1
}

fn Stepper.top(self, job: Int) -> edit Block { @jobs[job].blocks[@jobs[job].blocks.size - 1] }

fn Stepper.children(self, job: Int, depth: Int) -> List<Int> {
  range_of(@jobs.size).filter(child => {
    not @jobs[child].blocks.is_empty()
      and @jobs[child].place is some(place)
      and place.parent == job
      and place.depth == depth
  })
}

fn range_of(count: Int) -> List<Int> { List.filled_by(count, index => index) }

fn Stepper.run_queue(edit self) {
  while not @queue.is_empty() {
    job = @queue.remove(0)
    while not @jobs[job].blocks.is_empty()
        and not @jobs[job].is_joining
        and not @waits.any(wait => wait.job == job) {
      if @top(job).verdict is not none or @top(job).steps.is_empty() {
        @close(job)
      } else {
        step = @top(job).steps.remove(0)
        @take_step(job, step)
      }
    }
  }
}

fn Stepper.take_step(edit self, job: Int, step: Step) {
  deadline = @top(job).deadline
  match step {
    :start(plan, need, timeout) => @start_child(job, plan, need, timeout)
    :attempt(steps, timeout) => @open(job, :attempt, @now + timeout, steps)
    :run(:attempt(plan, timeout)) => @open(job, :attempt, @now + timeout, [:run(plan)])
    :run(:group(kind, steps, timeout, pace, margin)) => {
      var until = deadline - margin.spare
      if until < @now + margin.at_least { until = @now + margin.at_least }
      if @now + timeout < until { until = @now + timeout }
      if until < min(deadline, @now + timeout) { @shortened_groups += 1 }
      @open(job, :group(kind), until, steps)
      @top(job).pace = pace
    }
    :run(:with_cleanup(work, cleanup, budget)) =>
      @open(job, :work(cleanup, budget), max(@now, deadline - budget), [:run(work)])
    :run(:sequence(plans)) => for plan in reverse plans { @top(job).steps.insert(0, :run(plan)) }
    :run(:sleep(0)) => @give(job, :nothing)
    :run(:sleep(_) | :ask(_, _)) if @now == deadline => @give(job, omitted(:timed_out))
    :run(:sleep(delay)) => {
      value: Value = if @now + delay <= deadline { :nothing } else { omitted(:timed_out) }
      @waits.push(Wait { job, until: min(@now + delay, deadline), value })
    }
    :run(:ask(service, delay)) => {
      @log.push("{@now} ask {service} {delay} by {deadline}")
      request = Asked { service, delay, due: if service == "silent" { none } else { @now + delay } }
      @waits.push(Wait { job, until: deadline, value: omitted(:timed_out), request })
    }
  }
}

fn Stepper.open(edit self, job: Int, take role: Role, until: Int, take steps: List<Step>) {
  deadline = min(until, @top(job).deadline)
  @jobs[job].blocks.push(Block { role, deadline, steps })
}

fn Stepper.start_child(edit self, parent: Int, plan: Plan, need: Need, timeout: Int) {
  depth =
    @jobs[parent].blocks.find_last_where(block => block.role is :group(_)) else panic("no group")
  (page, is_cleaning) = (@jobs[parent].page, @is_under_cleanup(parent, depth))
  rivals = range_of(@jobs.size).count(job => {
    not @jobs[job].blocks.is_empty()
      and @jobs[job].page == page
      and @is_under_cleanup(job, 0) == is_cleaning
  })

  if rivals + 1 > @options.tasks_per_page {
    @refused_starts += 1
    return @give(parent, omitted(:too_many_tasks))
  }

  edit group = @jobs[parent].blocks[depth]
  (position, deadline) = (group.results.size, group.deadline)
  group.results.push(:nothing)
  place = Place { parent, depth, position, need, timeout }
  child =
    @add_job("{@jobs[parent].path}/task[{position}]", @jobs[parent].page, place, plan, deadline)
  @jobs[parent].blocks[depth].members.push(child)
  if @turn_due(parent, depth, position) is some(due) and due <= @now {
    @begin(child)
  } else if deadline == @now {
    @queue.push(child)
    @give(child, omitted(:timed_out))
  } else {
    @waits.push(Wait { job: child, until: deadline, value: omitted(:timed_out) })
    @give_turns(parent, depth)
  }
}

// When a child's turn comes if nothing else happens first.
fn Stepper.turn_due(self, parent: Int, depth: Int, position: Int) -> Int? {
  group = @jobs[parent].blocks[depth]
  earlier = group.members[..position]
  if earlier.any(job => @jobs[job].turn_at is none) { return none }
  unfinished = earlier.count(job => not @jobs[job].blocks.is_empty())
  if group.pace.at_once is some(limit) and unfinished >= limit { return none }

  previous = earlier.last() else return @now
  if @jobs[previous].blocks.is_empty() {
    @now
  } else {
    (try @jobs[previous].turn_at) + group.pace.stagger
  }
}

fn Stepper.give_turns(edit self, parent: Int, depth: Int) {
  for position, child in copy @jobs[parent].blocks[depth].members {
    if @jobs[child].turn_at is not none { continue }
    place = @waits.find_where(wait => wait.job == child) else continue
    due = @turn_due(parent, depth, position) else continue
    if due <= @now {
      _ = @waits.remove(place)
      @late_turns += 1
      @begin(child)
    } else if not @waits[place].is_stagger and due < @waits[place].until {
      _ = @waits.remove(place)
      @waits.push(Wait { job: child, until: due, value: :nothing, is_stagger: true })
    }
  }
}

fn Stepper.begin(edit self, child: Int) {
  place = @jobs[child].place else panic("only a child has a turn")
  @jobs[child].turn_at = @now
  @top(child).deadline = min(@top(child).deadline, @now + place.timeout)
  @queue.push(child)
  if @top(child).deadline == @now { @give(child, omitted(:timed_out)) }
}

fn Stepper.is_under_cleanup(self, job: Int, depth: Int) -> Bool {
  @jobs[job].blocks[..depth].any(block => block.role is :cleanup(_))
    or (@jobs[job].place is some(place) and @is_under_cleanup(place.parent, place.depth))
}

// Hands a job the result of its latest step.
fn Stepper.give(edit self, job: Int, value: Value) {
  if @top(job).verdict is not none { return }
  :omitted(reason) = value else {
    @jobs[job].last_value = value
    return
  }

  depth = @jobs[job].blocks.size - 1
  late_body: Reason = if @now == @top(job).deadline { :timed_out } else { :parent_failed }
  match @top(job).role {
    :group(_) if reason.value != :timed_out => @decide(job, depth, value, :parent_failed)
    :group(:all) => @decide(job, depth, value, late_body)
    :group(:gather) if has_required_start(@top(job).steps) => @decide(job, depth, value, late_body)
    :group(_) => {
      @top(job).steps.clear()
      @top(job).has_late_body = true
      @note(job, "the rest of a group in ", value)
    }
    else => @top(job).verdict = value
  }
}

fn Stepper.close(edit self, job: Int) {
  if not @children(job, @jobs[job].blocks.size - 1).is_empty() {
    @jobs[job].is_joining = true
    return
  }

  block = @jobs[job].blocks.pop() else panic("a job that runs has a block")
  value = copy (block.verdict else @jobs[job].last_value)
  match block.role {
    :task => @end_job(job, value)
    :attempt => {
      if @top(job).verdict is none { @note(job, "an attempt in ", value) }
      @give(job, Value.of_list([value]))
    }
    :work(cleanup, budget) => @open(job, :cleanup(value), @now + budget, [:run(cleanup)])
    :cleanup(outcome) => {
      if block.verdict is not none { @note(job, "a cleanup in ", value) }
      @give(job, outcome)
    }
    :group(_) if block.verdict is not none => @give(job, value)
    :group(:first) => {
      is_late =
        block.has_late_body or block.results.has(omitted(:timed_out)) or @now == block.deadline
      @give(job, omitted(if is_late { :timed_out } else { :no_success }))
    }
    :group(_) => @give(job, Value.of_list(block.results))
  }
}

fn Stepper.end_job(edit self, job: Int, value: Value) {
  Place { parent, depth, position, need, .. } = @jobs[job].place else {
    outcome = if value is :omitted(reason) { "failed ({reason.value})" } else { "{value}" }
    @log.push("{@now} page {outcome}")
    @report_omissions(@jobs[job].omissions)
    return
  }

  @note(job, if @jobs[job].turn_at is none { "a turn for " } else { "" }, value)
  edit group = @jobs[parent].blocks[depth]
  group.results[position] = value
  if group.verdict is none {
    if value is :omitted(_) {
      if need == :required { @decide(parent, depth, value, :sibling_failed) }
    } else if group.role is :group(:first) {
      @decide(parent, depth, value, :lost_race)
    }
  }

  @give_turns(parent, depth)
  if @jobs[parent].is_joining and @children(parent, @jobs[parent].blocks.size - 1).is_empty() {
    @jobs[parent].is_joining = false
    @queue.push(parent)
  }
}

fn Stepper.note(edit self, job: Int, prefix: Str, value: Value) {
  :omitted(reason) = value else return
  line = "{@now} {prefix}{@jobs[job].path} ({reason.value})"
  page = @jobs[job].page
  @jobs[page].omissions.push((line, reason.value))
}

fn Stepper.report_omissions(edit self, omissions: [(Text, Reason)]) {
  listed = omissions.first_items(@options.omissions_per_page)
  @omissions.extend(listed.map(omission => omission.0))
  rest = omissions[listed.size..].map(omission => omission.1)
  for position, reason in rest {
    if rest[..position].has(reason) { continue }
    @unlisted.push("{rest.count(other => other == reason)} {reason}")
  }
}

fn Stepper.decide(edit self, job: Int, depth: Int, verdict: Value, reason: Reason) {
  @jobs[job].blocks[depth].verdict = verdict
  @spread(job, depth + 1, @children(job, depth), reason)
}

// Cancels a job's blocks from `depth` up, then `others`, then their children, and so on. Unlike the
// machine, it goes on through what has been canceled before.
fn Stepper.spread(edit self, job: Int, depth: Int, others: [Int], reason: Reason) {
  var targets = [(job, depth)] + others.map(other => (other, 0))
  while not targets.is_empty() {
    (target, from) = targets.remove(0)
    cleanup = @jobs[target].blocks[from..].find_where(block => block.role is :cleanup(_))
    end = if cleanup is some(offset) { from + offset } else { @jobs[target].blocks.size }
    for level in from..end {
      edit block = @jobs[target].blocks[level]
      if block.verdict is none { block.verdict = omitted(reason) }
      for child in @children(target, level) { targets.push((child, 0)) }
    }

    if cleanup is none { @stop_waiting(target, reason) }
  }
}

fn Stepper.stop_waiting(edit self, job: Int, reason: Reason) {
  position = @waits.find_where(wait => wait.job == job) else return
  if @waits.remove(position).request is some(asked) {
    @log.push("{@now} cancel {asked.service} {asked.delay} ({reason})")
  }

  @queue.push(job)
}
