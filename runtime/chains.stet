// Doubly linked lists of tasks, which a task can join or leave in constant time.

// A task's place in the machine. It's reused once the task has finished.
internal type TaskId = u32

internal const no_task: TaskId = 0xffff_ffff

internal data Chain { first: TaskId = no_task, last: TaskId = no_task }

// Proofs know a chain by two numbers that its user chooses.
internal spec data ChainName { major: Int, minor: Int }

// The links of any number of chains. A task is in at most one of them.
internal type Links {
  links: List<Link> = [],
  seats: ProofOnly<SpecMap<TaskId, Seat>> = proof_only(SpecMap<TaskId, Seat>()),
}
  claim every task: TaskId {
    if @seats.has(task) { task < @links.size and task != no_task }
  }
  claim every task: TaskId {
    if @seats.has(task) { @is_linked(task) }
  }
  claim every a: TaskId {
    every b: TaskId {
      if a != b and @seats.has(a) and @name_of(a) == @name_of(b) { @are_in_order(a, b) }
    }
  }

type Link { previous: TaskId = no_task, next: TaskId = no_task }

// Ranks rise along a chain.
spec data Seat { name: ChainName, rank: Int }

// The chain that a task is in.
internal spec fn Links.name_of(self, task: TaskId) -> ChainName? {
  if @seats.get(task) is some(seat) { seat.name } else { none }
}

internal spec fn Links.rank_of(self, task: TaskId) -> Int {
  if @seats.get(task) is some(seat) { seat.rank } else { 0 }
}

internal spec fn Links.is_at_or_after(self, task: TaskId, other: TaskId) -> Bool {
  @name_of(task) is not none
    and @name_of(task) == @name_of(other)
    and @rank_of(task) >= @rank_of(other)
}

spec fn Links.link_of(self, task: TaskId) -> Link { @links.get(task) else Link {} }

spec fn Links.is_linked(self, task: TaskId) -> Bool {
  Link { previous, next } = @link_of(task)
  (previous == no_task
      or (@name_of(previous) == @name_of(task) and @rank_of(previous) < @rank_of(task)))
    and (next == no_task or (@name_of(next) == @name_of(task) and @rank_of(next) > @rank_of(task)))
}

// No link skips a task of the same chain.
spec fn Links.are_in_order(self, a: TaskId, b: TaskId) -> Bool {
  (next, previous) = (@link_of(a).next, @link_of(b).previous)
  @rank_of(a) > @rank_of(b)
    or (next != no_task
      and @rank_of(next) <= @rank_of(b)
      and previous != no_task
      and @rank_of(previous) >= @rank_of(a)
      and @rank_of(a) != @rank_of(b))
}

// Whether `chain` has the two ends of the chain with that name.
internal spec fn Links.has_ends(self, name: ChainName, chain: Chain) -> Bool {
  (chain.first == no_task or (@name_of(chain.first) == name and @name_of(chain.last) == name))
    and (chain.first != no_task or chain.last == no_task)
    and every task: TaskId {
      if @name_of(task) == name {
        chain.first != no_task and @rank_of(chain.first) <= @rank_of(task) <= @rank_of(chain.last)
      }
    }
}

// Whether every task but one has the same place in both.
internal spec fn Links.agrees_with(self, other: Links, moved: TaskId) -> Bool {
  every task: TaskId {
    task == moved
      or (@name_of(task) == other.name_of(task) and @rank_of(task) == other.rank_of(task))
  }
}

internal fn Chain.is_empty(self) -> Bool { @first == no_task }

internal fn Links.new() -> Links {
  claim every task: TaskId { result.name_of(task) is none }

  Links {}
}

// Returns `no_task` at the end of the chain.
internal fn Links.after(self, task: TaskId) -> TaskId {
  proved require @name_of(task) is not none
  claim result == no_task or (result != task and @is_at_or_after(result, task))

  // It skips no task.
  claim every other: TaskId {
    if other != task and @is_at_or_after(other, task) {
      result != no_task and @is_at_or_after(other, result)
    }
  }

  @links[task].next
}

internal fn Links.append(edit self, name: ProofOnly<ChainName>, edit chain: Chain, task: TaskId) {
  proved require @has_ends(name, chain) and @name_of(task) is none and task != no_task
  claim @has_ends(name, chain) and @name_of(task) == name and chain.last == task
  claim @agrees_with(old self, task)

  spec seat = Seat { name, rank: @rank_of(chain.last) + 1 }
  if task >= @links.size { @links.grow_to(Int(task) + 1, Link {}) }
  @links[task] = Link { previous: chain.last }
  if chain.is_empty() { chain.first = task } else { @links[chain.last].next = task }
  chain.last = task
  @seats = proof_only(@seats.with_entry(task, seat))
}

internal fn Links.remove(edit self, name: ProofOnly<ChainName>, edit chain: Chain, task: TaskId) {
  proved require @has_ends(name, chain) and @name_of(task) == name
  claim @has_ends(name, chain) and @name_of(task) is none
  claim @agrees_with(old self, task)

  Link { previous, next } = @links[task]
  if previous == no_task { chain.first = next } else { @links[previous].next = next }
  if next == no_task { chain.last = previous } else { @links[next].previous = previous }
  @seats = proof_only(@seats.without(task))
}
