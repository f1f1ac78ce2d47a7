// Doubly linked lists of tasks, which a task can join or leave in constant time.

// A task's place in the machine. It's reused once the task has finished.
internal type TaskId = u32

internal const no_task: TaskId = 0xffff_ffff

internal data Chain { first: TaskId = no_task, last: TaskId = no_task }

// The links of any number of chains. A task is in at most one of them.
internal type Links { links: List<Link> = [] }

type Link { previous: TaskId = no_task, next: TaskId = no_task }

internal fn Chain.is_empty(self) -> Bool { @first == no_task }
internal fn Links.new() -> Links { Links {} }

// Returns `no_task` at the end of the chain.
internal fn Links.after(self, task: TaskId) -> TaskId { @links[task].next }

internal fn Links.append(edit self, edit chain: Chain, task: TaskId) {
  if task >= @links.size { @links.grow_to(Int(task) + 1, Link {}) }
  @links[task] = Link { previous: chain.last }
  if chain.is_empty() { chain.first = task } else { @links[chain.last].next = task }
  chain.last = task
}

internal fn Links.remove(edit self, edit chain: Chain, task: TaskId) {
  Link { previous, next } = @links[task]
  if previous == no_task { chain.first = next } else { @links[previous].next = next }
  if next == no_task { chain.last = previous } else { @links[next].previous = previous }
}
