// Two costs that are checked by looking inside the machine:
// - Canceling is counted in the tasks and scopes that it visits, at two sizes.
// - A push mustn't have to copy its list, so the registers that share the list are counted.

import ./builder { Builder, Register, build }

fn waiter() -> Script { build("waiter", (s, input) => s.request("silent", input)) }

// Starts `count` copies of each child.
fn group_of(children: [(Script, Int)]) -> Script {
  build("group", (s, input) => s.gather(g => {
    for (child, count) in children {
      g.repeat(g.number(count), (pass, _) => pass.start(child, input))
    }
  }))
}

fn nested(script: Script, depth: Int) -> Script {
  var outer = copy script
  for _ in 0..depth { outer = group_of([(outer, 1)]) }
  outer
}

// Once it's canceled, it takes a second to clean up.
fn slow_to_stop() -> Script {
  build(
    "slow",
    (s, input) => s.with_cleanup(
      1s,
      body => body.request("silent", input),
      (cleanup, _) => cleanup.sleep(1s),
    ),
  )
}

// At 1ms, it cancels `loser`.
fn race_against(loser: Script) -> Script {
  winner = build("winner", (s, input) => {
    s.sleep(1ms)
    input
  })

  build("race", (s, input) => s.first(g => {
    g.start(loser, input)
    g.start(winner, input)
  }))
}

fn Machine.cost_of_cancel(edit self, page: PageId) -> Int {
  before = @scheduler.cancel_steps
  expect @cancel(page)
  @scheduler.cancel_steps - before
}

test "canceling visits each affected task and scope once" {
  size = each(1, 500)
  var machine = Machine.new()

  // A task with a group takes three steps, and one without takes two.
  wide = machine.start(group_of([(waiter(), size)]), :nothing, 1h)
  deep = machine.start(nested(waiter(), size), :nothing, 1h)
  expect machine.cost_of_cancel(wide) == 3 + 2 * size
  expect machine.cost_of_cancel(deep) == 3 * size + 2
  expect machine.task_count() == 0
}

test "canceling a page doesn't visit other pages, or its own finished tasks" {
  size = each(1, 500)
  var machine = Machine.new()
  for _ in 0..size { machine.start(group_of([(waiter(), 2)]), :nothing, 1h) }
  quick = build("quick", (_, input) => input)
  page = machine.start(group_of([(quick, size), (waiter(), 1), (quick, size)]), :nothing, 1h)
  expect machine.cost_of_cancel(page) == 5
}

test "deciding a group doesn't visit its task's siblings or ancestors" {
  size = each(1, 500)
  var machine = Machine.new()
  machine.start(
    nested(group_of([(waiter(), size), (race_against(waiter()), 1)]), size),
    :nothing,
    1h,
  )
  machine.advance_to(1ms)
  expect machine.scheduler.cancel_steps == 3 and machine.task_count() == 2 * size + 1
}

test "canceling again doesn't visit the tasks that are still cleaning up" {
  size = each(1, 500)
  var machine = Machine.new()
  page = machine.start(group_of([(slow_to_stop(), size)]), :nothing, 1h)
  expect machine.cost_of_cancel(page) == 3 + 3 * size
  expect machine.cost_of_cancel(page) == 2
  expect machine.task_count() == 1 + size
}

test "canceling a page doesn't visit the losers of a race that has been decided" {
  size = each(1, 500)
  var machine = Machine.new()
  page = machine.start(race_against(group_of([(slow_to_stop(), size)])), :nothing, 1h)
  machine.advance_to(1ms)
  expect machine.cost_of_cancel(page) == 3
  expect machine.task_count() == 2 + size
}

test "canceling doesn't visit the children of a cleanup" {
  size = each(1, 500)
  children = group_of([(waiter(), size)])
  script = build(
    "page",
    (s, input) => s.with_cleanup(
      1s,
      _ => input,
      (cleanup, _) => { cleanup.all(g => g.start(children, input)) },
    ),
  )
  var machine = Machine.new()
  page = machine.start(script, :nothing, 1h)
  expect machine.cost_of_cancel(page) == 4
  expect machine.task_count() == 2 + size
}

test "a required failure that climbs a deep tree visits only the siblings on its way" {
  size = each(1, 500)
  var script = build("broken", (s, _) => {
    s.sleep(1ms)
    s.give_up("no")
  })

  for _ in 0..size {
    script = build("level", (s, input) => s.all(g => {
      g.start(script, input)
      g.start(waiter(), input)
    }))
  }

  var machine = Machine.new()
  machine.start(script, :nothing, 1h)
  machine.advance_to(1ms)
  expect machine.scheduler.cancel_steps == 3 * size and machine.task_count() == 0
}

type Block = attempt | with_cleanup | if_true | if_false | all_group | first_group | gather_group

// Nests the blocks, each of which gives `items` or a list that holds it. The innermost waits 1ms,
// and then pushes an item.
fn push_inside(edit s: Builder, blocks: [Block], items: Register) -> Register {
  block = blocks.first() else {
    s.sleep(1ms)
    s.push(items, s.number(0))
    return items
  }

  rest = blocks[1..]
  idle = build("idle", (_, input) => input) catch e { panic("{e}") }
  match block {
    :attempt => s.attempt(inner => push_inside(edit inner, rest, items))
    :with_cleanup =>
      s.with_cleanup(1ms, inner => push_inside(edit inner, rest, items), (_, _) => {})
    :if_true => s.choose(s.number(1), inner => push_inside(edit inner, rest, items), _ => items)
    :if_false => s.choose(s.number(0), _ => items, inner => push_inside(edit inner, rest, items))
    :all_group => s.all(g => g.start(idle, push_inside(edit g, rest, items)))
    :first_group => s.first(g => g.start(idle, push_inside(edit g, rest, items)))
    :gather_group => s.gather(g => g.start(idle, push_inside(edit g, rest, items)))
  }
}

test "no block's result from an earlier pass shares a list that's about to be pushed onto" {
  blocks = List.filled_by(each(1, 2, 3), _ => each(Block.all))
  script = build("collect", (s, _) => {
    items = s.list([])
    s.repeat(s.number(3), (pass, _) => pass.assign(items, push_inside(edit pass, blocks, items)))
    items
  })

  var machine = Machine.new()
  machine.start(script, :nothing, 1h)
  machine.advance_to(2ms)
  expect machine.scheduler.tasks[0].frame.registers.count(value => value is :list(_)) == 1
}
