// Builds a script by calls. Each call adds instructions, and nothing runs until a Machine starts
// the script. A block is a closure, which is called once, to add its own instructions.

part blocks

import ./bytecode {
  Address, ChildPlan, Code, GroupPlan, Instruction, Script, Slot, SpanIndex, input_slot,
}
import ./deadlines { Span }
import ./operators { Operator }
import ./policies { Need, Policy }
import ./turn_state { Pace }
import ./values { Value }

// A variable of one script. It holds `:nothing` until the call that made it has run.
pub type Register { slot: Slot, script_name: Frozen<Text> }

pub type Builder {
  code: Code,
  depth: u32 = 0,            // How many scopes are open, apart from the task's own.
  group: OpenGroup? = none,  // The group that `start` would add to.
  mistake: Mistake? = none,
}

pub table Mistake     | description: Str {
  foreign_register    | "uses a register of another script"
  start_outside_group | "starts a task outside a group, or one that could outlive a cleanup"
  at_once_below_one   | "has a group whose at_once is less than 1"
}

pub data BuildError { script: Text, mistake: Mistake }

pub BuildError is Shown {
  fn text(self) -> Text { "the script {@script} {@mistake.description}" }
}

pub fn build(name: Str, body: fn(edit Builder, Register) -> Register) -> Script fails BuildError {
  var builder = Builder { code: Code { name: Frozen.of(copy name) } }
  input = Register { slot: input_slot, script_name: builder.code.name }
  output = body(edit builder, input)
  builder.emit(:trap(:finish(builder.slot_of(output))))
  if builder.mistake is some(mistake) { fail BuildError { script: name, mistake } }

  Script { code: Frozen.of(builder.code) }
}

// Values

pub fn Builder.constant(edit self, take value: Value) -> Register {
  index = u32(@code.constants.size)
  @code.constants.push(value)
  @produce(target => :load(target, index))
}

pub fn Builder.number(edit self, number: Int) -> Register { @constant(:number(number)) }
pub fn Builder.string(edit self, text: Str) -> Register { @constant(Value.of_text(text)) }

pub fn Builder.list(edit self, items: [Register]) -> Register {
  list = @constant(Value.of_list([]))
  for item in items { @push(list, item) }
  list
}

// Returns a new register that starts with the value of `source`.
pub fn Builder.variable(edit self, source: Register) -> Register {
  from = @slot_of(source)
  @produce(target => :move(target, from))
}

pub fn Builder.assign(edit self, target: Register, source: Register) {
  @emit(:move(@slot_of(target), @slot_of(source)))
}

pub fn Builder.add(edit self, a: Register, b: Register) -> Register { @calculate(:add, a, b) }

pub fn Builder.subtract(edit self, a: Register, b: Register) -> Register {
  @calculate(:subtract, a, b)
}

pub fn Builder.multiply(edit self, a: Register, b: Register) -> Register {
  @calculate(:multiply, a, b)
}

// Rounds toward zero.
pub fn Builder.divide(edit self, a: Register, b: Register) -> Register { @calculate(:divide, a, b) }

// Like the other tests, this gives 1 or 0.
pub fn Builder.less(edit self, a: Register, b: Register) -> Register { @calculate(:less, a, b) }

// Comparing two lists is a fault.
pub fn Builder.equal(edit self, a: Register, b: Register) -> Register {
  (left, right) = (@slot_of(a), @slot_of(b))
  @produce(target => :equal(target, left, right))
}

pub fn Builder.is_omitted(edit self, value: Register) -> Register {
  source = @slot_of(value)
  @produce(target => :is_omitted(target, source))
}

pub fn Builder.size_of(edit self, list: Register) -> Register {
  source = @slot_of(list)
  @produce(target => :size(target, source))
}

// Positions start at 0.
pub fn Builder.item(edit self, list: Register, position: Register) -> Register {
  (source, index) = (@slot_of(list), @slot_of(position))
  @produce(target => :item(target, source, index))
}

// This first copies the list, if another register, a task or the host still holds it.
pub fn Builder.push(edit self, list: Register, item: Register) {
  @emit(:push(@slot_of(list), @slot_of(item)))
}

// Branches and loops. A condition is false if it's 0, `:nothing` or an omission.

pub fn Builder.when(edit self, condition: Register, body: fn(edit Builder)) {
  tested = @slot_of(condition)
  branch = @leave_gap()
  body(edit self)
  @fill_gap(branch, :jump_unless(tested, @here()))
}

// Gives the result of whichever block runs.
pub fn Builder.choose(
  edit self,
  condition: Register,
  if_true: fn(edit Builder) -> Register,
  if_false: fn(edit Builder) -> Register,
) -> Register {
  chosen = @new_block_result()
  var exit: Address = 0
  @when(condition, branch => {
    value = if_true(edit branch)
    branch.assign(chosen, value)
    exit = branch.leave_gap()
  })

  otherwise = if_false(edit self)
  @assign(chosen, otherwise)
  @fill_gap(exit, :jump(@here()))
  chosen
}

pub fn Builder.repeat_while(
  edit self,
  condition: fn(edit Builder) -> Register,
  body: fn(edit Builder),
) {
  top = @here()
  should_repeat = condition(edit self)
  @when(should_repeat, pass => {
    body(edit pass)
    pass.emit(:jump_back(top))
  })

  // A required start in this loop may run again until the loop is over.
  if @group is some(group) and @code.groups[group.index].required_end > top {
    @code.groups[group.index].required_end = @here()
  }
}

// Runs `body` with each number from 0 up to, but not including, `count`.
pub fn Builder.repeat(edit self, count: Register, body: fn(edit Builder, Register)) {
  (limit, index, one) = (@variable(count), @number(0), @number(1))
  @repeat_while(
    top => top.less(index, limit),
    pass => {
      body(edit pass, index)
      pass.emit(:calculate(index.slot, :add, index.slot, one.slot))
    },
  )
}

// Runs `body` with each item that the list has when the loop begins.
pub fn Builder.for_each(edit self, list: Register, body: fn(edit Builder, Register)) {
  items = @variable(list)
  @repeat(@size_of(items), (pass, position) => {
    item = pass.item(items, position)
    body(edit pass, item)
  })
}

// Fails with `:gave_up`. The register is never set, and is there so that a block can end with this.
pub fn Builder.give_up(edit self, message: Str) -> ignorable Register {
  @fail_if_omitted(@constant(Value.of_reason(:gave_up(message))))
  @new_register()
}

// If the value is an omission, fails for the same reason.
pub fn Builder.fail_if_omitted(edit self, value: Register) { @emit(:trap(:raise(@slot_of(value)))) }

// Waits. Each fails with `:timed_out` at the deadline.

// Asks the host for something, and gives its answer.
pub fn Builder.request(edit self, service: Str, argument: Register) -> ignorable Register {
  (index, source) = (u32(@code.services.size), @slot_of(argument))
  @code.services.push(Frozen.of(copy service))
  @produce(target => :trap(:request(target, index, source)))
}

pub fn Builder.sleep(edit self, span: Span) { @emit(:trap(:sleep(@add_span(span)))) }

// Emitting instructions

fn Builder.add_span(edit self, span: Span) -> SpanIndex {
  @code.spans.push(span)
  u32(@code.spans.size - 1)
}

fn Builder.calculate(edit self, operator: Operator, a: Register, b: Register) -> Register {
  (left, right) = (@slot_of(a), @slot_of(b))
  @produce(target => :calculate(target, operator, left, right))
}

// Adds an instruction that writes a new register.
fn Builder.produce(edit self, instruction: fn(Slot) -> Instruction) -> Register {
  target = @new_register()
  @emit(instruction(target.slot))
  target
}

fn Builder.new_register(edit self) -> Register {
  @code.register_count += 1
  Register { slot: @code.register_count - 1, script_name: @code.name }
}

// The register is emptied as its block begins. If it kept a list from a loop's last pass, a push in
// the block would have to copy that list.
fn Builder.new_block_result(edit self) -> Register { @constant(:nothing) }

// Every register that a caller passes in goes through here.
fn Builder.slot_of(edit self, register: Register) -> Slot {
  if register.script_name != @code.name or register.slot >= @code.register_count {
    @mistake = :foreign_register
  }

  register.slot
}

fn Builder.here(self) -> Address { u32(@code.instructions.size) }
fn Builder.emit(edit self, instruction: Instruction) { @code.instructions.push(instruction) }

// Keeps a place for an instruction that refers to a later address.
fn Builder.leave_gap(edit self) -> Address {
  gap = @here()
  @emit(:jump(gap + 1))
  gap
}

fn Builder.fill_gap(edit self, gap: Address, instruction: Instruction) {
  @code.instructions[gap] = instruction
}
