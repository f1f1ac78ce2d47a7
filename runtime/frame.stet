// The interpreter's inner loop, which runs one task until it needs the machine.

import ./bytecode { Address, Code, Trap, input_slot }
import ./operators { are_equal, calculate, is_true, item_of, push_onto, size_of }
import ./values { Fault, Value }

internal data Frame {
  code: Frozen<Code>,
  registers: List<Value> = [],
  next: Address = 0,
  passes: Int = 0,  // What the task has used of its innermost slice (see slices.stet).
}

internal type Stop = trap(Trap) | slice_used

// Starts a script, and reuses the memory of the registers.
internal fn Frame.load(edit self, take code: Frozen<Code>, take input: Value) {
  @registers.clear()
  @registers.grow_to(code.register_count, :nothing)
  @registers[input_slot] = input
  @code = code
  @next = 0
  @passes = 0
}

internal fn Frame.run(edit self, passes_per_slice: u32) -> Stop fails Fault {
  instructions = @code.instructions[..]
  edit registers = @registers[..]
  loop {
    instruction = instructions[@next]
    @next += 1
    match instruction {
      :load(target, index) => registers[target] = @code.constants[index]
      :move(target, source) => registers[target] = registers[source]
      :calculate(target, operator, left, right) =>
        registers[target] = :number(calculate(operator, registers[left], registers[right]))
      :equal(target, left, right) =>
        registers[target] = :number(Int(are_equal(registers[left], registers[right])))
      :is_omitted(target, source) =>
        registers[target] = :number(Int(registers[source] is :omitted(_)))
      :size(target, list) => registers[target] = :number(size_of(registers[list]))
      :item(target, list, position) =>
        registers[target] = item_of(registers[list], registers[position])
      :push(list, source) => {
        item = copy registers[source]
        push_onto(edit registers[list], item)
      }
      :jump(address) => @next = address
      :jump_unless(condition, address) => if not is_true(registers[condition]) { @next = address }
      :jump_back(address) => {
        @next = address
        @passes += 1
        if @passes >= passes_per_slice { return :slice_used }
      }
      :trap(trap) => return :trap(trap)
    }
  }
}
