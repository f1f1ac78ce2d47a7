// The instruction set of a register machine. Only the Builder writes it, so every operand is in
// range and every scope is closed, and there's no need for a verifier.

import ./deadlines { Span }
import ./operators { Operator }
import ./policies { Need, Policy }
import ./turn_state { Pace }
import ./values { Value }

internal type Slot = u32  // The number of a register.
internal type Address = u32
internal type SpanIndex = u32

internal const input_slot: Slot = 0

// The register that an instruction writes comes first.
internal type Instruction =
  | load(Slot, u32)  // An index into `constants`.
  | move(Slot, Slot)
  | calculate(Slot, Operator, Slot, Slot)
  | equal(Slot, Slot, Slot)
  | is_omitted(Slot, Slot)
  | size(Slot, Slot)
  | item(Slot, Slot, Slot)
  | push(Slot, Slot)
  | jump(Address)
  | jump_unless(Slot, Address)
  | jump_back(Address)  // No other instruction goes backward, so loops are metered here.
  | trap(Trap)

// An instruction that a task can't carry out alone, and hands to the machine.
internal type Trap =
  | request(Slot, u32, Slot)  // An index into `services`, and the argument.
  | sleep(SpanIndex)
  | open_group(u32, Address)  // An index into `groups`, and the address of its `join`.
  | start(u32, Slot)          // An index into `children`, and the input.
  | join(Slot)
  | open_attempt(u32, Address)  // An index into `timeouts`, and the address of its `close_attempt`.
  | close_attempt(Slot, Slot)  // The second register keeps the last failure that it caught.
  | open_guarded(SpanIndex, Address)  // The cleanup's budget, and its `open_cleanup`.
  | open_cleanup(Slot, SpanIndex, Address)  // The budget again, and its `close_cleanup`.
  | close_cleanup(Slot)
  | raise(Slot)   // Fails if the register holds an omission.
  | finish(Slot)  // This is always a script's last instruction.

internal data Code {
  name: Frozen<Text>,
  register_count: u32 = 1,
  instructions: List<Instruction> = [],
  constants: List<Value> = [],
  services: List<Frozen<Text>> = [],
  spans: List<Span> = [],
  timeouts: List<Span?> = [],
  groups: List<GroupPlan> = [],
  children: List<ChildPlan> = [],
}

// `required_end` is just past the group's last required `start`, and past each loop of its body
// that has one. So a body that has got that far will start no more required children.
internal data GroupPlan {
  policy: Policy,
  timeout: Span?,
  spare: Span,
  at_least: Span,
  pace: Pace?,
  required_end: Address = 0,
}

// `depth` is where the child's group is in its parent's stack of scopes.
internal data ChildPlan { code: Frozen<Code>, depth: u32, need: Need, timeout: Span? }

// A finished script. It's cheap to copy, and any number of tasks and machines can run it at once.
pub type Script { internal code: Frozen<Code> }
