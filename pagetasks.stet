// A bytecode runtime with nested task groups, inherited deadlines and orderly cancellation.

pub module

import ./runtime/builder
import ./runtime/bytecode
import ./runtime/values

pub type Value = values.Value
pub type Reason = values.Reason
pub type Fault = values.Fault

pub type Script = bytecode.Script
pub type Builder = builder.Builder
pub type Register = builder.Register
pub type BuildError = builder.BuildError
pub type Mistake = builder.Mistake

// Builds a script. `body` is given the script's input, and returns its result. A result that's an
// omission fails the task, for that reason. Reports use the name, so give each script its own.
pub fn script(name: Str, body: fn(edit Builder, Register) -> Register) -> Script fails BuildError {
  builder.build(name, body)
}
