// A bytecode runtime with nested task groups, inherited deadlines and orderly cancellation.

pub module

import ./runtime/values

pub type Value = values.Value
pub type Reason = values.Reason
pub type Fault = values.Fault
