// A bytecode runtime with nested task groups, inherited deadlines and orderly cancellation.

pub module

import ./runtime/builder
import ./runtime/bytecode
import ./runtime/deadlines
import ./runtime/machine
import ./runtime/mailbox
import ./runtime/policies
import ./runtime/reports
import ./runtime/values

pub type Value = values.Value
pub type Reason = values.Reason
pub type Fault = values.Fault

pub type Script = bytecode.Script
pub type Builder = builder.Builder
pub type Register = builder.Register
pub type Need = policies.Need
pub type BuildError = builder.BuildError
pub type Mistake = builder.Mistake

pub type Machine = machine.Machine
pub type Options = machine.Options
pub type Span = deadlines.Span
pub type Time = deadlines.Time
pub type Event = mailbox.Event
pub type Request = mailbox.Request
pub type RequestId = mailbox.RequestId

pub type PageId = reports.PageId
pub type Report = reports.Report
pub type Outcome = reports.Outcome
pub type Omission = reports.Omission
pub type ReasonCount = reports.ReasonCount
pub type Missing = reports.Missing
pub type TaskPath = reports.TaskPath

// Builds a script. `body` is given the script's input, and returns its result. A result that's an
// omission fails the task, for that reason. Reports use the name, so give each script its own.
pub fn script(name: Str, body: fn(edit Builder, Register) -> Register) -> Script fails BuildError {
  builder.build(name, body)
}
