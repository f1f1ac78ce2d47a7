// What the host is given when a page finishes.

import ./deadlines { Time }
import ./values { Reason, Value }

// Names one run of a script, in the machine that started it. It's never reused.
pub type PageId { internal number: u64 }

PageId is Equal

pub type Outcome = succeeded(Value) | failed(Reason)

pub data Report { page: PageId, outcome: Outcome, finished_at: Time }

pub Outcome is Shown {
  fn text(self) -> Text {
    match self {
      :succeeded(value) => "{value}"
      :failed(reason) => "failed ({reason})"
    }
  }
}
