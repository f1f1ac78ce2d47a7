// What the host is given when a page finishes.

import ./deadlines { Time }
import ./values { Reason, Value }

// Names one run of a script, in the machine that started it. It's never reused.
pub type PageId { internal number: u64 }

PageId is Equal

pub type Outcome = succeeded(Value) | failed(Reason)

pub data Report {
  page: PageId,
  outcome: Outcome,
  // In the order that they happened, even if a script recovered, up to `omissions_per_page`.
  omissions: List<Omission>,
  finished_at: Time,
  // The omissions after those, in the order that each reason was first counted.
  unlisted: List<ReasonCount> = [],
}

pub data Omission { task: TaskPath, missing: Missing, reason: Reason, at: Time }

// Reasons with different messages are counted apart.
pub data ReasonCount { reason: Reason, count: Int }

pub table Missing | prefix: Str {
  task_result     | ""                         // A child task failed or was canceled.
  turn            | "a turn for "              // A child task ended before its turn came.
  rest_of_group   | "the rest of a group in "  // A body timed out, and its group carried on.
  cleanup         | "a cleanup in "            // It failed, or ran out of time.
  attempt         | "an attempt in "           // It caught a failure that differs from its last.
}

// Where a task is in its page. `position` is its place in its group, from 0. Tasks share their
// ancestors' paths, so recording an omission costs the same at any depth.
pub data TaskPath { script: Frozen<Text>, position: u32, parent: Frozen<TaskPath>? }

// Prints as in "page/extras[2]/reviews[0]".
pub TaskPath is Shown {
  fn text(self) -> Text {
    var steps = List<Text>(), path = copy self
    while path.parent is some(parent) {
      steps.push("{path.script.value}[{path.position}]")
      path = parent.value
    }

    steps.push(path.script.value)
    steps.reverse()
    steps.join("/")
  }
}

pub Omission is Shown {
  fn text(self) -> Text { "{@missing.prefix}{@task} ({@reason})" }
}

pub Outcome is Shown {
  fn text(self) -> Text {
    match self {
      :succeeded(value) => "{value}"
      :failed(reason) => "failed ({reason})"
    }
  }
}
