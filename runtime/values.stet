// What scripts compute with, and the reasons that a result can be missing.

// Copying a value takes constant time, since its text and items are shared.
pub type Value =
  | nothing
  | number(Int)
  | string(Frozen<Text>)
  | list(Frozen<List<Value>>)
  | omitted(Frozen<Reason>)  // This stands where a result would have been.

// With the last four, a task was canceled. All the tasks below it are given the same reason.
pub type Reason =
  | timed_out
  | refused(Text)  // The host refused a request.
  | gave_up(Text)  // The script called `give_up`.
  | fault(Fault)
  // No child of a `first` group succeeded, and neither a child nor its body timed out.
  | no_success
  | too_many_tasks  // A `start` would have passed the page's limit.
  | sibling_failed
  | lost_race
  | parent_failed
  | canceled_by_host

// A script's own mistake. It fails the task, and never the host.
pub table Fault    | description: Str {
  wrong_type       | "a value has the wrong type"
  overflow         | "a number is out of range"
  division_by_zero | "division by zero"
  no_such_item     | "a list has no such item"
}

pub fn Value.of_text(take text: Text) -> Value { :string(Frozen.of(text)) }
pub fn Value.of_list(take items: List<Value>) -> Value { :list(Frozen.of(items)) }
pub fn Value.of_reason(take reason: Reason) -> Value { :omitted(Frozen.of(reason)) }

pub Reason is Shown {
  fn text(self) -> Text {
    match self {
      :timed_out => "timed out"
      :refused(message) => "refused: {message}"
      :gave_up(message) => "gave up: {message}"
      :fault(fault) => "script fault: {fault.description}"
      :no_success => "no alternative succeeded"
      :too_many_tasks => "too many tasks"
      :sibling_failed => "canceled: a required task failed"
      :lost_race => "canceled: another task succeeded first"
      :parent_failed => "canceled: the group's body failed"
      :canceled_by_host => "canceled by the host"
    }
  }
}

pub Value is Shown {
  // A script can nest lists more deeply than a recursion could follow.
  fn text(self) -> Text {
    var output = "", pending: List<Piece> = [:value(self)]
    while pending.pop() is some(piece) {
      match piece {
        :comma => output.add(", ")
        :bracket => output.add("]")
        :value(:nothing) => output.add("nothing")
        :value(:number(number)) => output.add_int(number)
        :value(:string(text)) => output.add(text.value)
        :value(:omitted(reason)) => output.add("<{reason.value}>")
        :value(:list(items)) => {
          output.add("[")
          pending.push(:bracket)
          for position, item in reverse items.value {
            pending.push(:value(item))
            if position > 0 { pending.push(:comma) }
          }
        }
      }
    }

    output
  }
}

type Piece = value(Value) | comma | bracket
