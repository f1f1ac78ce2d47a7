test calculate {
  :add, :number(7), :number(2)      => 9
  :subtract, :number(7), :number(2) => 5
  :multiply, :number(7), :number(2) => 14
  :divide, :number(-7), :number(2)  => -3
  :less, :number(2), :number(7)     => 1
  :less, :number(7), :number(7)     => 0
}

test "arithmetic that has no answer is a fault" {
  expect calculate(each(:add, :multiply), :number(Int.max_value()), :number(2)) fails :overflow
  expect calculate(:subtract, :number(Int.min_value()), :number(1)) fails :overflow
  expect calculate(:divide, :number(Int.min_value()), :number(-1)) fails :overflow
  expect calculate(:divide, :number(1), :number(0)) fails :division_by_zero
  expect calculate(:add, :nothing, :number(0)) fails :wrong_type
}

test "anything but two lists can be compared" {
  values: List<Value> = [
    :nothing,
    :number(0),
    :number(1),
    Value.of_text("a"),
    Value.of_text("b"),
    Value.of_reason(:timed_out),
    Value.of_reason(:no_success),
  ]
  for i, left in values {
    for j, right in values { expect are_equal(left, right) == (i == j) }
    expect not are_equal(Value.of_list([]), left)
  }

  expect are_equal(Value.of_list([]), Value.of_list([])) fails :wrong_type
}

test "only zero, nothing and an omission are false" {
  expect not is_true(each(:number(0), :nothing, Value.of_reason(:timed_out)))
  expect is_true(each(:number(-1), Value.of_text(""), Value.of_list([])))
}

test "pushing onto a list leaves its copies alone" {
  original = Value.of_list([:number(4)])
  var longer = copy original
  push_onto(edit longer, :number(5))
  expect size_of(original) == 1 and item_of(longer, :number(1)) == :number(5)
  expect item_of(longer, :number(each(-1, 2))) fails :no_such_item
}

test "an operand of the wrong type is a fault" {
  var text = Value.of_text("tea")
  expect calculate(:less, :number(1), text) fails :wrong_type
  expect size_of(text) fails :wrong_type
  expect item_of(text, :number(0)) fails :wrong_type
  expect item_of(Value.of_list([:nothing]), text) fails :wrong_type
  expect push_onto(edit text, :nothing) fails :wrong_type
}
