// The operations on values. Each gives a result or a Fault, whatever it's passed.

import ./values { Fault, Value }

must only panic explicitly

internal type Operator = add | subtract | multiply | divide | less

internal inline fn calculate(operator: Operator, left: Value, right: Value) -> Int fails Fault {
  :number(a) = left else fail :wrong_type
  :number(b) = right else fail :wrong_type
  match operator {
    :add => a.checked_add(b) else fail :overflow
    :subtract => a.checked_sub(b) else fail :overflow
    :multiply => a.checked_mul(b) else fail :overflow
    :divide if b == 0 => fail :division_by_zero
    :divide => a.checked_div(b) else fail :overflow
    :less => Int(a < b)
  }
}

// Two lists can't be compared. Their items are shared, so a short script could make a comparison
// take exponential time, which no deadline could interrupt.
internal fn are_equal(left: Value, right: Value) -> Bool fails Fault {
  match left {
    :nothing => right is :nothing
    :number(a) => right is :number(b) and a == b
    :string(a) => right is :string(b) and a == b
    :omitted(a) => right is :omitted(b) and a == b
    :list(_) => if right is :list(_) { fail :wrong_type } else { false }
  }
}

internal fn is_true(value: Value) -> Bool { value is not (:nothing | :number(0) | :omitted(_)) }

internal fn size_of(list: Value) -> Int fails Fault {
  :list(items) = list else fail :wrong_type
  items.value.size
}

internal fn item_of(list: Value, position: Value) -> Value fails Fault {
  :list(items) = list else fail :wrong_type
  :number(index) = position else fail :wrong_type
  items.value.get(index) else fail :no_such_item
}

internal fn push_onto(edit list: Value, take item: Value) fails Fault {
  :list(items) = edit list else fail :wrong_type
  items.edit_value(values => values.push(item))
}
