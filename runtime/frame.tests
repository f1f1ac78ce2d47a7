import ./builder { BuildError, Register, build }
import ./bytecode { Script }

fn frame_for(script: Script, input: Value) -> Frame {
  var frame = Frame { code: script.code }
  frame.load(script.code, input)
  frame
}

fn evaluate(script: Script, input: Value) -> Text {
  var frame = frame_for(script, input)
  :trap(:finish(slot) | :raise(slot)) = frame.run(1000) else panic("the script only computes")
  "{frame.registers[slot]}"
}

test "each operator reaches its instruction" {
  script = build("operators", (s, n) => {
    two = s.number(2)
    s.list([
      s.add(n, two),
      s.subtract(n, two),
      s.multiply(n, two),
      s.divide(n, two),
      s.less(two, n),
      s.equal(n, two),
      s.is_omitted(n),
    ])
  })

  expect evaluate(script, :number(9)) == "[11, 7, 18, 4, 1, 0, 0]"
  expect evaluate(script, :nothing) fails :wrong_type
}

test "a loop sees the items that its list began with" {
  script = build("double", (s, list) => {
    s.for_each(list, (pass, item) => pass.push(list, item))
    list
  })

  expect evaluate(script, Value.of_list([:number(1), :number(2)])) == "[1, 2, 1, 2]"
  expect evaluate(script, Value.of_list([])) == "[]"
}

test "a loop keeps the count that it began with" {
  script = build("double", (s, count) => {
    s.repeat(count, (pass, _) => pass.assign(count, pass.add(count, pass.number(1))))
    count
  })

  expect evaluate(script, :number(3)) == "6"
}

test "only the chosen branch runs" {
  script = build(
    "stock",
    (s, count) => s.choose(count, yes => yes.string("in stock"), no => no.give_up("sold out")),
  )
  expect evaluate(script, :number(3)) == "in stock"
  expect evaluate(script, :number(0)) == "<gave up: sold out>"
}

test "a long loop stops after each slice, and then carries on" {
  script = build("sum", (s, count) => {
    total = s.number(0)
    s.repeat(count, (pass, index) => pass.assign(total, pass.add(total, index)))
    total
  })

  var frame = frame_for(script, :number(10))
  for _ in 0..2 {
    expect frame.run(4) == :slice_used
    frame.passes = 0
  }

  expect frame.run(4) is :trap(:finish(slot)) and frame.registers[slot] == :number(45)
}

test "another script's register is refused" {
  var leaked = List<Register>()
  _ = build("one", (_, input) => {
    leaked.push(input)
    input
  })

  expect build("two", (s, input) => s.add(input, leaked[0])) fails BuildError {
    script: "two",
    mistake: :foreign_register,
  }
}

test "a register that a script doesn't have is refused, even from one with the same name" {
  var leaked = List<Register>()
  _ = build("one", (s, input) => {
    leaked.push(s.number(1))
    input
  })

  expect build("one", (_, _) => leaked[0]) fails BuildError { mistake: :foreign_register, .. }
}
