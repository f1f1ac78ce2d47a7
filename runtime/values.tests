test "a value prints with its omissions in place" {
  inner = Value.of_list([Value.of_text("tea"), Value.of_reason(:refused("down"))])
  outer = Value.of_list([:number(-3), inner, Value.of_list([]), :nothing])
  expect "{outer}" == "[-3, [tea, <refused: down>], [], nothing]"
}

test "a deeply nested list can be printed and dropped" {
  var value = Value.number(1)
  for _ in 0..200_000 { value = Value.of_list([value]) }
  expect "{value}".size == 400_001
}
