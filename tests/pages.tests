// A page with one task: requests, sleeps, ids and its deadline.

import pagetasks { script }

import ./host { Host, play }
import ./scripts { ask_with_delay }

test "an answer resumes the script that asked" {
  page = script("page", (s, _) => {
    first = s.request("echo", s.number(10))
    s.sleep(5ms)
    s.request("echo", s.add(first, first))
  })

  expect play(page).log == ["0 ask echo 10 by 100", "15 ask echo 20 by 100", "35 page 20"]
}

test "a refusal or a fault fails the page" {
  expect play(ask_with_delay("page", "down", 7)).log
    == ["0 ask down 7 by 100", "7 page failed (refused: down)"]
  faulty = script("page", (s, _) => s.divide(s.number(1), s.number(0)))
  expect play(faulty).log == ["0 page failed (script fault: division by zero)"]
}

test "a request is canceled at the deadline, even if its answer is due then" {
  expect play(ask_with_delay("page", "echo", 100)).log
    == ["0 ask echo 100 by 100", "100 cancel echo 100 (timed out)", "100 page failed (timed out)"]
}

test "nothing is asked once the deadline has come" {
  expect play(ask_with_delay("page", "echo"), 0s).log == ["0 page failed (timed out)"]
}

test "a sleep may end at the deadline, but no later" {
  page = script("page", (s, input) => {
    s.sleep(100ms)
    s.sleep(0s)
    input
  })

  expect play(page, 100ms).log == ["100 page nothing"]
  expect play(page, 99ms).log == ["99 page failed (timed out)"]
  expect play(page, 0s).log == ["0 page failed (timed out)"]
}

test "a stale id can't reach the page that took its place" {
  var host = Host.new()
  first = host.machine.start(ask_with_delay("first", "silent"), :nothing, 1s)
  host.run_until(5ms)
  stale = host.open[0].0.id
  expect host.machine.cancel(first)
  host.machine.start(ask_with_delay("second", "echo", 10), :nothing, 1s)
  expect not host.machine.answer(stale, :number(1))
  expect not host.machine.refuse(stale, "late")
  expect not host.machine.cancel(first)
  host.run_until(2s)
  expect host.log == [
    "0 ask silent 0 by 1000",
    "5 cancel silent 0 (canceled by the host)",
    "5 page failed (canceled by the host)",
    "5 ask echo 10 by 1005",
    "15 page 10",
  ]
}

test "the longest timeout works, even late in the machine's life" {
  longest = Duration.from_ms(Int.max_value())
  var host = Host.new()
  host.run_until(1h)
  host.machine.start(ask_with_delay("page", "silent"), :nothing, longest)
  host.run_until(longest)
  expect host.log.last() == "{longest.ms()} page failed (timed out)"
}
