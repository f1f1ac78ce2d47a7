test narrowed {
  100ms, 10ms, none                              => 100ms
  100ms, 10ms, 20ms                              => 30ms
  100ms, 10ms, 90ms                              => 100ms
  100ms, 10ms, 0s                                => 10ms
  100ms, 10ms, Duration.from_ms(Int.max_value()) => 100ms
}

test leaving_room {
  100ms, 10ms, 5ms                               => 95ms
  100ms, 10ms, 0s                                => 100ms
  100ms, 98ms, 5ms                               => 98ms
  100ms, 10ms, Duration.from_ms(Int.max_value()) => 10ms
}

const longest = Duration.from_ms(Int.max_value())

test group_deadline {
  200ms, 20ms, none, 0s, 0s              => 200ms
  200ms, 20ms, none, 20ms, 0s            => 180ms
  200ms, 182ms, none, 20ms, 0s           => 182ms
  200ms, 175ms, none, 20ms, 5ms          => 180ms
  200ms, 176ms, none, 20ms, 5ms          => 181ms
  200ms, 198ms, none, 20ms, 5ms          => 200ms
  200ms, 200ms, none, 20ms, 5ms          => 200ms
  200ms, 20ms, none, 0s, 5ms             => 200ms
  200ms, 182ms, 0s, 20ms, 5ms            => 182ms
  200ms, 182ms, 9ms, 20ms, 5ms           => 187ms
  200ms, 20ms, longest, longest, 0s      => 20ms
  200ms, 20ms, longest, longest, longest => 200ms
  longest, 1h, none, 20ms, longest       => longest
}
