test narrowed {
  100ms, 10ms, none                              => 100ms
  100ms, 10ms, 20ms                              => 30ms
  100ms, 10ms, 90ms                              => 100ms
  100ms, 10ms, 0s                                => 10ms
  100ms, 10ms, Duration.from_ms(Int.max_value()) => 100ms
}

test leaving_room {
  100ms, 10ms, 5ms                               => 95ms
  100ms, 10ms, 0s                                => 100ms
  100ms, 98ms, 5ms                               => 98ms
  100ms, 10ms, Duration.from_ms(Int.max_value()) => 10ms
}
