test "the lowest lasts exactly ten seconds, and then the next lowest takes over" {
  start = Clock.monotonic()
  var round_trips = RoundTrips()
  expect round_trips.lowest() is none
  expect round_trips.record(20ms, start) == 20ms
  expect round_trips.record(30ms, start + 5s) == 20ms
  expect round_trips.record(90ms, start + 10s) == 20ms
  expect round_trips.record(90ms, start + 10s + 1us) == 30ms
  expect round_trips.record(95ms, start + 1h) == 95ms
}

test "it agrees with a search of every reading" (steps: List<(u8, u8)>) {
  var round_trips = RoundTrips(), all = List<(MonotonicTime, Duration)>(), now = Clock.monotonic()
  for (gap, ms) in steps {
    now += Int(gap) * 50ms
    all.push((now, Int(ms) * 1ms))
    expected = all.filter(((at, _)) => at >= now - 10s).map(((_, length)) => length).min()
    expect round_trips.record(Int(ms) * 1ms, now) == expected
    expect round_trips.lowest() == expected
  }
}
