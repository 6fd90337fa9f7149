// Sends full messages as early as possible from `now` on, and returns how long each one waited.
fn Schedule.waits(edit self, now: MonotonicTime, count: Int, pace: Pace) -> List<Duration> {
  var waits = List<Duration>()
  for _ in 0..count {
    at = max(now, @due)
    @spend(@max_message_size, at, pace)
    waits.push(at - now)
  }

  waits
}

test "one burst leaves at once, and the rest are spaced out" {
  var schedule = Schedule(1000, 3000)
  expect schedule.waits(Clock.monotonic(), 5, 100_000) == [0s, 0s, 0s, 10ms, 20ms]
}

test "a long pause earns no more than a short one" {
  start = Clock.monotonic()
  var schedule = Schedule(1000, 3000)
  _ = schedule.waits(start, 3, 100_000)
  expect schedule.waits(start + each(30ms, 1s, 100_000h), 5, 100_000) == [0s, 0s, 0s, 10ms, 20ms]
}

test "messages under a microsecond apart keep the exact pace" {
  var schedule = Schedule(1000, 10_000)
  expect schedule.waits(Clock.monotonic(), 10 + 3000, 3_000_000_000).last() == 1ms
}

test "a message that leaves early is paid for by the next" {
  start = Clock.monotonic()
  var schedule = Schedule(1000, 1000)
  for _ in 0..3 { schedule.spend(1000, start, 100_000) }
  expect schedule.due == start + 30ms
}

test "a small message costs only its own size" {
  start = Clock.monotonic()
  var schedule = Schedule(1000, 1000)
  schedule.spend(100, start, 100_000)
  expect schedule.due == start + 1ms
}

test "an early send at a higher pace doesn't bring a departure time forward" {
  start = Clock.monotonic()
  var schedule = Schedule(1000, 1000)
  schedule.spend(1000, start, 1000)
  expect schedule.due == start + 1s
  schedule.spend(1000, start, 1_000_000)
  expect schedule.due == start + 1s
}

test "giving up the burst spaces out the very next message" {
  start = Clock.monotonic()
  var schedule = Schedule(1000, 10_000)
  schedule.spend(1000, start, 100_000, gives_up_burst: true)
  expect schedule.due == start + 10ms
}
