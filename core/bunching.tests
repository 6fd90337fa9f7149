// Acknowledges 1000 messages of 1000 bytes at a megabyte a second, `per_bunch` at a time.
fn largest_bunch(per_bunch: Int) -> Int {
  var bunching = Bunching()
  start = Clock.monotonic()
  for n in 0..1000 {
    sample = Sample {
      size: 1000,
      sent_at: start,
      acked_at: start + n / per_bunch * per_bunch * 1ms,
      rate: none,
      is_limited: false,
      was_alone: false,
      ends_round: false,
    }

    bunching.record(sample, 1_000_000)
  }

  bunching.largest()
}

expect largest_bunch(1) == 0
expect largest_bunch(30) == 29_000
expect largest_bunch(500) == 200_000
