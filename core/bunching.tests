import ./samples { sample_at }

// Acknowledges 1000 messages of 1000 bytes at a megabyte a second, `per_bunch` at a time.
fn Bunching.see(edit self, per_bunch: Int, start: MonotonicTime) {
  for n in 0..1000 {
    since_start = n / per_bunch * per_bunch * 1ms
    sample = sample_at(start + since_start, round_trip: since_start)
    @record(Sample { ..sample, ends_round: n % per_bunch == 0 }, 1_000_000)
  }
}

fn largest_bunch(per_bunch: Int) -> Int {
  var bunching = Bunching()
  bunching.see(per_bunch, Clock.monotonic())
  bunching.largest()
}

expect largest_bunch(1) == 0
expect largest_bunch(30) == 29_000
expect largest_bunch(500) == 200_000

test "growth takes two recent bunches and five messages to show, once one was over half the path" {
  var bunching = Bunching()
  start = Clock.monotonic()
  bunching.see(20, start)
  expect bunching.bytes_to_show_growth(path_size: 38_000) == 0
  expect bunching.bytes_to_show_growth(path_size: 37_999) == 43_000

  bunching.see(1, start + 2s)
  expect bunching.largest() == 0 and bunching.bytes_to_show_growth(path_size: 37_999) == 5000
}
