// The lowest round trip is 32 ms.
fn Marks.see(edit self, round_trip: RoundTrip, is_marked: Bool, ends_round: Bool = true) -> Bool {
  now = Clock.monotonic()
  sample = Sample {
    size: 1000,
    sent_at: now,
    acked_at: now + round_trip,
    rate: none,
    is_limited: false,
    was_alone: false,
    ends_round,
  }

  @record(sample, is_marked, lowest: 32ms)
}

test "a queue stands only if all of a round's acknowledgments are marked" {
  var marks = Marks()
  (is_first_marked, is_last_marked) = (each(false, true), each(false, true))
  expect not marks.see(50ms, is_first_marked, ends_round: false)
  expect marks.see(50ms, is_last_marked) == (is_first_marked and is_last_marked)
  expect marks.see(50ms, is_marked: true)
}

test "a queue stands only if this round or the last ended with a delay" {
  var marks = Marks()
  for (round_trip, is_standing) in [(33ms, false), (33_001us, true), (32ms, true), (32ms, false)] {
    expect marks.see(round_trip, is_marked: true) == is_standing
  }
}
