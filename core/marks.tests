import /tests/helpers/times { time }
import ./samples { sample_at }

// The acknowledgment comes at `ms`, and the lowest round trip is 32 ms.
fn Marks.see(
  edit self,
  ms: Int,
  round_trip: RoundTrip,
  is_marked: Bool,
  ends_round: Bool = true,
) -> Bool {
  sample = Sample { ..sample_at(time(ms), round_trip), ends_round }
  @record(sample, is_marked, lowest: 32ms)
}

test "a queue stands only if all of a round's acknowledgments are marked" {
  var marks = Marks()
  (is_first_marked, is_last_marked) = (each(false, true), each(false, true))
  expect not marks.see(0, 50ms, is_first_marked, ends_round: false)
  expect marks.see(1000, 50ms, is_last_marked) == (is_first_marked and is_last_marked)
  expect marks.see(2000, 50ms, is_marked: true)
}

test "a queue stands only if this round or the last ended with a delay" {
  var marks = Marks()
  for (round_trip, is_standing) in [(33ms, false), (33_001us, true), (32ms, true), (32ms, false)] {
    expect marks.see(0, round_trip, is_marked: true) == is_standing
  }
}

test "a queue stands only once no acknowledgment has been unmarked for 200 ms" {
  var marks = Marks()
  for began in [0, 1000] {
    expect not marks.see(began, 50ms, is_marked: false, ends_round: each(false, true))
    for (ms, is_standing) in [(50, false), (100, false), (199, false), (200, true), (250, true)] {
      expect marks.see(began + ms, 50ms, is_marked: true) == is_standing
    }
  }
}
