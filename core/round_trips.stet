// Keeps the lowest round trip of the last ten seconds.

pub const round_trip_lifetime = 10s

pub type RoundTrip = Duration where it >= 0s

type Reading { round_trip: RoundTrip, at: MonotonicTime }

// Holds only the readings that could yet be the lowest, so each is both later and longer than the
// one before it.
pub type RoundTrips { readings: Deque<Reading> }

pub fn RoundTrips.new() -> RoundTrips { RoundTrips { readings: Deque() } }

// Time only passes in `record`, so the answer outlasts any silence.
pub fn RoundTrips.lowest(self) -> RoundTrip? { @readings.first()?.round_trip }

// Takes in a round trip that ended at `at`, and returns the lowest.
pub fn RoundTrips.record(edit self, round_trip: RoundTrip, at: MonotonicTime) -> RoundTrip {
  while @readings.first() is some(oldest) and at - oldest.at > round_trip_lifetime {
    decreases @readings.size

    @readings.pop_front()
  }

  while @readings.last() is some(newest) and newest.round_trip >= round_trip {
    decreases @readings.size

    @readings.pop_back()
  }

  @readings.push_back(Reading { round_trip, at })
  @readings[0].round_trip
}
