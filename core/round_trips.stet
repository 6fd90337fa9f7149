// Keeps the lowest round trip of the last ten seconds.

pub const round_trip_lifetime = 10s

pub type RoundTrip = Duration where it >= 0s

type Reading { round_trip: RoundTrip, at: MonotonicTime }

// Holds only the readings that could yet be the lowest, so each is both later and longer than the
// one before it.
pub type RoundTrips { readings: Deque<Reading> }
  claim is_rising(@readings.items())

pub fn RoundTrips.new() -> RoundTrips { RoundTrips { readings: Deque() } }

// Time only passes in `record`, so the answer outlasts any silence.
pub fn RoundTrips.lowest(self) -> RoundTrip? { @readings.first()?.round_trip }

// Takes in a round trip that ended at `at`, and returns the lowest.
pub fn RoundTrips.record(edit self, round_trip: RoundTrip, at: MonotonicTime) -> RoundTrip {
  claim @lowest() == result
  claim @is_fresh_at(at)
  claim @has_as_low(round_trip, at)
  claim every low: Duration, since: MonotonicTime {
    if (old self).has_as_low(low, since) and since <= at and at - since <= round_trip_lifetime {
      @has_as_low(low, since)
    }
  }

  claim every low: Duration, since: MonotonicTime {
    if (old self).has_none_under(low, since) and (at < since or round_trip >= low) {
      @has_none_under(low, since)
    }
  }

  spec all = @readings.items()
  while @readings.first() is some(oldest) and at - oldest.at > round_trip_lifetime {
    decreases @readings.size
    invariant @readings.size <= all.size and @readings.items() == all[all.size - @readings.size..]

    // Only readings that are too old have been dropped.
    invariant every i in 0..all.size - @readings.size { at - all[i].at > round_trip_lifetime }

    @readings.pop_front()
  }

  spec recent = @readings.items()
  while @readings.last() is some(newest) and newest.round_trip >= round_trip {
    decreases @readings.size
    invariant @readings.size <= recent.size and @readings.items() == recent[..@readings.size]
    invariant every i in @readings.size..recent.size { recent[i].round_trip >= round_trip }

    @readings.pop_back()
  }

  @readings.push_back(Reading { round_trip, at })
  @readings[0].round_trip
}

// The rest is for proofs.

spec fn is_rising(readings: [Reading]) -> Bool {
  every i in 0..readings.size, j in i..readings.size {
    readings[i].round_trip <= readings[j].round_trip
  }
}

// Whether there's a lowest, and it isn't too old at `now`.
pub spec fn RoundTrips.is_fresh_at(self, now: MonotonicTime) -> Bool {
  @readings.first() is some(first) and now - first.at <= round_trip_lifetime
}

// Whether a reading from `since` or later is no more than `low`.
pub spec fn RoundTrips.has_as_low(self, low: Duration, since: MonotonicTime) -> Bool {
  any reading in @readings.items() { reading.at >= since and reading.round_trip <= low }
}

// Whether no reading from `since` or later is under `low`.
pub spec fn RoundTrips.has_none_under(self, low: Duration, since: MonotonicTime) -> Bool {
  every reading in @readings.items() { reading.at < since or reading.round_trip >= low }
}

pub proof fn lowest_is(round_trips: RoundTrips, low: Duration, now: MonotonicTime) {
  spec since = now - round_trip_lifetime

  require round_trips.is_fresh_at(now)
  require round_trips.has_as_low(low, since) and round_trips.has_none_under(low, since)

  claim round_trips.lowest() == low
}
