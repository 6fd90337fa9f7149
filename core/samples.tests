// Makes samples for the tests of the parts that take them in.

import ./flight { Sample }
import ./round_trips { RoundTrip }

// A busy sender's message of 1000 bytes, which ends a round and shows no rate.
pub fn sample_at(acked_at: MonotonicTime, round_trip: RoundTrip = 0s) -> Sample {
  Sample {
    size: 1000,
    sent_at: acked_at - round_trip,
    acked_at,
    rate: none,
    is_limited: false,
    was_alone: false,
    ends_round: true,
  }
}
