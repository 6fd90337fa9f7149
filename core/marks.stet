// Notices a queue that marks haven't cleared.
//
// A sender that joins behind a queue takes it for part of the path's delay, so its model finds room
// for a flight that only keeps the queue standing.

import ./flight { Sample }
import ./round_trips { RoundTrip }

pub type Marks {
  // Whether every acknowledgment of the present round has been marked.
  pub readonly is_round_all_marked: Bool = true,
  // That of the acknowledgment that ended the last round.
  pub readonly last_round_trip: RoundTrip = 0s,
}

pub fn Marks.new() -> Marks { Marks {} }

// Takes in an acknowledgment, and returns whether it ends a round that shows a standing queue.
//
// Marks with no delay aren't the flight's doing. But a queue that's shrinking sets a new `lowest`
// with each round trip, so the last round's counts too.
pub fn Marks.record(edit self, sample: Sample, is_marked: Bool, lowest: RoundTrip) -> Bool {
  is_all_marked = @is_round_all_marked and is_marked
  @is_round_all_marked = is_all_marked or sample.ends_round
  if not sample.ends_round { return false }

  round_trip = sample.acked_at - sample.sent_at
  longer = max(round_trip, replace(edit @last_round_trip, round_trip))
  is_all_marked and longer - lowest > lowest / 32
}
