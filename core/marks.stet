// Notices a queue that marks haven't cleared.
//
// A sender that joins behind a queue takes it for part of the path's delay, so its model finds room
// for a flight that only keeps the queue standing.

import ./flight { Sample }
import ./round_trips { RoundTrip }

// A sender with a small flight can have several whole rounds marked by another's bursts, though the
// queue empties after each. Its ceiling would hardly grow back while they went on.
const time_to_stand = 200ms

pub type Marks {
  // Whether every acknowledgment of the present round has been marked.
  pub readonly is_round_all_marked: Bool = true,
  // That of the acknowledgment that ended the last round.
  pub readonly last_round_trip: RoundTrip = 0s,
  // When the last acknowledgment without a mark came.
  pub readonly last_unmarked: MonotonicTime? = none,
}

pub fn Marks.new() -> Marks { Marks {} }

// Takes in an acknowledgment, and returns whether it ends a round that shows a standing queue.
//
// Marks with no delay aren't the flight's doing. But a queue that's shrinking sets a new `lowest`
// with each round trip, so the last round's counts too.
pub fn Marks.record(edit self, sample: Sample, is_marked: Bool, lowest: RoundTrip) -> Bool {
  if not is_marked { @last_unmarked = sample.acked_at }
  is_all_marked = @is_round_all_marked and is_marked
  @is_round_all_marked = is_all_marked or sample.ends_round
  if not sample.ends_round { return false }

  round_trip = sample.acked_at - sample.sent_at
  longer = max(round_trip, replace(edit @last_round_trip, round_trip))
  has_lasted = @last_unmarked is not some(at) or sample.acked_at - at >= time_to_stand
  is_all_marked and has_lasted and longer - lowest > lowest / 32
}
