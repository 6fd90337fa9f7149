// Keeps the ceiling that congestion puts on the flight, and grows it back afterward.

import ./message_counts { min_flight_messages }
import ./rates { ByteCount, MessageSize }

pub type Ceiling {
  pub readonly full_size: MessageSize,
  pub readonly bytes: ByteCount?,
  // What the next growth adds.
  step: ByteCount,
  pub readonly is_round_congested: Bool,
}
  claim @bytes is not some(bytes) or bytes >= min_flight_messages * @full_size
  claim @step >= @full_size

pub fn Ceiling.new(full_size: MessageSize) -> Ceiling {
  Ceiling { full_size, bytes: none, step: full_size, is_round_congested: false }
}

// Takes in congestion.
pub fn Ceiling.lower(edit self, proposal: i128) {
  @bytes = Int(max(min(proposal, @bytes else Int.max_value()), min_flight_messages * @full_size))
  @step = @full_size
  @is_round_congested = true
}

// Grows after a busy round without congestion. Growing to `lift_at` leaves no ceiling.
pub fn Ceiling.end_round(edit self, is_busy: Bool, lift_at: ByteCount?) {
  was_congested = replace(edit @is_round_congested, false)
  bytes = @bytes else return
  if was_congested or not is_busy { return }

  // While it can't be lifted it may go on doubling, and no window is larger than the largest Int.
  grown = bytes.saturating_add(@step)
  @step = @step.saturating_add(@step)
  @bytes = if lift_at is some(window) and grown >= window { none } else { grown }
}
