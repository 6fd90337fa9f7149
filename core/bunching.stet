// Measures how far acknowledgments run ahead of the delivery rate when they come in bunches, as
// they do over Wi-Fi. The sender needs that much more in flight to keep going between bunches.

import ./flight { Sample }
import ./peak { Peak }
import ./rates { ByteCount, Rate, bytes_in }

// Receivers rarely delay an acknowledgment for longer. A longer silence is treated as an outage,
// which more data in flight would only make worse.
const longest_hold = 200ms

pub type Bunching { surplus: ByteCount, last_ack: MonotonicTime, peak: Peak }

pub fn Bunching.new() -> Bunching {
  Bunching { surplus: 0, last_ack: MonotonicTime.distant_past(), peak: Peak() }
}

// The largest recent bunch in bytes, apart from one message, which would have come anyway.
pub fn Bunching.largest(self) -> ByteCount { @peak.highest }

// `rate` is the fastest that acknowledgments would come if they weren't bunched.
pub fn Bunching.record(edit self, sample: Sample, rate: Rate) {
  left = @surplus - bytes_in(sample.acked_at - @last_ack, rate)
  ahead = Int(max(min(left, bytes_in(longest_hold, rate)), 0))
  @surplus = ahead + sample.size
  @last_ack = sample.acked_at
  @peak.record(sample, ahead)
}
