// Measures how far acknowledgments run ahead of the delivery rate when they come in bunches, as
// they do over Wi-Fi. The sender needs that much more in flight to keep going between bunches.

import ./flight { Sample }
import ./peak { Peak }
import ./rates { ByteCount, MessageSize, Rate, bytes_in }

// Receivers rarely delay an acknowledgment for longer. A longer silence is treated as an outage,
// which more data in flight would only make worse.
const longest_hold = 200ms

// Speeding up by a quarter gains a whole message in this many.
const messages_to_gain_one = 5

pub type Bunching {
  surplus: ByteCount = 0,
  last_ack: MonotonicTime = MonotonicTime.distant_past(),
  peak: Peak = Peak(),
  // These aren't forgotten, since a sender that's down to one message in each bunch sees none.
  largest_ever: ByteCount = 0,
  largest_message: MessageSize = 1,
}

pub fn Bunching.new() -> Bunching { Bunching {} }

// The largest recent bunch in bytes, apart from one message, which would have come anyway.
pub fn Bunching.largest(self) -> ByteCount { @peak.highest }

// The bytes that speeding up has to cover to be sure of showing a higher rate. A bunch holds whole
// messages, so it shows nothing until it holds one more. If bunches are small for the path, any
// round has several, and needs no help.
pub fn Bunching.bytes_to_show_growth(self, path_size: i128) -> ByteCount {
  if 2 * i128(@largest_ever) <= path_size { return 0 }
  2 * @peak.highest + messages_to_gain_one * @largest_message
}

// `rate` is the fastest that acknowledgments would come if they weren't bunched.
pub fn Bunching.record(edit self, sample: Sample, rate: Rate) {
  left = @surplus - bytes_in(sample.acked_at - @last_ack, rate)
  ahead = Int(max(min(left, bytes_in(longest_hold, rate)), 0))
  @surplus = ahead + sample.size
  @last_ack = sample.acked_at
  @peak.record(sample, ahead)
  @largest_ever = max(@largest_ever, ahead)
  @largest_message = max(@largest_message, sample.size)
}
