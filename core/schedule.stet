// Spaces messages out with a token bucket.
//
// Credit is counted in millionths of a byte, which is what a pace of one byte a second earns in a
// microsecond. So nothing is lost to rounding, even when messages are under a microsecond apart.

import ./rates { ByteCount, MessageSize, Pace, micros_per_second }

// No debt comes near this bound, since the bytes that were ever sent fit in an Int.
type Credit = i128 where it >= -(1 << 100)

pub type Schedule {
  pub readonly max_message_size: MessageSize,
  pub readonly burst: ByteCount,
  pub readonly last_send: MonotonicTime,
  // What the last send left. It's negative if messages were sent ahead of their departure times.
  pub readonly credit: Credit,
  // The pace only changes at a send, so a departure time that has been given out stays good.
  pub readonly pace: Pace,
}
  claim @max_message_size <= @burst
  claim @credit <= @burst * micros_per_second

pub fn Schedule.new(max_message_size: MessageSize, burst: ByteCount) -> Schedule {
  proved require max_message_size <= burst

  Schedule {
    max_message_size,
    burst,
    last_send: MonotonicTime.distant_past(),
    credit: i128(burst) * micros_per_second,
    pace: 1,
  }
}

// The first time at which there's credit for a full message. It doesn't depend on the next
// message's size, or a small one could be given an earlier time than a large one had been.
pub fn Schedule.due(self) -> MonotonicTime {
  spec enough = @max_message_size * micros_per_second
  spec waited = (result - @last_send).micros()

  claim result >= @last_send
  claim result == MonotonicTime.distant_future() or @credit + @pace * waited >= enough
  claim waited == 0 or @credit + @pace * (waited - 1) < enough

  shortfall = i128(@max_message_size) * micros_per_second - @credit
  if shortfall <= 0 { return @last_send }
  micros = Int.of((shortfall + @pace - 1) / @pace) else return MonotonicTime.distant_future()
  @last_send + micros * 1us
}

// The credit that will have built up by `at`, which is never more than one burst.
fn Schedule.credit_at(self, at: MonotonicTime) -> Credit {
  proved require at >= @last_send
  claim result <= @burst * micros_per_second

  earned = i128(@pace) * (at - @last_send).micros()
  min(@credit + earned, i128(@burst) * micros_per_second)
}

// Pays for a message, and earns credit at `pace` from then on.
pub fn Schedule.spend(edit self, size: MessageSize, at: MonotonicTime, pace: Pace) {
  proved require at >= @last_send

  left = @credit_at(at) - i128(size) * micros_per_second
  @credit = Credit.of(left) else panic("under 2^63 bytes are ever sent")
  @last_send = at
  @pace = pace
}

// Gives up whatever the last send left of the burst.
pub fn Schedule.forfeit_credit(edit self) { @credit = min(@credit, 0) }
