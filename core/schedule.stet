// Spaces messages out with a token bucket.
//
// Credit is counted in millionths of a byte, which is what a pace of one byte a second earns in a
// microsecond. So nothing is lost to rounding, even when messages are under a microsecond apart.

import ./rates { ByteCount, MessageSize, Pace, micros_per_second }

// Reaches the end of time from any start.
const longest_wait = MonotonicTime.distant_future() - MonotonicTime.distant_past()

// No debt comes near this bound, since it would take sending 2^80 bytes.
type Credit = i128 where it >= -(1 << 100)

pub type Schedule {
  pub readonly max_message_size: MessageSize,
  pub readonly burst: ByteCount,
  pub readonly last_send: MonotonicTime,
  // What the last send left. It's negative if messages were sent ahead of their departure times.
  pub readonly credit: Credit,
  // The pace only changes at a send, so a departure time that has been given out stays good.
  pub readonly pace: Pace,
  // When there will be credit for a full message. It doesn't depend on the next message's size, or
  // a small one could be given an earlier time than a large one had been.
  pub readonly due: MonotonicTime,
  // Whether the last message gave up its burst, so that the next gets none either.
  pub readonly has_given_up_burst: Bool,
}
  claim @max_message_size <= @burst and @last_send <= @due
  claim @credit <= @burst * micros_per_second
  claim @due == MonotonicTime.distant_future()
    or @credit + @pace * (@due - @last_send).micros() >= @max_message_size * micros_per_second

pub fn Schedule.new(max_message_size: MessageSize, burst: ByteCount) -> Schedule {
  proved require max_message_size <= burst

  Schedule {
    max_message_size,
    burst,
    last_send: MonotonicTime.distant_past(),
    credit: i128(burst) * micros_per_second,
    pace: 1,
    due: MonotonicTime.distant_past(),
    has_given_up_burst: false,
  }
}

// Pays for a message, and earns credit at `pace` from then on. If it or the last message gives up
// its burst, credit for more than one full message is dropped first.
pub fn Schedule.spend(
  edit self,
  size: MessageSize,
  at: MonotonicTime,
  pace: Pace,
  gives_up_burst: Bool = false,
) {
  proved require at >= @last_send
  claim @pace == pace and @last_send == at
  claim if at >= old @due and size <= @max_message_size {
    pace * ((@due - at).micros() - 1) < size * micros_per_second
  }

  earned = i128(@pace) * (at - @last_send).micros()
  most = if gives_up_burst or @has_given_up_burst { @max_message_size } else { @burst }
  left = min(@credit + earned, i128(most) * micros_per_second) - i128(size) * micros_per_second
  @credit = Credit.of(left) else panic("under 2^80 bytes are ever sent")
  @last_send = at
  @pace = pace
  @has_given_up_burst = gives_up_burst

  // If this message left early and the pace has risen, its debt may be paid off before the time
  // that was already given out.
  @due = max(@due, at + time_to_earn(i128(@max_message_size) * micros_per_second - @credit, pace))
}

fn time_to_earn(credit: i128, pace: Pace) -> Duration {
  claim result >= 0s
  claim result == longest_wait or pace * result.micros() >= credit
  claim result == 0s or pace * (result.micros() - 1) < credit

  if credit <= 0 { return 0s }
  Int(min((credit - 1) / pace + 1, longest_wait.micros())) * 1us
}
