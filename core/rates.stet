// Arithmetic between bytes, times and rates.

pub const micros_per_second = 1_000_000

// A petabyte a second. Bytes that take no measurable time need some finite rate, and this one is
// far above any real path's.
pub const max_rate = 1_000_000_000_000_000

// Bytes per second.
pub type Rate = Int where 0 <= it <= max_rate

// A rate to send at. It's never 0, so every message gets a departure time.
pub type Pace = Int where 1 <= it <= max_rate

pub type ByteCount = Int where it >= 0
pub type MessageSize = Int where 1 <= it <= 0xffff_ffff

// The rate at which `bytes` passed in `elapsed`, rounded down.
pub fn rate_of(bytes: ByteCount, elapsed: Duration) -> Rate {
  claim result * elapsed.micros() <= bytes * micros_per_second
  claim result == max_rate or (result + 1) * elapsed.micros() > bytes * micros_per_second

  if elapsed <= 0s { return max_rate }
  Int(min(i128(bytes) * micros_per_second / elapsed.micros(), max_rate))
}

// The bytes that pass in `elapsed` at `rate`, rounded down.
pub fn bytes_in(elapsed: Duration, rate: Rate) -> i128 {
  i128(rate) * elapsed.micros() / micros_per_second
}
