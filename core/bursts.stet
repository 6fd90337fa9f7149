// Shows that no sample overrates a sender that keeps to a steady rate, apart from bursts. Nothing
// here is built.

part of flight

pub spec data Allowance {
  rate: Int,
  burst: Int,
  // No acknowledgment comes sooner after its message than this many microseconds.
  round_trip: Int,
  // The most that an estimate may be, which is the rate plus one burst in each round trip.
  max_estimate: Int,
  first_send: MonotonicTime,
  // How much of the burst was in use after the last send, in millionths of a byte.
  used: Int,
}

pub spec fn Allowance.is_valid(self) -> Bool {
  @rate >= 0
    and 0 <= @used <= @burst * micros_per_second
    and @round_trip > 0
    and @max_estimate >= @rate
    and (@max_estimate + 1 - @rate) * @round_trip > @burst * micros_per_second
}

// What it is once `size` bytes have been sent, `gap` after the last. It's no longer valid if those
// were too many.
pub spec fn Allowance.after(self, size: Int, gap: Duration) -> Allowance {
  Allowance { ..self, used: max(@used - @rate * gap.micros(), 0) + size * micros_per_second }
}

// Over a round trip or more, what the allowance lets through can't be rated above its maximum.
proof fn stays_under_max_estimate(allowance: Allowance, bytes: Int, micros: Int, rate: Int) {
  require allowance.is_valid() and micros >= allowance.round_trip
  require (bytes - allowance.burst) * micros_per_second <= allowance.rate * micros
  require rate * micros <= bytes * micros_per_second

  claim rate <= allowance.max_estimate
}

// Whether everything was sent within the allowance, so that no sample to come can pass its maximum.
//
// A message's send rate is measured over at least a round trip, which keeps it under the maximum.
// Those that left before any acknowledgment are the exception, and for them the acknowledgments'
// own rate is measured from the first send.
pub spec fn Flight.has_kept_to(self, allowance: Allowance) -> Bool {
  if not allowance.is_valid() { return false }
  if not @has_sent() { return true }

  lowest_lead = @newest_sent.lead(allowance.rate) - allowance.used
  lowest_lead <= allowance.first_lead()
    and @newest_sent.is_within(allowance, lowest_lead)
    and @newest_acked.is_within(allowance, lowest_lead)
    and @newest_acked.at <= @newest_sent.at
    and (if @delivered == 0 {
      @delivered_at == allowance.first_send and @newest_acked.at == allowance.first_send
    } else {
      (@delivered_at - @newest_acked.at).micros() >= allowance.round_trip
    })
    and every _, message in @messages {
      message.point.is_within(allowance, lowest_lead)
        and message.point.at <= @newest_sent.at
        and ((message.send_rate else 0) <= allowance.max_estimate
          or message.ack_before == allowance.first_send)
    }
}

spec fn Allowance.first_lead(self) -> Int {
  0 - @rate * (@first_send - MonotonicTime.distant_past()).micros()
}

spec fn SendPoint.is_within(self, allowance: Allowance, lowest_lead: Int) -> Bool {
  @at >= allowance.first_send
    and lowest_lead <= @lead(allowance.rate)
    and @lead(allowance.rate) <= allowance.first_lead() + allowance.burst * micros_per_second
}

pub proof fn send_keeps_to(
  allowance: Allowance,
  before: Flight,
  after: Flight,
  id: Int,
  size: MessageSize,
  at: MonotonicTime,
) {
  spec gap = at - (before.last_send() else allowance.first_send)
  spec next = allowance.after(size, gap)

  require before.has_kept_to(allowance) and after.follows_send(before, id, size, at)
  require next.is_valid() and if before.has_sent() { gap >= 0s } else { gap == 0s }

  claim after.has_kept_to(next)

  spec lead = after.newest_sent.lead(allowance.rate)
  if before.has_sent() {
    // The lead grows by the message's size, less what the rate allows in the gap.
    prove gap == after.newest_sent.at - before.newest_sent.at
    prove after.newest_sent.sent == before.newest_sent.sent + size
    prove lead
      == before.newest_sent.lead(allowance.rate)
        + size * micros_per_second
        - allowance.rate * gap.micros()
    if before.delivered > 0 and after.messages.get(id)?.send_rate is some(rate) {
      spec since = after.newest_acked
      spec elapsed = (max(at, after.delivered_at) - since.at).micros()
      stays_under_max_estimate(allowance, after.newest_sent.sent - since.sent, elapsed, rate)
    }
  }
}

proof fn ack_keeps_to(
  allowance: Allowance,
  before: Flight,
  after: Flight,
  id: Int,
  at: MonotonicTime,
  rate: Rate?,
) {
  require before.has_kept_to(allowance) and after.follows_ack(before, id, at, rate)
  require before.has_no_ack_after(at)
  require before.sent_at(id) is some(sent_at) and (at - sent_at).micros() >= allowance.round_trip

  claim after.has_kept_to(allowance)
  claim (rate else 0) <= allowance.max_estimate

  prove after.has_kept_to(allowance)

  if rate is some(shown) and before.messages.get(id)?.ack_before == allowance.first_send {
    spec newest = after.newest_acked
    spec elapsed = (at - allowance.first_send).micros()

    // No byte is both delivered and in flight.
    prove after.delivered + after.bytes_through(newest.sent) <= newest.sent

    // All that's been delivered left within the allowance, between the first send and now.
    prove after.delivered <= newest.sent
    prove (newest.sent - allowance.burst) * micros_per_second
      <= allowance.rate * (newest.at - allowance.first_send).micros()
    stays_under_max_estimate(allowance, after.delivered, elapsed, shown)
  }
}
