// Tracks the messages in flight, and turns each acknowledgment into a sample of the path.
//
// A sample covers about one round trip of data: what followed the newest message that had been
// acknowledged when this one left. Its rate is the lower of how fast that data was sent and how
// fast acknowledgments came, since acknowledgments can be held up and then arrive together.

part bursts

import ./rates { ByteCount, MessageSize, Rate, micros_per_second, rate_of }

// Where the sender stood just after a message left.
type SendPoint { at: MonotonicTime, sent: ByteCount, pauses: Int }

type Message {
  size: MessageSize,
  point: SendPoint,
  was_quiet: Bool,
  // The bytes in flight just after it left, and all that had been lost by then.
  flight: ByteCount,
  lost_before: ByteCount,
  // The rest say where its sample begins. The very first message has no send rate.
  send_rate: Rate?,
  pauses_before: Int,
  delivered_before: ByteCount,
  ack_before: MonotonicTime,
}

pub data Sample {
  size: MessageSize,
  sent_at: MonotonicTime,
  acked_at: MonotonicTime,
  // None if there was nothing to measure it over.
  rate: Rate?,
  // The sender paused or was in a quiet spell, so the path may be faster than `rate`.
  is_limited: Bool,
  // Nothing else was in flight when the message left, so it met no queue of the sender's making.
  was_alone: Bool,
  // A round ends when a message that was sent during it is acknowledged, or it has run too long.
  ends_round: Bool,
} where sent_at <= acked_at

pub data Loss {
  // The bytes that were in flight just after the message left.
  flight: ByteCount,
  // The bytes that have been lost since then, its own included. Later messages count too, so this
  // can be more than `flight`.
  toll: ByteCount,
  // What the toll is a share of. It's the bytes that have been acknowledged or lost since then, or
  // `flight` if that's more. The later a loss is reported, the more of both there have been.
  traffic: ByteCount,
} where toll <= traffic

pub type Flight {
  pub readonly bytes: ByteCount,
  messages: Map<Int, Message>,
  newest_sent: SendPoint,
  newest_acked: SendPoint,
  delivered: ByteCount,
  // When `delivered` last grew, or else when the first message left. Samples are timed from here.
  pub readonly delivered_at: MonotonicTime,
  lost: ByteCount,
  sent_before_round: ByteCount,
  round_began: MonotonicTime,
  pauses: Int,
}
  claim @bytes == @messages.values().sum(message => message.size)
  claim @newest_sent.sent > 0 or @delivered_at == MonotonicTime.distant_past()
  claim @bytes + @delivered + @lost <= @newest_sent.sent and @newest_acked.sent <= @newest_sent.sent
  claim @newest_acked.pauses <= @pauses
  claim every _, message in @messages {
    0 < message.point.sent <= @newest_sent.sent
      and message.delivered_before <= @delivered
      and message.lost_before <= @lost
      and message.pauses_before <= @pauses
      and message.point.pauses <= @pauses
  }
  // No byte is counted twice, so no more is delivered than was sent up to the newest acknowledged.
  claim every sent: ByteCount {
    sent < @newest_acked.sent or @delivered + @bytes_through(sent) <= sent
  }

pub fn Flight.new() -> Flight {
  start = SendPoint { at: MonotonicTime.distant_past(), sent: 0, pauses: 0 }
  Flight {
    bytes: 0,
    messages: Map(),
    newest_sent: start,
    newest_acked: start,
    delivered: 0,
    delivered_at: start.at,
    lost: 0,
    sent_before_round: 0,
    round_began: start.at,
    pauses: 0,
  }
}

pub fn Flight.has_sent(self) -> Bool { @newest_sent.sent > 0 }

// When a message was sent, or none if it isn't in flight.
pub fn Flight.sent_at(self, id: Int) -> MonotonicTime? { @messages.get(id)?.point.at }

// The mean size of the messages in flight, if there are any.
pub fn Flight.mean_size(self) -> MessageSize? {
  if @messages.is_empty() { return none }
  MessageSize.of(@bytes / @messages.size) else panic("a mean is within the range of sizes")
}

// The bytes in flight beyond all that have been sent since the newest acknowledged message. They've
// been overtaken, so they're lost or their acknowledgments are late, and they aren't in a queue.
pub fn Flight.overtaken(self) -> ByteCount {
  if @delivered == 0 { return 0 }
  max(@bytes - (@newest_sent.sent - @newest_acked.sent), 0)
}

// `is_quiet` says that it's a quiet spell, when the sender keeps well under the path's rate.
pub fn Flight.send(
  edit self,
  id: Int,
  size: MessageSize,
  at: MonotonicTime,
  is_quiet: Bool = false,
) {
  proved require @sent_at(id) is none
  claim every limit: Rate {
    if (old self).was_sent_within(limit) and (old self).has_waited(size, at, limit) {
      @was_sent_within(limit)
    }
  }

  claim @follows_send(old self, id, size, at)

  sent = @newest_sent.sent.checked_add(size) else panic("under 2^63 bytes are ever sent")
  point = SendPoint { at, sent, pauses: @pauses }
  is_first = not @has_sent()
  if is_first {
    @newest_acked = SendPoint { ..point, pauses: @newest_acked.pauses }
    @delivered_at = at
  }

  // A send may be reported after an acknowledgment that came later. Going by `at` alone, its sample
  // could then cover just one burst, and put no limit on a bunch of acknowledgments.
  since = @newest_acked
  elapsed = max(at, @delivered_at) - since.at
  send_rate: Rate? = if is_first { none } else { rate_of(point.sent - since.sent, elapsed) }
  prove every limit: Rate {
    if not is_first and (old self).has_waited(size, at, limit) {
      point.lead(limit) <= @newest_sent.lead(limit)
    }
  }

  prove every limit: Rate {
    if send_rate is some(rate) and point.lead(limit) <= since.lead(limit) { rate <= limit }
  } by {
    prove limit * (at - since.at).micros() <= limit * elapsed.micros()
    prove (point.sent - since.sent) * micros_per_second <= limit * elapsed.micros()
  }

  @messages[id] = Message {
    size,
    point,
    was_quiet: is_quiet,
    flight: @bytes + size,
    lost_before: @lost,
    send_rate,
    pauses_before: since.pauses,
    delivered_before: @delivered,
    ack_before: @delivered_at,
  }

  @bytes += size
  @newest_sent = point
}

// Notes that the sender has no data. That limits the samples of the messages in flight, and of
// those that are sent until one from after the pause has been acknowledged.
pub fn Flight.pause(edit self) { @pauses += 1 }

pub fn Flight.acknowledge(
  edit self,
  id: Int,
  at: MonotonicTime,
  longest_round: Duration,
) -> Sample? {
  proved require @sent_at(id) is not some(sent_at) or sent_at <= at
  claim if result is some(sample) { @follows_ack(old self, id, at, sample.rate) }
  claim if result is some(sample) {
    sample.ends_round == (old self).would_end_round(id, at, longest_round)
  }

  claim every allowance: Allowance {
    if (old self).has_kept_to(allowance)
        and (old self).has_no_ack_after(at)
        and result is some(sample)
        and (at - sample.sent_at).micros() >= allowance.round_trip {
      @has_kept_to(allowance) and (sample.rate else 0) <= allowance.max_estimate
    }
  } by {
    ack_keeps_to(allowance, old self, self, id, at, result?.rate)
  }

  message = try @messages.swap_remove(id)
  @bytes -= message.size
  @delivered += message.size
  @delivered_at = at
  if message.point.sent > @newest_acked.sent { @newest_acked = message.point }

  ends_round = message.point.sent > @sent_before_round or at - @round_began >= longest_round
  if ends_round {
    @sent_before_round = @newest_sent.sent
    @round_began = at
  }

  Sample {
    size: message.size,
    sent_at: message.point.at,
    acked_at: at,
    rate: message.delivery_rate(@delivered, at),
    is_limited: message.was_quiet or message.pauses_before != @pauses,
    was_alone: message.flight == message.size,
    ends_round,
  }
}

fn Message.delivery_rate(self, delivered: ByteCount, at: MonotonicTime) -> Rate? {
  proved require delivered >= @delivered_before

  send_rate = try @send_rate
  if at <= @ack_before { return none }
  min(send_rate, rate_of(delivered - @delivered_before, at - @ack_before))
}

// Returns none if the message wasn't in flight.
pub fn Flight.lose(edit self, id: Int) -> Loss? {
  message = try @messages.swap_remove(id)
  @bytes -= message.size
  @lost += message.size
  toll = @lost - message.lost_before
  traffic = max(message.flight, toll + (@delivered - message.delivered_before))
  Loss { flight: message.flight, toll, traffic }
}

// The rest is for proofs.

// A message's size, or none if it isn't in flight.
pub spec fn Flight.size_of(self, id: Int) -> Int? { @messages.get(id)?.size }

// Whether a message is in flight, and its sample won't be limited.
pub spec fn Flight.is_busy(self, id: Int) -> Bool {
  @messages.get(id) is some(message) and not message.was_quiet and message.pauses_before == @pauses
}

// Whether a message is in flight, and acknowledging it at `at` would end the round.
//
// This restates the rule in `acknowledge`, whose claim is checked against it. So neither may call
// the other.
pub fn Flight.would_end_round(self, id: Int, at: MonotonicTime, longest_round: Duration) -> Bool {
  @messages.get(id) is some(message)
    and (message.point.sent > @sent_before_round or at - @round_began >= longest_round)
}

// Whether a message is in flight, and losing it now would show this flight and toll, with
// `acked` bytes acknowledged since it left.
pub spec fn Flight.would_lose(self, id: Int, flight: Int, toll: Int, acked: Int) -> Bool {
  @messages.get(id) is some(message)
    and message.flight == flight
    and @delivered - message.delivered_before == acked
    and @lost - message.lost_before + message.size == toll
}

// Whether every sample of the messages up to `last_id` will be limited.
pub spec fn Flight.is_limited_through(self, last_id: Int) -> Bool {
  every id, message in @messages { id > last_id or message.pauses_before < @pauses }
}

// Whether a message that's sent now will have a limited sample.
pub spec fn Flight.has_just_paused(self) -> Bool { @newest_acked.pauses < @pauses }

// Whether every message in flight, up to but not including `first_new_id`, left before a pause.
pub spec fn Flight.has_paused_before(self, first_new_id: Int?) -> Bool {
  every id, message in @messages {
    message.point.pauses < @pauses or (first_new_id is some(first) and id >= first)
  }
}

pub spec fn Flight.last_send(self) -> MonotonicTime? {
  if @has_sent() { @newest_sent.at } else { none }
}

pub spec fn Flight.has_no_ack_after(self, at: MonotonicTime) -> Bool {
  @delivered == 0 or @delivered_at <= at
}

// Whether a message at `at` would keep to `limit`.
pub spec fn Flight.has_waited(self, size: Int, at: MonotonicTime, limit: Int) -> Bool {
  @last_send() is not some(last) or size * micros_per_second <= limit * (at - last).micros()
}

// Whether all the data that a sample may yet cover was sent no faster than `limit`.
pub spec fn Flight.was_sent_within(self, limit: Int) -> Bool {
  @newest_sent.lead(limit) <= @newest_acked.lead(limit) and every _, message in @messages {
    @newest_sent.lead(limit) <= message.point.lead(limit)
      and (message.send_rate is not some(rate) or rate <= limit)
  }
}

// How far the sender was ahead of a steady rate. It never grows while the sender keeps to that
// rate.
spec fn SendPoint.lead(self, rate: Int) -> Int {
  @sent * micros_per_second - rate * (@at - MonotonicTime.distant_past()).micros()
}

spec fn Flight.bytes_through(self, sent: Int) -> Int {
  @messages.values().sum(message => if message.point.sent <= sent { message.size } else { 0 })
}

// What a send changes of all that a rate is worked out from.
pub spec fn Flight.follows_send(
  self,
  before: Flight,
  id: Int,
  size: Int,
  at: MonotonicTime,
) -> Bool {
  message = @messages.get(id) else return false
  is_first = not before.has_sent()
  (every other, each in @messages { other == id or before.messages.get(other) == each })
    and @delivered == before.delivered
    and @delivered_at == (if is_first { at } else { before.delivered_at })
    and @newest_sent.at == at
    and @newest_sent.sent == before.newest_sent.sent + size
    and @newest_acked.at == (if is_first { at } else { before.newest_acked.at })
    and @newest_acked.sent == (if is_first { @newest_sent.sent } else { before.newest_acked.sent })
    and message.point == @newest_sent
    and message.ack_before == @delivered_at
    and (message.send_rate is not some(rate)
      or rate * (max(at, @delivered_at) - @newest_acked.at).micros()
        <= (@newest_sent.sent - @newest_acked.sent) * micros_per_second)
}

// The same for an acknowledgment, whose sample showed `rate`.
pub spec fn Flight.follows_ack(
  self,
  before: Flight,
  id: Int,
  at: MonotonicTime,
  rate: Rate?,
) -> Bool {
  message = before.messages.get(id) else return false
  (every other, each in @messages { before.messages.get(other) == each })
    and @delivered > 0
    and @delivered_at == at
    and @newest_sent == before.newest_sent
    and (@newest_acked == message.point or @newest_acked == before.newest_acked)
    and (rate is not some(shown)
      or (shown <= (message.send_rate else 0)
        and at > message.ack_before
        and shown * (at - message.ack_before).micros() <= @delivered * micros_per_second))
}

pub proof fn no_bytes_without_messages(flight: Flight) {
  require every id: Int { flight.sent_at(id) is none }

  claim flight.bytes == 0

  if flight.messages.keys().first() is some(id) { prove flight.sent_at(id) is not none }
}
