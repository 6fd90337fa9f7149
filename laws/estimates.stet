// Laws on the delivery rate and the round trip.

part of proved

// If each message leaves no sooner after the last than `limit` allows, the estimate never passes
// `limit`, whenever and in whatever order the acknowledgments come.
pub fn rate_when_sent_within(settings: Settings, limit: Rate, events: [Event]) -> Int {
  claim result <= limit

  var pacer = Pacer(settings), last_send: MonotonicTime? = none
  for event in events {
    invariant pacer.path.delivery_rate.highest <= limit and pacer.path.flight.was_sent_within(limit)
    invariant last_send == pacer.path.flight.last_send()

    :send(_, size, at) = event else {
      _ = report(edit pacer, event)
      if event is :path_change { last_send = none }
      continue
    }

    is_too_soon = last_send is some(last)
      and i128(size) * micros_per_second > i128(limit) * (at - last).micros()
    if not is_too_soon and report(edit pacer, event) { last_send = at }
  }

  pacer.model().delivery_rate
}

// The sender may send any way that it likes, as long as on each path it's never more than `burst`
// bytes ahead of `limit`. If no round trip is under `round_trip`, the estimate never passes `limit`
// plus one burst in that time, whenever and in whatever order the acknowledgments come.
pub fn rate_when_sent_in_bursts(
  settings: Settings,
  limit: Rate,
  burst: ByteCount,
  round_trip: Duration,
  events: [Event],
) -> Int {
  require round_trip > 0s
  spec max_estimate = limit + burst * micros_per_second / round_trip.micros()

  claim result <= max_estimate

  var pacer = Pacer(settings), sent_at = Map<Int, MonotonicTime>(), last_send: MonotonicTime? = none

  // How far the sender is ahead of `limit`, in millionths of a byte.
  var used: i128 = 0

  // When the first message on this path left, once there's been one.
  var first_send = MonotonicTime.distant_past()
  for event in events {
    spec flight = pacer.path.flight
    spec allowance = Allowance {
      rate: limit,
      burst,
      round_trip: round_trip.micros(),
      max_estimate,
      first_send,
      used,
    }

    invariant pacer.path.delivery_rate.highest <= max_estimate and flight.has_kept_to(allowance)
    invariant last_send == flight.last_send()
    invariant every id: Int {
      flight.sent_at(id) is none or flight.sent_at(id) == sent_at.get(id)
    }

    match event {
      :send(id, size, at) => {
        if last_send is none { first_send = at }
        gap = at - (last_send else first_send)
        if gap < 0s { continue }
        ahead = max(used - i128(limit) * gap.micros(), 0) + i128(size) * micros_per_second
        if ahead > i128(burst) * micros_per_second { continue }
        pacer.record_send(id, size, at) catch _ { continue }
        spec begun = Allowance { ..allowance, first_send }
        proof send_keeps_to(begun, flight, pacer.path.flight, id, size, at)
        used = ahead
        last_send = at
        sent_at[id] = at
      }
      :ack(id, at, _) => {
        if sent_at.get(id) is some(sent) and at - sent < round_trip { continue }
        _ = report(edit pacer, event)
      }
      :path_change => {
        pacer.record_path_change()
        used = 0
        last_send = none
      }
      else => _ = report(edit pacer, event)
    }
  }

  pacer.model().delivery_rate
}

// The sender runs dry, and then sends more in `resumed`, until one of those new messages is
// acknowledged or the path changes. Whatever happens next, acknowledging one of them or an earlier
// one doesn't lower the estimate. Those are all the messages whose samples take in the lull.
pub fn idleness_never_lowers_rate(
  edit pacer: Pacer,
  resumed: [Event],
  events: [Event],
  id: Int,
  at: MonotonicTime,
  is_marked: Bool,
) -> Bool {
  claim result

  rate = pacer.model().delivery_rate
  pacer.record_idle()
  var first_new_id: Int? = none
  for event in resumed {
    spec flight = pacer.path.flight

    invariant flight.has_just_paused() and flight.has_paused_before(first_new_id)
    invariant first_new_id is not some(first) or (pacer.last_id is some(last) and first <= last)
    invariant every last: Int { flight.is_limited_through(last) }
    invariant pacer.path.delivery_rate.highest >= rate

    if event is :path_change { continue }
    if event is :ack(acked, _, _) and first_new_id is some(first) and acked >= first { continue }
    if report(edit pacer, event) and event is :send(sent, _, _) and first_new_id is none {
      first_new_id = sent
    }
  }

  if pacer.model().delivery_rate < rate { return false }
  if not pacer.is_in_flight(id) { return true }
  for event in events {
    invariant pacer.path.flight.is_limited_through(id)
    invariant pacer.last_id is some(last) and id <= last

    _ = report(edit pacer, event)
  }

  before = pacer.model().delivery_rate
  _ = report(edit pacer, :ack(id, at, is_marked))
  pacer.model().delivery_rate >= before
}

// If the last acknowledgment comes at `end`, the round trip that's shown is the lowest of those
// that ended on this path in the ten seconds up to it.
pub fn round_trip_is_lowest_recent(
  settings: Settings,
  events: [Event],
  end: MonotonicTime,
) -> Bool {
  claim result

  since = end - 10s
  var pacer = Pacer(settings), sent_at = Map<Int, MonotonicTime>()
  var lowest: Duration? = none, has_reached_end = false
  for event in events {
    spec flight = pacer.path.flight
    spec round_trips = pacer.path.round_trips

    invariant every id: Int {
      flight.sent_at(id) is none or flight.sent_at(id) == sent_at.get(id)
    }

    invariant lowest is not some(low)
      or (pacer.last_ack >= since and round_trips.has_as_low(low, since))
    invariant every low: Duration {
      (lowest is some(least) and least < low) or round_trips.has_none_under(low, since)
    }

    invariant not has_reached_end
      or (lowest is not none and pacer.last_ack == end and round_trips.is_fresh_at(end))

    match event {
      :send(id, _, at) => if report(edit pacer, event) { sent_at[id] = at }
      :ack(id, at, is_marked) => {
        if at > end { continue }
        was_in_flight = pacer.record_ack(id, at, is_marked) catch _ { continue }
        if not was_in_flight or at < since { continue }
        sent = sent_at.get(id) else return false
        lowest = min(lowest else at - sent, at - sent)
        has_reached_end = at == end
      }
      :path_change => {
        pacer.record_path_change()
        lowest = none
        has_reached_end = false
      }
      else => _ = report(edit pacer, event)
    }
  }

  if not has_reached_end { return true }
  proof lowest_is(pacer.path.round_trips, lowest else 0s, end)
  pacer.model().round_trip == lowest
}
