// The rules that span many calls. Each function makes those calls on a real Pacer, and its claim is
// proved for every run. The package's users can't import this file.

import ./core/flight { Allowance, no_bytes_without_messages, send_keeps_to }
import ./core/rates { ByteCount, MessageSize, Pace, Rate, max_rate, micros_per_second }
import ./core/round_trips { lowest_is }
import ./pacer { Model, Pacer, Settings }

// Any report at all, including one that's refused. An acknowledgment says whether it's marked.
pub type Event =
  | send(Int, Int, MonotonicTime)
  | ack(Int, MonotonicTime, Bool)
  | loss(Int)
  | idle
  | path_change

// Returns false if the report was refused.
pub fn report(edit pacer: Pacer, event: Event) -> Bool {
  claim if event is not :send(_, _, _) { pacer.schedule == (old pacer).schedule }
  claim if event is not :ack(_, _, _) | :path_change {
    pacer.path.delivery_rate.highest == (old pacer).path.delivery_rate.highest
  }

  match event {
    :send(id, size, at) => pacer.record_send(id, size, at) catch _ { return false }
    :ack(id, at, is_marked) => _ = pacer.record_ack(id, at, is_marked) catch _ { return false }
    :loss(id) => pacer.record_loss(id)
    :idle => pacer.record_idle()
    :path_change => pacer.record_path_change()
  }

  true
}

pub fn departures_never_go_backward(
  edit pacer: Pacer,
  now: MonotonicTime,
  events: [Event],
  later: MonotonicTime,
) -> Bool {
  claim if now <= later { result }

  first = pacer.next_departure(now) else return true
  for event in events {
    invariant first <= max(now, pacer.schedule.due)

    _ = report(edit pacer, event)
  }

  second = pacer.next_departure(later) else return true
  first <= second
}

// After any history, a sender that keeps to its departure times from `start` to `end` sends no more
// than one burst, plus what its highest pace allows in that time. So at one instant, it's one
// burst.
pub fn bytes_sent_on_time(
  settings: Settings,
  history: [Event],
  events: [Event],
  start: MonotonicTime,
  end: MonotonicTime,
  highest_pace: Int,
) -> Int {
  require start <= end < MonotonicTime.distant_future() and highest_pace >= 0
  spec burst = settings.burst_messages * settings.max_message_size

  claim (result - burst) * micros_per_second <= highest_pace * (end - start).micros()

  var pacer = Pacer(settings), sent = 0
  for event in history { _ = report(edit pacer, event) }

  for event in events {
    spec schedule = pacer.schedule

    invariant sent == 0
      or (start <= schedule.last_send <= end
        and schedule.pace <= highest_pace
        and schedule.credit >= 0)
    invariant sent == 0
      or (sent - burst) * micros_per_second + schedule.credit
        <= highest_pace * (schedule.last_send - start).micros()

    :send(_, size, at) = event else {
      _ = report(edit pacer, event)
      continue
    }

    if not (start <= at <= end)
        or pacer.next_departure(at) != at
        or pacer.model().pacing_rate > highest_pace {
      continue
    }

    if not report(edit pacer, event) { continue }

    // The credit that was earned since the last send is no more than the bound has grown by.
    spec gap = (at - schedule.last_send).micros()
    prove (pacer.schedule.credit + size * micros_per_second)
      <= schedule.credit + schedule.pace * gap

    // After the first message, that credit was earned at a pace that the bound covers.
    prove if sent != 0 { schedule.pace * gap <= highest_pace * gap }

    // The first message is paid for by the burst alone, and the bound is never below that.
    prove highest_pace * (at - start).micros() >= 0
    prove highest_pace * (at - start).micros()
      == highest_pace * (schedule.last_send - start).micros() + highest_pace * gap
    prove pacer.schedule.last_send == at
      and pacer.schedule.credit + size * micros_per_second <= burst * micros_per_second
    sent += size
  }

  sent
}

// The two laws above would hold if no message were ever let out. But after a send that's on time,
// the next departure is no further off than that message takes at the pace.
pub fn wait_is_at_most_one_message(
  settings: Settings,
  history: [Event],
  id: Int,
  size: Int,
  at: MonotonicTime,
) -> Bool {
  claim result

  var pacer = Pacer(settings)
  for event in history { _ = report(edit pacer, event) }
  if pacer.next_departure(at) != at or not report(edit pacer, :send(id, size, at)) { return true }

  departure = pacer.next_departure(at) else return true
  pace = pacer.model().pacing_rate
  i128(pace) * ((departure - at).micros() - 1) < size * micros_per_second
}

// That law would hold however low the pace was. But it's never under the size of the last message
// that was acknowledged on this path, over that message's round trip, leaving out any that took no
// time.
pub fn pace_is_never_under_floor(settings: Settings, events: [Event]) -> Bool {
  claim result

  var pacer = Pacer(settings), sent_at = Map<Int, MonotonicTime>(), sizes = Map<Int, Int>()
  var floor: i128 = 0
  for event in events {
    spec flight = pacer.path.flight

    invariant pacer.path.pace_floor == floor
    invariant every id: Int {
      flight.sent_at(id) is none
        or (flight.sent_at(id) == sent_at.get(id) and flight.size_of(id) == sizes.get(id))
    }

    match event {
      :send(id, size, at) => if report(edit pacer, event) {
        sent_at[id] = at
        sizes[id] = size
      }
      :ack(id, at, is_marked) => {
        was_in_flight = pacer.record_ack(id, at, is_marked) catch _ { continue }
        if not was_in_flight { continue }
        sent = sent_at.get(id) else return false
        size = sizes.get(id) else return false
        if at > sent {
          floor = min(i128(size) * micros_per_second / (at - sent).micros(), max_rate)
        }
      }
      :path_change => {
        pacer.record_path_change()
        floor = 0
      }
      else => _ = report(edit pacer, event)
    }
  }

  pacer.model().pacing_rate >= floor
}

// One message's send and acknowledgment, and all that's reported in between.
pub data Trip {
  id: Int,
  size: Int,
  sent_at: MonotonicTime,
  meanwhile: List<Event>,
  acked_at: MonotonicTime,
  is_marked: Bool = false,
}

// Returns false if the send or the acknowledgment was refused or ignored.
fn report_trip(edit pacer: Pacer, trip: Trip) -> Bool {
  spec micros = (trip.acked_at - trip.sent_at).micros()

  claim if result and micros > 0 {
    pacer.path.pace_floor * micros <= trip.size * micros_per_second
      and (pacer.path.pace_floor == max_rate
        or (pacer.path.pace_floor + 1) * micros > trip.size * micros_per_second)
  }

  if not report(edit pacer, :send(trip.id, trip.size, trip.sent_at)) { return false }
  for event in trip.meanwhile {
    spec flight = pacer.path.flight

    invariant pacer.last_id is some(last) and trip.id <= last
    invariant flight.sent_at(trip.id) is none
      or (flight.sent_at(trip.id) == trip.sent_at and flight.size_of(trip.id) == trip.size)

    _ = report(edit pacer, event)
  }

  pacer.record_ack(trip.id, trip.acked_at, trip.is_marked) catch _ { false }
}

// A path that answers never looks hung. Whatever was lost before, once a message has been
// acknowledged, another of its size holds the sender up for at most two of its round trips. It
// would be one, but rates are rounded down. Even at the highest rate, a message can take 5 us.
pub fn wait_is_at_most_two_round_trips(edit pacer: Pacer, trip: Trip, next_id: Int) -> Bool {
  require trip.sent_at < trip.acked_at

  claim result

  if not report_trip(edit pacer, trip) { return true }
  at = pacer.next_departure(trip.acked_at) else return true
  if not report(edit pacer, :send(next_id, trip.size, at)) { return true }

  departure = pacer.next_departure(at) else return true
  round_trip = trip.acked_at - trip.sent_at
  proof wait_at_floor(
    pacer.schedule.pace,
    pacer.path.pace_floor,
    trip.size,
    round_trip,
    departure - at,
  )
  departure - at <= max(2 * round_trip, 5us)
}

proof fn wait_at_floor(
  pace: Pace,
  floor: Int,
  size: MessageSize,
  round_trip: Duration,
  wait: Duration,
) {
  spec cost = size * micros_per_second

  require pace >= floor and pace * (wait.micros() - 1) < cost
  require round_trip > 0s and (floor == max_rate or (floor + 1) * round_trip.micros() > cost)

  claim wait.micros() <= max(2 * round_trip.micros(), 5)
}

// Nor does the floor flood a slow path. If a message of any size took as long as `path_rate` needs
// to carry it, then after the start, only speeding up outruns both that rate and the estimate.
pub fn floor_never_outruns_path(edit pacer: Pacer, trip: Trip, path_rate: Pace) -> Bool {
  spec micros = (trip.acked_at - trip.sent_at).micros()

  claim if trip.size * micros_per_second <= path_rate * micros
      and pacer.path.cycle.has_filled_path {
    result
  }

  if not report_trip(edit pacer, trip) { return true }
  model = pacer.model()
  model.phase is :starting | :speeding_up
    or model.pacing_rate <= max(path_rate, model.delivery_rate)
}

// If each message leaves no sooner after the last than `limit` allows, the estimate never passes
// `limit`, whenever and in whatever order the acknowledgments come.
pub fn rate_when_sent_within(settings: Settings, limit: Rate, events: [Event]) -> Int {
  claim result <= limit

  var pacer = Pacer(settings), last_send: MonotonicTime? = none
  for event in events {
    invariant pacer.path.delivery_rate.highest <= limit and pacer.path.flight.was_sent_within(limit)
    invariant last_send == pacer.path.flight.last_send()

    :send(_, size, at) = event else {
      _ = report(edit pacer, event)
      if event is :path_change { last_send = none }
      continue
    }

    is_too_soon = last_send is some(last)
      and i128(size) * micros_per_second > i128(limit) * (at - last).micros()
    if not is_too_soon and report(edit pacer, event) { last_send = at }
  }

  pacer.model().delivery_rate
}

// The sender may send any way that it likes, as long as on each path it's never more than `burst`
// bytes ahead of `limit`. If no round trip is under `round_trip`, the estimate never passes `limit`
// plus one burst in that time, whenever and in whatever order the acknowledgments come.
pub fn rate_when_sent_in_bursts(
  settings: Settings,
  limit: Rate,
  burst: ByteCount,
  round_trip: Duration,
  events: [Event],
) -> Int {
  require round_trip > 0s
  spec max_estimate = limit + burst * micros_per_second / round_trip.micros()

  claim result <= max_estimate

  var pacer = Pacer(settings), sent_at = Map<Int, MonotonicTime>(), last_send: MonotonicTime? = none

  // How far the sender is ahead of `limit`, in millionths of a byte.
  var used: i128 = 0

  // When the first message on this path left, once there's been one.
  var first_send = MonotonicTime.distant_past()
  for event in events {
    spec flight = pacer.path.flight
    spec allowance = Allowance {
      rate: limit,
      burst,
      round_trip: round_trip.micros(),
      max_estimate,
      first_send,
      used,
    }

    invariant pacer.path.delivery_rate.highest <= max_estimate and flight.has_kept_to(allowance)
    invariant last_send == flight.last_send()
    invariant every id: Int {
      flight.sent_at(id) is none or flight.sent_at(id) == sent_at.get(id)
    }

    match event {
      :send(id, size, at) => {
        if last_send is none { first_send = at }
        gap = at - (last_send else first_send)
        if gap < 0s { continue }
        ahead = max(used - i128(limit) * gap.micros(), 0) + i128(size) * micros_per_second
        if ahead > i128(burst) * micros_per_second { continue }
        pacer.record_send(id, size, at) catch _ { continue }
        spec begun = Allowance { ..allowance, first_send }
        proof send_keeps_to(begun, flight, pacer.path.flight, id, size, at)
        used = ahead
        last_send = at
        sent_at[id] = at
      }
      :ack(id, at, _) => {
        if sent_at.get(id) is some(sent) and at - sent < round_trip { continue }
        _ = report(edit pacer, event)
      }
      :path_change => {
        pacer.record_path_change()
        used = 0
        last_send = none
      }
      else => _ = report(edit pacer, event)
    }
  }

  pacer.model().delivery_rate
}

// The sender runs dry, and then sends more in `resumed`, until one of those new messages is
// acknowledged or the path changes. Whatever happens next, acknowledging one of them or an earlier
// one doesn't lower the estimate. Those are all the messages whose samples take in the lull.
pub fn idleness_never_lowers_rate(
  edit pacer: Pacer,
  resumed: [Event],
  events: [Event],
  id: Int,
  at: MonotonicTime,
  is_marked: Bool,
) -> Bool {
  claim result

  rate = pacer.model().delivery_rate
  pacer.record_idle()
  var first_new_id: Int? = none
  for event in resumed {
    spec flight = pacer.path.flight

    invariant flight.has_just_paused() and flight.has_paused_before(first_new_id)
    invariant first_new_id is not some(first) or (pacer.last_id is some(last) and first <= last)
    invariant every last: Int { flight.is_limited_through(last) }
    invariant pacer.path.delivery_rate.highest >= rate

    if event is :path_change { continue }
    if event is :ack(acked, _, _) and first_new_id is some(first) and acked >= first { continue }
    if report(edit pacer, event) and event is :send(sent, _, _) and first_new_id is none {
      first_new_id = sent
    }
  }

  if pacer.model().delivery_rate < rate { return false }
  if not pacer.is_in_flight(id) { return true }
  for event in events {
    invariant pacer.path.flight.is_limited_through(id)
    invariant pacer.last_id is some(last) and id <= last

    _ = report(edit pacer, event)
  }

  before = pacer.model().delivery_rate
  _ = report(edit pacer, :ack(id, at, is_marked))
  pacer.model().delivery_rate >= before
}

// If the last acknowledgment comes at `end`, the round trip that's shown is the lowest of those
// that ended on this path in the ten seconds up to it.
pub fn round_trip_is_lowest_recent(
  settings: Settings,
  events: [Event],
  end: MonotonicTime,
) -> Bool {
  claim result

  since = end - 10s
  var pacer = Pacer(settings), sent_at = Map<Int, MonotonicTime>()
  var lowest: Duration? = none, has_reached_end = false
  for event in events {
    spec flight = pacer.path.flight
    spec round_trips = pacer.path.round_trips

    invariant every id: Int {
      flight.sent_at(id) is none or flight.sent_at(id) == sent_at.get(id)
    }

    invariant lowest is not some(low)
      or (pacer.last_ack >= since and round_trips.has_as_low(low, since))
    invariant every low: Duration {
      (lowest is some(least) and least < low) or round_trips.has_none_under(low, since)
    }

    invariant not has_reached_end
      or (lowest is not none and pacer.last_ack == end and round_trips.is_fresh_at(end))

    match event {
      :send(id, _, at) => if report(edit pacer, event) { sent_at[id] = at }
      :ack(id, at, is_marked) => {
        if at > end { continue }
        was_in_flight = pacer.record_ack(id, at, is_marked) catch _ { continue }
        if not was_in_flight or at < since { continue }
        sent = sent_at.get(id) else return false
        lowest = min(lowest else at - sent, at - sent)
        has_reached_end = at == end
      }
      :path_change => {
        pacer.record_path_change()
        lowest = none
        has_reached_end = false
      }
      else => _ = report(edit pacer, event)
    }
  }

  if not has_reached_end { return true }
  proof lowest_is(pacer.path.round_trips, lowest else 0s, end)
  pacer.model().round_trip == lowest
}

// Keeps a plain record of the reports, and returns whether the pacer took each one as that record
// says it should, agreed on what was in flight, and gave a departure time whenever nothing was.
pub fn reports_agree_with_record(
  settings: Settings,
  events: [Event],
  asked: Int,
  now: MonotonicTime,
) -> Bool {
  claim result

  var pacer = Pacer(settings), in_flight = Map<Int, MonotonicTime>(), last_id: Int? = none
  var last_send = MonotonicTime.distant_past(), last_ack = MonotonicTime.distant_past()
  for event in events {
    spec flight = pacer.path.flight

    invariant pacer.schedule.max_message_size == settings.max_message_size
    invariant last_id == pacer.last_id and last_ack == pacer.last_ack
    invariant last_send == pacer.schedule.last_send
    invariant every id: Int { flight.sent_at(id) == in_flight.get(id) }

    match event {
      :send(id, size, at) => {
        is_right = 1 <= size <= settings.max_message_size
          and at >= last_send
          and (last_id is not some(last) or id > last)
        if report(edit pacer, event) != is_right { return false }
        if is_right {
          in_flight[id] = at
          last_id = id
          last_send = at
        }
      }
      :ack(id, at, _) => {
        is_right = in_flight.get(id) is not some(sent) or (at >= sent and at >= last_ack)
        if report(edit pacer, event) != is_right { return false }
        if is_right and in_flight.swap_remove(id) is not none { last_ack = at }
      }
      :loss(id) => if pacer.record_loss(id) != (in_flight.swap_remove(id) is not none) {
        return false
      }
      :idle => pacer.record_idle()
      :path_change => {
        pacer.record_path_change()
        in_flight.clear()
      }
    }
  }

  if in_flight.is_empty() {
    proof no_bytes_without_messages(pacer.path.flight)
  }

  pacer.is_in_flight(asked) == in_flight.has(asked)
    and (not in_flight.is_empty() or pacer.next_departure(now) is not none)
}

fn after_history(settings: Settings, history: [Event]) -> Pacer {
  claim result.is_valid_for(settings)

  var pacer = Pacer(settings)
  for event in history {
    invariant pacer.is_valid_for(settings)

    _ = report(edit pacer, event)
  }

  pacer
}

// The window is never above the ceiling, and the ceiling always leaves room for four full messages.
pub fn window_is_within_ceiling(settings: Settings, history: [Event]) -> Bool {
  claim result

  model = after_history(settings, history).model()
  ceiling = model.ceiling else return true
  model.window <= ceiling and ceiling >= least_ceiling(settings)
}

// With a tolerance of 100 and no marks, there's never a ceiling, and a loss leaves the phase alone.
pub fn full_tolerance_never_backs_off(settings: Settings, events: [Event]) -> Bool {
  require settings.loss_tolerance == 100

  claim result

  var pacer = Pacer(settings)
  for event in events {
    invariant pacer.is_valid_for(settings) and pacer.path.ceiling.bytes is none

    if event is :ack(_, _, true) { continue }
    phase = pacer.model().phase
    _ = report(edit pacer, event)
    if event is :loss(_) and pacer.model().phase != phase { return false }
  }

  pacer.model().ceiling is none
}

// Short of a change of path, only a busy acknowledgment that ends a round without congestion raises
// or lifts the ceiling. The two laws that follow show that congestion is always noted.
pub fn only_clear_round_raises_ceiling(edit pacer: Pacer, event: Event) -> Bool {
  spec ceiling = (old pacer).path.ceiling.bytes

  claim if has_risen(ceiling, pacer.path.ceiling.bytes) {
    ends_clear_round(old pacer, event) or event is :path_change
  }

  // Such a round always does, if there's a ceiling with any room above it.
  claim if result and event is :ack(_, _, false) and ends_clear_round(old pacer, event) {
    has_risen(ceiling, pacer.path.ceiling.bytes) or ceiling is none or ceiling == Int.max_value()
  }

  // Congestion is remembered until its round ends, and no longer.
  claim if (old pacer).path.ceiling.is_round_congested and event is not :path_change {
    pacer.path.ceiling.is_round_congested != (result and ends_round(old pacer, event))
  }

  report(edit pacer, event)
}

spec fn has_risen(before: Int?, after: Int?) -> Bool {
  before is some(was) and (after is not some(ceiling) or ceiling > was)
}

spec fn ends_round(pacer: Pacer, event: Event) -> Bool {
  event is :ack(id, at, _) and pacer.would_end_round(id, at)
}

spec fn ends_clear_round(pacer: Pacer, event: Event) -> Bool {
  event is :ack(id, at, _)
    and pacer.would_end_round(id, at)
    and pacer.path.flight.is_busy(id)
    and not pacer.path.ceiling.is_round_congested
}

// A message is sent and later lost, with any reports before and in between. Its flight, toll and
// traffic are counted here from what the model shows, and they settle the ceiling and the phase.
pub fn loss_sets_ceiling(
  settings: Settings,
  history: [Event],
  id: Int,
  size: Int,
  at: MonotonicTime,
  meanwhile: [Event],
) -> Bool {
  claim result

  var pacer = after_history(settings, history)
  if not report(edit pacer, :send(id, size, at)) { return true }
  flight = pacer.model().in_flight
  var toll: i128 = size, acked: i128 = 0
  for event in meanwhile {
    invariant pacer.is_valid_for(settings)
    invariant pacer.last_id is some(last) and id <= last
    invariant not pacer.is_in_flight(id) or pacer.path.flight.would_lose(id, flight, toll, acked)

    in_flight = pacer.model().in_flight
    _ = report(edit pacer, event)
    if event is :loss(_) { toll += in_flight - pacer.model().in_flight }
    if event is :ack(_, _, _) { acked += in_flight - pacer.model().in_flight }
  }

  spec ceiling = pacer.path.ceiling
  before = pacer.model()
  room = path_size(before) + pacer.largest_bunch()
  if not pacer.record_loss(id) { return true }
  traffic = max(toll + acked, flight)
  if settings.loss_tolerance == 100 or toll * 100 <= traffic * settings.loss_tolerance {
    // The round and the step are left alone too.
    prove pacer.path.ceiling == ceiling
    return pacer.model().ceiling == before.ceiling and pacer.model().phase == before.phase
  }

  // The law above relies on this.
  prove pacer.path.ceiling.is_round_congested
  is_heavy = toll >= heavy_toll(settings)
  var proposal = flight - toll
  if not (is_heavy and toll * 2 > traffic) { proposal = max(proposal, room) }

  // The ceiling and the phase are shown one at a time.
  prove pacer.path.ceiling.bytes is not none
  prove (pacer.path.ceiling.bytes else 0)
    == max(min(proposal, before.ceiling else Int.max_value()), least_ceiling(settings))
  spec is_path_known = path_size(before) >= known_path(settings)
  prove pacer.model().phase
    == if is_heavy and before.phase == :starting and is_path_known {
      :draining
    } else {
      before.phase
    }

  has_backed_off(before, pacer.model(), settings, proposal, may_end_start: is_heavy)
}

// A trip ends with a mark, and a copy of the pacer gets the same acknowledgment with none. The mark
// leaves the estimates and the flight as they'd have been, and settles the ceiling and the phase.
pub fn mark_sets_ceiling(settings: Settings, history: [Event], trip: Trip) -> Bool {
  claim result

  var pacer = after_history(settings, history)
  if not report(edit pacer, :send(trip.id, trip.size, trip.sent_at)) { return true }
  for event in trip.meanwhile {
    spec flight = pacer.path.flight

    invariant pacer.is_valid_for(settings)
    invariant pacer.last_id is some(last) and trip.id <= last
    invariant flight.sent_at(trip.id) is none or flight.sent_at(trip.id) == trip.sent_at

    _ = report(edit pacer, event)
  }

  ceiling = pacer.model().ceiling
  unmarked = acknowledged(pacer, trip, is_marked: false) else return true
  marked = acknowledged(pacer, trip, is_marked: true) else return false
  before = unmarked.model()
  after = marked.model()
  lowest = before.round_trip else return false
  if before.phase == :starting and not is_delayed(trip, lowest) {
    // This mark changes nothing in the model, which is shown a part at a time.
    prove after.phase == before.phase
    prove after.delivery_rate == before.delivery_rate and after.round_trip == lowest
    prove after.in_flight == before.in_flight
    prove marked.path.ceiling == unmarked.path.ceiling
    prove after.window == before.window
    return after == before
  }

  // The law on raising the ceiling relies on this.
  prove marked.path.ceiling.is_round_congested != pacer.would_end_round(trip.id, trip.acked_at)

  // The two pacers learned the same before the mark, which is shown a part at a time.
  prove after.delivery_rate == before.delivery_rate
  prove after.round_trip == lowest
  prove marked.largest_bunch() == unmarked.largest_bunch()
  prove after.phase == before.phase or after.phase == :draining

  proposal = mark_proposal(pacer, trip, unmarked)
  prove after.ceiling is not none
  prove (after.ceiling else 0)
    == max(min(proposal, ceiling else Int.max_value()), least_ceiling(settings))
  after.delivery_rate == before.delivery_rate
    and after.round_trip == lowest
    and after.in_flight == before.in_flight
    and has_backed_off(Model { ..before, ceiling }, after, settings, proposal, true)
}

fn is_delayed(trip: Trip, lowest: Duration) -> Bool {
  (trip.acked_at - trip.sent_at).micros() * 2 > lowest.micros() * 3
}

// What a mark proposes, given the pacer before the trip's acknowledgment and after it.
fn mark_proposal(before: Pacer, trip: Trip, after: Pacer) -> i128 {
  room = path_size(after.model()) + after.largest_bunch()
  ceiling = before.model().ceiling else return room
  marks = before.path.marks
  longer = max(trip.acked_at - trip.sent_at, marks.last_round_trip)
  is_queue_standing = before.would_end_round(trip.id, trip.acked_at)
    and marks.is_round_all_marked
    and (marks.last_unmarked is not some(at) or trip.acked_at - at >= 200ms)
    and i128(longer.micros()) * 32 > i128((after.model().round_trip else 0s).micros()) * 33
  if is_queue_standing { min(room, ceiling - ceiling / 8) } else { room }
}

// The law above goes by the pacer's tally of marks. Each accepted acknowledgment is counted in it,
// a round's end or a change of path begins it again, and nothing else touches it.
pub fn marks_are_tallied_by_round(edit pacer: Pacer, event: Event) -> Bool {
  spec before = (old pacer).path.marks

  claim match event {
    :ack(id, at, is_marked)
      if result
        and (old pacer).path.flight.sent_at(id) is some(sent_at) => if (old pacer).would_end_round(
          id, at,
        ) {
          pacer.path.marks.is_round_all_marked and pacer.path.marks.last_round_trip == at - sent_at
        } else {
          pacer.path.marks.is_round_all_marked == (before.is_round_all_marked and is_marked)
            and pacer.path.marks.last_round_trip == before.last_round_trip
        }
    :path_change => pacer.path.marks.is_round_all_marked and pacer.path.marks.last_round_trip == 0s
    else => pacer.path.marks == before
  }

  // The last unmarked acknowledgment is remembered from one round to the next.
  claim pacer.path.marks.last_unmarked == match event {
    :ack(id, at, false) if result and (old pacer).is_in_flight(id) => some(at)
    :path_change => none
    else => before.last_unmarked
  }

  report(edit pacer, event)
}

// Returns none if the acknowledgment is refused or ignored.
fn acknowledged(take pacer: Pacer, trip: Trip, is_marked: Bool) -> Pacer? {
  was_in_flight = pacer.record_ack(trip.id, trip.acked_at, is_marked) catch _ { false }
  if was_in_flight { pacer } else { none }
}

// These three restate README.md's numbers. They mustn't use the constants that they check.
fn least_ceiling(settings: Settings) -> Int { 4 * settings.max_message_size }
fn heavy_toll(settings: Settings) -> Int { 4 * settings.max_message_size }
fn known_path(settings: Settings) -> Int { 4 * settings.max_message_size }

fn path_size(model: Model) -> i128 {
  i128(model.delivery_rate) * (model.round_trip else 0s).micros() / micros_per_second
}

// Whether the ceiling and the phase have changed as congestion should change them.
fn has_backed_off(
  before: Model,
  after: Model,
  settings: Settings,
  proposal: i128,
  may_end_start: Bool,
) -> Bool {
  ends_start =
    may_end_start and before.phase == :starting and path_size(before) >= known_path(settings)
  ceiling = after.ceiling else return false
  ceiling == max(min(proposal, before.ceiling else Int.max_value()), least_ceiling(settings))
    and after.phase == if ends_start { :draining } else { before.phase }
}

// Whatever came before, a change of path leaves a new pacer's model, and nothing else of the old
// path but its schedule and the order of its reports.
pub fn after_change(settings: Settings, history: [Event]) -> Pacer {
  claim result.model() == Pacer(settings).model()
  claim result.has_learned_same(Pacer(settings)) and result.is_as_strict_as(Pacer(settings))

  var pacer = after_history(settings, history)
  pacer.record_path_change()
  pacer
}

// A message is sent, and later the path changes. From then on, whatever else is reported, its
// acknowledgment or loss is ignored. Those calls claim that it then changes nothing.
pub fn old_message_is_ignored(edit pacer: Pacer, trip: Trip, later: [Event]) -> Bool {
  claim result

  if not report(edit pacer, :send(trip.id, trip.size, trip.sent_at)) { return true }
  for event in trip.meanwhile { _ = report(edit pacer, event) }

  pacer.record_path_change()
  for event in later {
    invariant pacer.last_id is some(last) and trip.id <= last
    invariant not pacer.is_in_flight(trip.id)

    _ = report(edit pacer, event)
  }

  was_acked = pacer.record_ack(trip.id, trip.acked_at, trip.is_marked) catch _ { return false }
  not was_acked and not pacer.record_loss(trip.id)
}

// After a change there's always a departure time, and it's the one that there was, if any.
pub fn change_keeps_departure(edit pacer: Pacer, now: MonotonicTime) -> Bool {
  claim result

  before = pacer.next_departure(now)
  pacer.record_path_change()
  after = pacer.next_departure(now) else return false
  before is none or before == after
}

// A message gets no burst if it's sent in a quiet spell, or if it fills the ceiling and the largest
// bunch is at least its size. Nor does the next, whatever is reported between them. Each holds up
// the departure after it for as long as it takes at the pace.
pub fn holding_back_gives_no_burst(
  edit pacer: Pacer,
  first: Event,
  between: [Event],
  second: Event,
) -> Bool {
  claim result

  :send(_, first_size, first_at) = first else return true
  :send(_, second_size, second_at) = second else return true
  if not report(edit pacer, first) { return true }
  model = pacer.model()
  is_at_ceiling = model.ceiling is some(ceiling) and model.in_flight >= ceiling
  must_wait_for_bunch = is_at_ceiling and pacer.largest_bunch() >= first_size
  if model.phase != :quiet and not must_wait_for_bunch { return true }
  prove pacer.schedule.has_given_up_burst
  if not waits_for(pacer, first_size, first_at) { return false }
  for event in between {
    invariant pacer.schedule.has_given_up_burst

    if event is not :send(_, _, _) { _ = report(edit pacer, event) }
  }

  if not report(edit pacer, second) { return true }

  // The second message was paid for out of credit for one full message at most.
  prove pacer.schedule.pace == pacer.model().pacing_rate
  prove pacer.schedule.credit <= (pacer.schedule.max_message_size - second_size) * micros_per_second
  waits_for(pacer, second_size, second_at)
}

// Whether the next departure, if there is one, leaves time for all of a message that just left.
fn waits_for(pacer: Pacer, size: Int, at: MonotonicTime) -> Bool {
  departure = pacer.next_departure(at) else return true
  departure == MonotonicTime.distant_future()
    or i128(pacer.model().pacing_rate) * (departure - at).micros() >= i128(size) * micros_per_second
}

// After a change, a new pacer that's given the same accepted reports always has the same model. But
// whether a later send into an empty path follows a lull goes by its departure time, so the two are
// only compared until such a send finds their times apart.
pub fn learns_as_new_pacer(settings: Settings, history: [Event], events: [Event]) -> Bool {
  claim result

  var pacer = after_change(settings, history), fresh = Pacer(settings)
  for event in events {
    invariant are_in_step(pacer, fresh)

    if event is :send(_, _, _) and not agree_on_lull(pacer, fresh) { break }
    match event {
      :send(id, size, at) => send_both(edit pacer, edit fresh, id, size, at)
      :ack(id, at, is_marked) => ack_both(edit pacer, edit fresh, id, at, is_marked)
      :loss(_) | :idle => tell_both(edit pacer, edit fresh, event)
      :path_change => break  // The law begins again, with a longer history.
    }
  }

  pacer.model() == fresh.model()
}

spec fn are_in_step(pacer: Pacer, fresh: Pacer) -> Bool {
  pacer.has_learned_same(fresh) and pacer.is_as_strict_as(fresh)
}

fn send_both(edit pacer: Pacer, edit fresh: Pacer, id: Int, size: Int, at: MonotonicTime) {
  proved require are_in_step(pacer, fresh) and agree_on_lull(pacer, fresh)
  claim are_in_step(pacer, fresh)

  if report(edit pacer, :send(id, size, at)) { _ = report(edit fresh, :send(id, size, at)) }
}

fn ack_both(edit pacer: Pacer, edit fresh: Pacer, id: Int, at: MonotonicTime, is_marked: Bool) {
  proved require are_in_step(pacer, fresh)
  claim are_in_step(pacer, fresh)

  pacer.record_ack(id, at, is_marked) catch _ { return }
  fresh.record_ack(id, at, is_marked) catch _ { return }
}

fn tell_both(edit pacer: Pacer, edit fresh: Pacer, event: Event) {
  proved require are_in_step(pacer, fresh) and event is :loss(_) | :idle
  claim are_in_step(pacer, fresh)

  _ = report(edit pacer, event)
  _ = report(edit fresh, event)
}

fn agree_on_lull(pacer: Pacer, fresh: Pacer) -> Bool {
  since = fresh.path.flight.delivered_at
  fresh.model().in_flight > 0
    or not fresh.path.flight.has_sent()
    or pacer.next_departure(since) == fresh.next_departure(since)
}
