// Laws on the floor under the pace.

part of proved

// The pace is never under the size of the last message that was acknowledged on this path, over
// that message's round trip, leaving out any that took no time.
pub fn pace_is_never_under_floor(settings: Settings, events: [Event]) -> Bool {
  claim result

  var pacer = Pacer(settings), sent_at = Map<Int, MonotonicTime>(), sizes = Map<Int, Int>()
  var floor: i128 = 0
  for event in events {
    spec flight = pacer.path.flight

    invariant pacer.path.pace_floor == floor
    invariant every id: Int {
      flight.sent_at(id) is none
        or (flight.sent_at(id) == sent_at.get(id) and flight.size_of(id) == sizes.get(id))
    }

    match event {
      :send(id, size, at) => if report(edit pacer, event) {
        sent_at[id] = at
        sizes[id] = size
      }
      :ack(id, at, is_marked) => {
        was_in_flight = pacer.record_ack(id, at, is_marked) catch _ { continue }
        if not was_in_flight { continue }
        sent = sent_at.get(id) else return false
        size = sizes.get(id) else return false
        if at > sent {
          floor = min(i128(size) * micros_per_second / (at - sent).micros(), max_rate)
        }
      }
      :path_change => {
        pacer.record_path_change()
        floor = 0
      }
      else => _ = report(edit pacer, event)
    }
  }

  pacer.model().pacing_rate >= floor
}

// A path that answers never looks hung. Whatever was lost before, once a message has been
// acknowledged, another of its size holds the sender up for at most two of its round trips. It
// would be one, but rates are rounded down. Even at the highest rate, a message can take 5 us.
pub fn wait_is_at_most_two_round_trips(edit pacer: Pacer, trip: Trip, next_id: Int) -> Bool {
  require trip.sent_at < trip.acked_at

  claim result

  if not report_trip(edit pacer, trip) { return true }
  at = pacer.next_departure(trip.acked_at) else return true
  if not report(edit pacer, :send(next_id, trip.size, at)) { return true }

  departure = pacer.next_departure(at) else return true
  round_trip = trip.acked_at - trip.sent_at
  proof wait_at_floor(
    pacer.schedule.pace,
    pacer.path.pace_floor,
    trip.size,
    round_trip,
    departure - at,
  )
  departure - at <= max(2 * round_trip, 5us)
}

// The floor doesn't flood a slow path. If a message of any size took as long as `path_rate` needs
// to carry it, then after the start, only speeding up outruns both that rate and the estimate.
pub fn floor_never_outruns_path(edit pacer: Pacer, trip: Trip, path_rate: Pace) -> Bool {
  spec micros = (trip.acked_at - trip.sent_at).micros()

  claim if trip.size * micros_per_second <= path_rate * micros
      and pacer.path.cycle.has_filled_path {
    result
  }

  if not report_trip(edit pacer, trip) { return true }
  model = pacer.model()
  model.phase is :starting | :speeding_up
    or model.pacing_rate <= max(path_rate, model.delivery_rate)
}

// The rest are helpers.

// Returns false if the send or the acknowledgment was refused or ignored.
fn report_trip(edit pacer: Pacer, trip: Trip) -> Bool {
  spec micros = (trip.acked_at - trip.sent_at).micros()

  claim if result and micros > 0 {
    pacer.path.pace_floor * micros <= trip.size * micros_per_second
      and (pacer.path.pace_floor == max_rate
        or (pacer.path.pace_floor + 1) * micros > trip.size * micros_per_second)
  }

  if not report(edit pacer, :send(trip.id, trip.size, trip.sent_at)) { return false }
  for event in trip.meanwhile {
    spec flight = pacer.path.flight

    invariant pacer.last_id is some(last) and trip.id <= last
    invariant flight.sent_at(trip.id) is none
      or (flight.sent_at(trip.id) == trip.sent_at and flight.size_of(trip.id) == trip.size)

    _ = report(edit pacer, event)
  }

  pacer.record_ack(trip.id, trip.acked_at, trip.is_marked) catch _ { false }
}

proof fn wait_at_floor(
  pace: Pace,
  floor: Int,
  size: MessageSize,
  round_trip: Duration,
  wait: Duration,
) {
  spec cost = size * micros_per_second

  require pace >= floor and pace * (wait.micros() - 1) < cost
  require round_trip > 0s and (floor == max_rate or (floor + 1) * round_trip.micros() > cost)

  claim wait.micros() <= max(2 * round_trip.micros(), 5)
}
