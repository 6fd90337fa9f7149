// Laws on losses, marks and the ceiling.

part of proved

// The window is never above the ceiling, and the ceiling always leaves room for four full messages.
pub fn window_is_within_ceiling(settings: Settings, history: [Event]) -> Bool {
  claim result

  model = after_history(settings, history).model()
  ceiling = model.ceiling else return true
  model.window <= ceiling and ceiling >= least_ceiling(settings)
}

// With a tolerance of 100 and no marks, there's never a ceiling, and a loss leaves the phase alone.
pub fn full_tolerance_never_backs_off(settings: Settings, events: [Event]) -> Bool {
  require settings.loss_tolerance == 100

  claim result

  var pacer = Pacer(settings)
  for event in events {
    invariant pacer.is_valid_for(settings) and pacer.path.ceiling.bytes is none

    if event is :ack(_, _, true) { continue }
    phase = pacer.model().phase
    _ = report(edit pacer, event)
    if event is :loss(_) and pacer.model().phase != phase { return false }
  }

  pacer.model().ceiling is none
}

// Short of a change of path, only a busy acknowledgment that ends a round without congestion raises
// or lifts the ceiling. `loss_sets_ceiling` and `mark_sets_ceiling` show that congestion is always
// noted.
pub fn only_clear_round_raises_ceiling(edit pacer: Pacer, event: Event) -> Bool {
  spec ceiling = (old pacer).path.ceiling.bytes

  claim if has_risen(ceiling, pacer.path.ceiling.bytes) {
    ends_clear_round(old pacer, event) or event is :path_change
  }

  // Such a round always does, if there's a ceiling with any room above it.
  claim if result and event is :ack(_, _, false) and ends_clear_round(old pacer, event) {
    has_risen(ceiling, pacer.path.ceiling.bytes) or ceiling is none or ceiling == Int.max_value()
  }

  // Congestion is remembered until its round ends, and no longer.
  claim if (old pacer).path.ceiling.is_round_congested and event is not :path_change {
    pacer.path.ceiling.is_round_congested != (result and ends_round(old pacer, event))
  }

  report(edit pacer, event)
}

// A message is sent and later lost, with any reports before and in between. Its flight, toll and
// traffic are counted here from what the model shows, and they settle the ceiling and the phase.
pub fn loss_sets_ceiling(
  settings: Settings,
  history: [Event],
  id: Int,
  size: Int,
  at: MonotonicTime,
  meanwhile: [Event],
) -> Bool {
  claim result

  var pacer = after_history(settings, history)
  if not report(edit pacer, :send(id, size, at)) { return true }
  flight = pacer.model().in_flight
  var toll: i128 = size, acked: i128 = 0
  for event in meanwhile {
    invariant pacer.is_valid_for(settings)
    invariant pacer.last_id is some(last) and id <= last
    invariant not pacer.is_in_flight(id) or pacer.path.flight.would_lose(id, flight, toll, acked)

    in_flight = pacer.model().in_flight
    _ = report(edit pacer, event)
    if event is :loss(_) { toll += in_flight - pacer.model().in_flight }
    if event is :ack(_, _, _) { acked += in_flight - pacer.model().in_flight }
  }

  if not pacer.is_in_flight(id) { return true }
  backs_off_at_loss(edit pacer, settings, id, flight, toll, acked)
}

// A trip ends with a mark, and a copy of the pacer gets the same acknowledgment with none. The mark
// leaves the estimates and the flight as they'd have been, and settles the ceiling and the phase.
pub fn mark_sets_ceiling(settings: Settings, history: [Event], trip: Trip) -> Bool {
  claim result

  var pacer = after_history(settings, history)
  if not report(edit pacer, :send(trip.id, trip.size, trip.sent_at)) { return true }
  for event in trip.meanwhile {
    spec flight = pacer.path.flight

    invariant pacer.is_valid_for(settings)
    invariant pacer.last_id is some(last) and trip.id <= last
    invariant flight.sent_at(trip.id) is none or flight.sent_at(trip.id) == trip.sent_at

    _ = report(edit pacer, event)
  }

  ceiling = pacer.model().ceiling
  unmarked = acknowledged(pacer, trip, is_marked: false) else return true
  marked = acknowledged(pacer, trip, is_marked: true) else return false
  before = unmarked.model()
  after = marked.model()
  lowest = before.round_trip else return false
  if before.phase == :starting and not is_delayed(trip, lowest) {
    // This mark changes nothing in the model, which is shown a part at a time.
    prove after.phase == before.phase
    prove after.delivery_rate == before.delivery_rate and after.round_trip == lowest
    prove after.in_flight == before.in_flight
    prove marked.path.ceiling == unmarked.path.ceiling
    prove after.window == before.window
    return after == before
  }

  // `only_clear_round_raises_ceiling` relies on this.
  prove marked.path.ceiling.is_round_congested != pacer.would_end_round(trip.id, trip.acked_at)

  // The two pacers learned the same before the mark, which is shown a part at a time.
  prove after.delivery_rate == before.delivery_rate
  prove after.round_trip == lowest
  prove marked.largest_bunch() == unmarked.largest_bunch()
  prove after.phase == before.phase or after.phase == :draining

  // The law and the pacer agree on the path's size.
  prove path_size(before) == marked.path_size()
  proposal = mark_proposal(pacer, trip, unmarked)
  prove after.ceiling is not none
  prove (after.ceiling else 0)
    == max(min(proposal, ceiling else Int.max_value()), least_ceiling(settings))
  after.delivery_rate == before.delivery_rate
    and after.round_trip == lowest
    and after.in_flight == before.in_flight
    and has_backed_off(Model { ..before, ceiling }, after, settings, proposal, true)
}

// `mark_sets_ceiling` goes by the pacer's tally of marks, and there's a claim here for each of its
// three parts. Only an accepted acknowledgment or a change of path touches them.
pub fn marks_are_tallied_by_round(edit pacer: Pacer, event: Event) -> Bool {
  spec before = (old pacer).path.marks
  spec flight = (old pacer).path.flight
  spec is_round_over = ends_round(old pacer, event)

  // A round counts as all marked from its beginning until an acknowledgment has no mark.
  claim pacer.path.marks.is_round_all_marked == match event {
    :ack(_, _, _) if result and is_round_over => true
    :ack(id, _, false) if result and (old pacer).is_in_flight(id) => false
    :path_change => true
    else => before.is_round_all_marked
  }

  // The round trip that ends a round is kept until the next ends.
  claim pacer.path.marks.last_round_trip == match event {
    :ack(id, at, _) if result and is_round_over and flight.sent_at(id) is some(sent) => at - sent
    :path_change => 0s
    else => before.last_round_trip
  }

  // The last unmarked acknowledgment is remembered from one round to the next.
  claim pacer.path.marks.last_unmarked == match event {
    :ack(id, at, false) if result and (old pacer).is_in_flight(id) => some(at)
    :path_change => none
    else => before.last_unmarked
  }

  report(edit pacer, event)
}

// The rest are helpers.

// These three restate README.md's numbers. They mustn't use the constants that they check.
fn least_ceiling(settings: Settings) -> Int { 4 * settings.max_message_size }
fn heavy_toll(settings: Settings) -> Int { 4 * settings.max_message_size }
fn known_path(settings: Settings) -> Int { 4 * settings.max_message_size }

fn path_size(model: Model) -> i128 {
  i128(model.delivery_rate) * (model.round_trip else 0s).micros() / micros_per_second
}

// Reports a loss, and returns whether the ceiling and the phase then follow from its figures.
fn backs_off_at_loss(
  edit pacer: Pacer,
  settings: Settings,
  id: Int,
  flight: Int,
  toll: i128,
  acked: i128,
) -> Bool {
  proved require pacer.is_valid_for(settings)
    and pacer.path.flight.would_lose(id, flight, toll, acked)
  claim result

  spec ceiling = pacer.path.ceiling
  before = pacer.model()
  room = path_size(before) + pacer.largest_bunch()

  // The law and the pacer agree on the path's size.
  prove path_size(before) == pacer.path_size()
  pacer.record_loss(id)
  traffic = max(toll + acked, flight)
  if settings.loss_tolerance == 100 or toll * 100 <= traffic * settings.loss_tolerance {
    // The round and the step are left alone too.
    prove pacer.path.ceiling == ceiling
    return pacer.model().ceiling == before.ceiling and pacer.model().phase == before.phase
  }

  // `only_clear_round_raises_ceiling` relies on this.
  prove pacer.path.ceiling.is_round_congested
  is_heavy = toll >= heavy_toll(settings)
  var proposal = flight - toll
  if not (is_heavy and toll * 2 > traffic) { proposal = max(proposal, room) }

  // The ceiling and the phase are shown one at a time.
  prove pacer.path.ceiling.bytes is not none
  prove (pacer.path.ceiling.bytes else 0)
    == max(min(proposal, before.ceiling else Int.max_value()), least_ceiling(settings))
  spec is_path_known = path_size(before) >= known_path(settings)
  prove pacer.model().phase
    == if is_heavy and before.phase == :starting and is_path_known {
      :draining
    } else {
      before.phase
    }

  has_backed_off(before, pacer.model(), settings, proposal, may_end_start: is_heavy)
}

// Whether the ceiling and the phase have changed as congestion should change them.
fn has_backed_off(
  before: Model,
  after: Model,
  settings: Settings,
  proposal: i128,
  may_end_start: Bool,
) -> Bool {
  ends_start =
    may_end_start and before.phase == :starting and path_size(before) >= known_path(settings)
  ceiling = after.ceiling else return false
  ceiling == max(min(proposal, before.ceiling else Int.max_value()), least_ceiling(settings))
    and after.phase == if ends_start { :draining } else { before.phase }
}

spec fn has_risen(before: Int?, after: Int?) -> Bool {
  before is some(was) and (after is not some(ceiling) or ceiling > was)
}

spec fn ends_round(pacer: Pacer, event: Event) -> Bool {
  event is :ack(id, at, _) and pacer.would_end_round(id, at)
}

spec fn ends_clear_round(pacer: Pacer, event: Event) -> Bool {
  event is :ack(id, at, _)
    and pacer.would_end_round(id, at)
    and pacer.path.flight.is_busy(id)
    and not pacer.path.ceiling.is_round_congested
}

// Returns none if the acknowledgment is refused or ignored.
fn acknowledged(take pacer: Pacer, trip: Trip, is_marked: Bool) -> Pacer? {
  was_in_flight = pacer.record_ack(trip.id, trip.acked_at, is_marked) catch _ { false }
  if was_in_flight { pacer } else { none }
}

fn is_delayed(trip: Trip, lowest: Duration) -> Bool {
  (trip.acked_at - trip.sent_at).micros() * 2 > lowest.micros() * 3
}

// What a mark proposes, given the pacer before the trip's acknowledgment and after it.
fn mark_proposal(before: Pacer, trip: Trip, after: Pacer) -> i128 {
  room = path_size(after.model()) + after.largest_bunch()
  ceiling = before.model().ceiling else return room
  marks = before.path.marks
  longer = max(trip.acked_at - trip.sent_at, marks.last_round_trip)
  is_queue_standing = before.would_end_round(trip.id, trip.acked_at)
    and marks.is_round_all_marked
    and (marks.last_unmarked is not some(at) or trip.acked_at - at >= 200ms)
    and i128(longer.micros()) * 32 > i128((after.model().round_trip else 0s).micros()) * 33
  if is_queue_standing { min(room, ceiling - ceiling / 8) } else { room }
}
