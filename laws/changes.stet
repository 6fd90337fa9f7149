// Laws on changes of path.

part of proved

// Whatever came before, a change of path leaves a new pacer's model, and nothing else of the old
// path but its schedule and the order of its reports.
pub fn after_change(settings: Settings, history: [Event]) -> Pacer {
  claim result.model() == Pacer(settings).model()
  claim result.has_learned_same(Pacer(settings)) and result.is_as_strict_as(Pacer(settings))

  var pacer = after_history(settings, history)
  pacer.record_path_change()
  pacer
}

// A message is sent, and later the path changes. From then on, whatever else is reported, its
// acknowledgment or loss is ignored. Those calls claim that it then changes nothing.
pub fn old_message_is_ignored(edit pacer: Pacer, trip: Trip, later: [Event]) -> Bool {
  claim result

  if not report(edit pacer, :send(trip.id, trip.size, trip.sent_at)) { return true }
  for event in trip.meanwhile { _ = report(edit pacer, event) }

  pacer.record_path_change()
  for event in later {
    invariant pacer.last_id is some(last) and trip.id <= last
    invariant not pacer.is_in_flight(trip.id)

    _ = report(edit pacer, event)
  }

  was_acked = pacer.record_ack(trip.id, trip.acked_at, trip.is_marked) catch _ { return false }
  not was_acked and not pacer.record_loss(trip.id)
}

// After a change there's always a departure time, and it's the one that there was, if any.
pub fn change_keeps_departure(edit pacer: Pacer, now: MonotonicTime) -> Bool {
  claim result

  before = pacer.next_departure(now)
  pacer.record_path_change()
  after = pacer.next_departure(now) else return false
  before is none or before == after
}

// After a change, a new pacer that's given the same accepted reports always has the same model. But
// whether a later send into an empty path follows a lull goes by its departure time, so the two are
// only compared until such a send finds their times apart.
pub fn learns_as_new_pacer(settings: Settings, history: [Event], events: [Event]) -> Bool {
  claim result

  var pacer = after_change(settings, history), fresh = Pacer(settings)
  for event in events {
    // Their models are the same because all that they have learned is.
    invariant are_in_step(pacer, fresh)

    if event is :send(_, _, _) and not agree_on_lull(pacer, fresh) { break }
    match event {
      :send(id, size, at) => send_both(edit pacer, edit fresh, id, size, at)
      :ack(id, at, is_marked) => ack_both(edit pacer, edit fresh, id, at, is_marked)
      :loss(_) | :idle => tell_both(edit pacer, edit fresh, event)
      :path_change => break  // The law begins again, with a longer history.
    }
  }

  pacer.model() == fresh.model()
}

// The rest are helpers.

spec fn are_in_step(pacer: Pacer, fresh: Pacer) -> Bool {
  pacer.has_learned_same(fresh) and pacer.is_as_strict_as(fresh)
}

fn agree_on_lull(pacer: Pacer, fresh: Pacer) -> Bool {
  since = fresh.path.flight.delivered_at
  fresh.model().in_flight > 0
    or not fresh.path.flight.has_sent()
    or pacer.next_departure(since) == fresh.next_departure(since)
}

fn send_both(edit pacer: Pacer, edit fresh: Pacer, id: Int, size: Int, at: MonotonicTime) {
  proved require are_in_step(pacer, fresh) and agree_on_lull(pacer, fresh)
  claim are_in_step(pacer, fresh)

  if report(edit pacer, :send(id, size, at)) { _ = report(edit fresh, :send(id, size, at)) }
}

fn ack_both(edit pacer: Pacer, edit fresh: Pacer, id: Int, at: MonotonicTime, is_marked: Bool) {
  proved require are_in_step(pacer, fresh)
  claim are_in_step(pacer, fresh)

  pacer.record_ack(id, at, is_marked) catch _ { return }
  fresh.record_ack(id, at, is_marked) catch _ { return }
}

fn tell_both(edit pacer: Pacer, edit fresh: Pacer, event: Event) {
  proved require are_in_step(pacer, fresh) and event is :loss(_) | :idle
  claim are_in_step(pacer, fresh)

  _ = report(edit pacer, event)
  _ = report(edit fresh, event)
}
