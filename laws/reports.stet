// The law on which reports are accepted, and what's in flight.

part of proved

// Keeps a plain record of the reports, and returns whether the pacer took each one as that record
// says it should, agreed on what was in flight, and gave a departure time whenever nothing was.
pub fn reports_agree_with_record(
  settings: Settings,
  events: [Event],
  asked: Int,
  now: MonotonicTime,
) -> Bool {
  claim result

  var pacer = Pacer(settings), in_flight = Map<Int, MonotonicTime>(), last_id: Int? = none
  var last_send = MonotonicTime.distant_past(), last_ack = MonotonicTime.distant_past()
  for event in events {
    spec flight = pacer.path.flight

    invariant pacer.schedule.max_message_size == settings.max_message_size
    invariant last_id == pacer.last_id and last_ack == pacer.last_ack
    invariant last_send == pacer.schedule.last_send
    invariant every id: Int { flight.sent_at(id) == in_flight.get(id) }

    match event {
      :send(id, size, at) => {
        is_right = 1 <= size <= settings.max_message_size
          and at >= last_send
          and (last_id is not some(last) or id > last)
        if report(edit pacer, event) != is_right { return false }
        if is_right {
          in_flight[id] = at
          last_id = id
          last_send = at
        }
      }
      :ack(id, at, _) => {
        is_right = in_flight.get(id) is not some(sent) or (at >= sent and at >= last_ack)
        if report(edit pacer, event) != is_right { return false }
        if is_right and in_flight.swap_remove(id) is not none { last_ack = at }
      }
      :loss(id) => if pacer.record_loss(id) != (in_flight.swap_remove(id) is not none) {
        return false
      }
      :idle => pacer.record_idle()
      :path_change => {
        pacer.record_path_change()
        in_flight.clear()
      }
    }
  }

  if in_flight.is_empty() {
    proof no_bytes_without_messages(pacer.path.flight)
  }

  pacer.is_in_flight(asked) == in_flight.has(asked)
    and (not in_flight.is_empty() or pacer.next_departure(now) is not none)
}
