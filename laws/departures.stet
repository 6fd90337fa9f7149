// Laws on departure times and bursts.

part of proved

// Whatever is reported in between, a later question never gets an earlier departure time.
pub fn departures_never_go_backward(
  edit pacer: Pacer,
  now: MonotonicTime,
  events: [Event],
  later: MonotonicTime,
) -> Bool {
  claim if now <= later { result }

  first = pacer.next_departure(now) else return true
  for event in events {
    invariant first <= max(now, pacer.schedule.due)

    _ = report(edit pacer, event)
  }

  second = pacer.next_departure(later) else return true
  first <= second
}

// After any history, a sender that keeps to its departure times from `start` to `end` sends no more
// than one burst, plus what its highest pace allows in that time. So at one instant, it's one
// burst.
pub fn bytes_sent_on_time(
  settings: Settings,
  history: [Event],
  events: [Event],
  start: MonotonicTime,
  end: MonotonicTime,
  highest_pace: Int,
) -> Int {
  require start <= end < MonotonicTime.distant_future() and highest_pace >= 0
  spec burst = settings.burst_messages * settings.max_message_size

  claim (result - burst) * micros_per_second <= highest_pace * (end - start).micros()

  var pacer = after_history(settings, history), sent = 0
  for event in events {
    spec schedule = pacer.schedule

    invariant sent == 0
      or (start <= schedule.last_send <= end
        and schedule.pace <= highest_pace
        and schedule.credit >= 0)
    invariant sent == 0
      or (sent - burst) * micros_per_second + schedule.credit
        <= highest_pace * (schedule.last_send - start).micros()

    :send(_, size, at) = event else {
      _ = report(edit pacer, event)
      continue
    }

    if not (start <= at <= end)
        or pacer.next_departure(at) != at
        or pacer.model().pacing_rate > highest_pace {
      continue
    }

    spec pace = pacer.model().pacing_rate
    if not report(edit pacer, event) { continue }

    // A send never raises the pace, and one that's on time leaves no debt.
    prove pacer.schedule.pace <= pace
    prove schedule.due <= at and size <= schedule.max_message_size
    prove schedule.pace * (schedule.due - schedule.last_send).micros()
      <= schedule.pace * (at - schedule.last_send).micros()
    prove pacer.schedule.credit >= 0

    // The credit that was earned since the last send is no more than the bound has grown by.
    spec gap = (at - schedule.last_send).micros()
    prove (pacer.schedule.credit + size * micros_per_second)
      <= schedule.credit + schedule.pace * gap

    // After the first message, that credit was earned at a pace that the bound covers.
    prove if sent != 0 { schedule.pace * gap <= highest_pace * gap }

    // The first message is paid for by the burst alone, and the bound is never below that.
    prove highest_pace * (at - start).micros() >= 0
    prove highest_pace * (at - start).micros()
      == highest_pace * (schedule.last_send - start).micros() + highest_pace * gap
    prove pacer.schedule.last_send == at
      and pacer.schedule.credit + size * micros_per_second <= burst * micros_per_second
    sent += size
  }

  sent
}

// After a send that's on time, the next departure is no further off than that message takes at the
// pace. So a pacer can't keep to the limits on bursts just by letting nothing out.
pub fn wait_is_at_most_one_message(
  settings: Settings,
  history: [Event],
  id: Int,
  size: Int,
  at: MonotonicTime,
) -> Bool {
  claim result

  var pacer = after_history(settings, history)
  if pacer.next_departure(at) != at or not report(edit pacer, :send(id, size, at)) { return true }

  departure = pacer.next_departure(at) else return true
  pace = pacer.model().pacing_rate
  i128(pace) * ((departure - at).micros() - 1) < size * micros_per_second
}

// A message gets no burst if it's sent in a quiet spell, or if it fills the ceiling and the largest
// bunch is at least its size. Nor does the next, whatever is reported between them. Each holds up
// the departure after it for as long as it takes at the pace.
pub fn holding_back_gives_no_burst(
  edit pacer: Pacer,
  first: Event,
  between: [Event],
  second: Event,
) -> Bool {
  claim result

  :send(_, first_size, first_at) = first else return true
  :send(_, second_size, second_at) = second else return true
  if not report(edit pacer, first) { return true }
  model = pacer.model()
  is_at_ceiling = model.ceiling is some(ceiling) and model.in_flight >= ceiling
  must_wait_for_bunch = is_at_ceiling and pacer.largest_bunch() >= first_size
  if model.phase != :quiet and not must_wait_for_bunch { return true }
  prove pacer.schedule.has_given_up_burst
  if not waits_for(pacer, first_size, first_at) { return false }
  for event in between {
    invariant pacer.schedule.has_given_up_burst

    if event is not :send(_, _, _) { _ = report(edit pacer, event) }
  }

  if not report(edit pacer, second) { return true }

  // The second message was paid for out of credit for one full message at most.
  prove pacer.schedule.pace == pacer.model().pacing_rate
  prove pacer.schedule.credit <= (pacer.schedule.max_message_size - second_size) * micros_per_second
  waits_for(pacer, second_size, second_at)
}

// The rest are helpers.

// Whether the next departure, if there is one, leaves time for all of a message that just left.
fn waits_for(pacer: Pacer, size: Int, at: MonotonicTime) -> Bool {
  departure = pacer.next_departure(at) else return true
  departure == MonotonicTime.distant_future()
    or i128(pacer.model().pacing_rate) * (departure - at).micros() >= i128(size) * micros_per_second
}
