// A law passes over the reports that don't meet its conditions. These show that real runs do meet
// them, and come close to the bounds.

import /tests/helpers/times { time }

const settings = Settings { max_message_size: 1000 }

// The bound is 100,000 for the rate, and as much again for the burst.
test "a burst on top of a steady rate is rated close to the bound" {
  var events = List<Event>()
  for id in 0..20 { events.push(:send(id, 1000, time(max(id - 9, 0) * 10))) }
  events.push(:ack(0, time(100), false))
  events.push(:send(20, 1000, time(110)))
  for id in 1..=20 { events.push(:ack(id, time(210), false)) }
  expect rate_when_sent_in_bursts(settings, 100_000, 10_000, 100ms, events) == 181_818
}

test "an evenly paced sender is rated at exactly its limit" {
  var events = List<Event>()
  for id in 0..20 { events.push(:send(id, 1000, time(id * 10))) }
  for id in 0..20 { events.push(:ack(id, time(190), false)) }
  expect rate_when_sent_within(settings, 100_000, events) == 100_000
}

test "an hour's idleness lets exactly one burst out on time" {
  history: List<Event> = [
    :send(0, 1000, time(0)),
    :send(1, 1000, time(0)),
    :ack(1, time(50), false),
  ]
  later = time(3_600_000)
  events = List.filled_by(20, n => Event.send(2 + n, 1000, later))
  expect bytes_sent_on_time(settings, history, events, later, later, 1_000_000) == 10_000
}

test "a message's trip counts, though another was lost meanwhile" {
  meanwhile: List<Event> = [:send(1, 1000, time(1)), :loss(1)]
  var pacer = Pacer(settings)
  expect report_trip(edit pacer, Trip {
    id: 0,
    size: 1000,
    sent_at: time(0),
    meanwhile,
    acked_at: time(50),
  })
}

test "a marked acknowledgment counts, and backs off from what an unmarked one shows" {
  var history = List.filled_by(10, id => Event.send(id, 1000, time(0)))
  for id in 0..9 { history.push(:ack(id, time(100), false)) }
  pacer = after_history(settings, history)
  trip = Trip { id: 9, size: 1000, sent_at: time(0), meanwhile: [], acked_at: time(151) }
  before = acknowledged(pacer, trip, is_marked: false)?.model() else panic("it's in flight")
  after = acknowledged(pacer, trip, is_marked: true)?.model() else panic("it's in flight")
  expect has_backed_off(before, after, settings, 17_000, may_end_start: true)
  expect not has_backed_off(before, after, settings, 17_000, may_end_start: false)
}

// The old path's pace leaves a wait, so the two departure times begin far apart.
test "a pacer whose path has changed can be compared with a new one for many rounds" {
  var history: List<Event> = [:send(0, 1000, time(0)), :ack(0, time(10_000), false)]
  for id in 1..=10 { history.push(:send(id, 1000, time(10_000))) }
  var pacer = after_change(settings, history), fresh = Pacer(settings)
  expect pacer.next_departure(time(10_000)) != fresh.next_departure(time(10_000))
  for id in 11..30 {
    expect agree_on_lull(pacer, fresh)
    at = time(10_000 + id * 100)
    for event in [Event.send(id, 1000, at), Event.ack(id, at + 100ms, false)] {
      expect report(edit pacer, event) and report(edit fresh, event)
    }
  }

  expect pacer.model() == fresh.model() and pacer.model().delivery_rate == 10_000
}
