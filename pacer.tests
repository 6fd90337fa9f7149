import /tests/helpers/times { time }

// Has sent messages 0 to 9, of 1000 bytes, at time 0.
fn after_first_burst() -> Pacer {
  var pacer = Pacer(Settings { max_message_size: 1000 })
  for id in 0..10 {
    expect pacer.next_departure(time(0)) == time(0)
    pacer.record_send(id, 1000, time(0))
  }

  pacer
}

// Has had that burst acknowledged at 50 ms.
fn after_first_round() -> Pacer {
  var pacer = after_first_burst()
  for id in 0..10 { expect pacer.record_ack(id, time(50)) }
  pacer
}

test "a new pacer knows nothing, and paces by its guess" {
  expect Pacer().model() == Model {
    phase: :starting,
    delivery_rate: 0,
    round_trip: none,
    pacing_rate: 415_500,
    window: 15_000,
    in_flight: 0,
  }
}

test "the first round of acknowledgments gives a model" {
  expect after_first_round().model() == Model {
    phase: :starting,
    delivery_rate: 200_000,
    round_trip: 50ms,
    pacing_rate: 554_000,
    window: 48_000,  // The path's size and the bunch of acknowledgments twice, and one burst.
    in_flight: 0,
  }
}

test "a guess of no time gives the highest pace, until a round trip has been timed" {
  var pacer = Pacer(Settings { initial_round_trip: 0s })
  expect pacer.model().pacing_rate == 1_000_000_000_000_000 and pacer.model().window == 15_000
  for id in 1..=10 { pacer.record_send(id, 1500, time(0)) }
  expect pacer.next_departure(time(0)) is none

  for id in 1..=10 { pacer.record_ack(id, time(100)) }
  model = pacer.model()
  expect model.delivery_rate == 150_000 and model.pacing_rate == 415_500 and model.window == 72_000
}

// Message 34 is the first to take the flight past the room, which slows draining by an eighth.
test "the pace that a send sets counts that message as in flight" {
  var pacer = Pacer(Settings { burst_messages: 1 })
  for id in 1..=10 { pacer.record_send(id, 1500, time(0)) }
  for id in 1..=10 { pacer.record_ack(id, time(100)) }
  for id in 11..=14 {
    pacer.record_send(id, 1500, time((id - 10) * 100))
    pacer.record_ack(id, time((id - 9) * 100))
  }

  expect pacer.model().phase == :draining and pacer.model().delivery_rate == 150_000
  expect pacer.room() == 28_500

  var now = time(500)
  for id in 15..=34 {
    pacer.record_send(id, 1500, now)
    (pace, wait) = if id < 34 { (112_500, 13_334us) } else { (98_438, 15_239us) }
    expect pacer.model().pacing_rate == pace and pacer.next_departure(now) == now + wait
    now += wait
  }
}

test "a full window waits for an acknowledgment, or a loss that isn't congestion" {
  var pacer = after_first_burst()
  pacer.loss_tolerance = 25
  expect pacer.next_departure(time(50)) is none
  expect if each(true, false) { pacer.record_ack(3, time(50)) } else { pacer.record_loss(3) }
  expect pacer.next_departure(time(50)) == time(50)
}

test "an hour's idleness earns one burst" {
  var pacer = after_first_round()
  pacer.record_idle()
  now = time(3_600_000)
  for id in 10..20 {
    expect pacer.next_departure(now) == now
    pacer.record_send(id, 1000, now)
  }

  expect pacer.next_departure(now) == now + 1806us
}

test "a lull that wasn't reported doesn't lower the rate, if it left the path empty" {
  var pacer = after_first_round()
  for id in 10..100 {
    pacer.record_send(id, 20, time(id * 1000))
    pacer.record_ack(id, time(id * 1000 + 50))
  }

  expect pacer.model().delivery_rate == 200_000 and pacer.model().phase == :starting
}

test "a report that can't be right is refused, and changes nothing" {
  var pacer = after_first_burst()
  pacer.record_ack(0, time(50))
  pacer.record_send(10, 1000, time(60))
  before = pacer
  expect pacer.record_send(11, each(-1, 0, 1001), time(60)) fails :bad_size
  expect pacer.record_send(each(0, 10), 1000, time(60)) fails :id_out_of_order
  expect pacer.record_send(11, 1000, time(59)) fails :time_out_of_order
  expect pacer.record_ack(1, time(49), is_marked: each(false, true)) fails :time_out_of_order
  expect pacer.record_ack(10, time(59)) fails :time_out_of_order
  expect pacer == before
}

test "a send is refused for its size first, then its id, and then its time" {
  var pacer = Pacer()
  pacer.record_send(5, 1500, time(100))
  expect pacer.record_send(5, 0, time(99)) fails :bad_size
  expect pacer.record_send(5, 1500, time(99)) fails :id_out_of_order
  expect pacer.record_send(6, 1500, time(99)) fails :time_out_of_order
}

test "a report of a message that isn't in flight is ignored" {
  var pacer = after_first_burst()
  pacer.record_ack(0, time(50))
  pacer.record_loss(1)
  before = pacer
  id = each(-1, 0, 1, 10)
  expect not pacer.record_ack(id, time(160), is_marked: each(false, true))
  expect not pacer.record_loss(id)
  expect pacer == before
}

// Each burst leaves at one instant, so its own send rate is endless. Acknowledgments stop for a
// second, and then all come at once.
test "bunched acknowledgments don't overrate a sender that uses its burst" {
  var pacer = Pacer(Settings { max_message_size: 1000 })
  for burst in 0..30 {
    for id in burst * 10..burst * 10 + 10 { pacer.record_send(id, 1000, time(burst * 100)) }
    if burst < 20 {
      for id in burst * 10..burst * 10 + 10 { pacer.record_ack(id, time(burst * 100 + 100)) }
    }
  }

  pacer.record_ack(289, time(3000))
  for id in 300..310 { pacer.record_send(id, 1000, time(3000)) }
  ids = List.filled_by(110, n => 200 + n)
  for id in if each(false, true) { ids.reversed() } else { ids } {
    pacer.record_ack(id, time(3100))
    expect pacer.model().delivery_rate == 100_000
  }
}

// A sender may read its clock, take in some acknowledgments, and only then report its send.
test "a send that's reported after a later acknowledgment doesn't inflate the rate" {
  var pacer = Pacer(Settings { max_message_size: 1000 })
  for id in 0..100 { pacer.record_send(id, 1000, time(id * 10)) }
  pacer.record_ack(99, time(1090))
  pacer.record_send(100, 1000, time(990))
  for id in 0..=100 {
    pacer.record_ack(id, time(1091))
    expect pacer.model().delivery_rate <= 100_000
  }
}

test "a first burst gives a rate, though the sender then runs dry" {
  var sender = Pacer(Settings { max_message_size: 1200 })
  var now = Clock.monotonic()
  for id in 0..10 {
    now = sender.next_departure(now) else panic("ten messages fit in the first window")
    sender.record_send(id, 1200, now)
  }

  sender.record_idle()
  for id in 0..10 { sender.record_ack(id, now + 50ms) }
  expect sender.model().delivery_rate == 240_000
}

test "on a tiny path the window is ten messages during the start, and then four" {
  var pacer = Pacer(Settings { max_message_size: 1000, burst_messages: 1 })
  var windows = List<Int>()
  for id in 0..20 {
    pacer.record_send(id, 100, time(id * 50))
    pacer.record_ack(id, time(id * 50 + 50))
    windows.push(pacer.model().window)
  }

  windows.dedup()
  expect windows == [10_000, 4000]
}

test "the first window is ten messages, however large the burst" {
  var pacer = Pacer(Settings { max_message_size: 1000, burst_messages: 100 })
  for id in 0..10 { pacer.record_send(id, 1000, time(0)) }
  expect pacer.model().window == 10_000 and pacer.next_departure(time(0)) is none
}

// Round trips take 90 ms, and `later_ms` for the messages that leave from five seconds on. Several
// messages are always in flight, so only the first is timed alone.
fn first_quiet_spell(later_ms: Int) -> MonotonicTime? {
  var pacer = Pacer()
  for id in 0..4 { pacer.record_send(id, 1000, time(id * 20)) }
  for id in 0..1000 {
    pacer.record_send(id + 4, 1000, time((id + 4) * 20))
    acked_at = time(id * 20 + if id < 250 { 90 } else { later_ms })
    pacer.record_ack(id, acked_at)
    if pacer.model().phase == :quiet { return acked_at }
  }

  none
}

test "a lower round trip puts the quiet spell off, and an equal or higher one doesn't" {
  expect first_quiet_spell(later_ms: 89) == time(15_089)
  expect first_quiet_spell(later_ms: 90) == time(10_090)
  expect first_quiet_spell(later_ms: 91) == time(10_091)
}

// Went quiet at 10,050 ms, and still has messages 7 to 9 in flight.
fn after_going_quiet() -> Pacer {
  var pacer = after_first_burst()
  pacer.record_ack(0, time(50))
  for id in 1..7 { pacer.record_ack(id, time(10_050)) }
  expect pacer.model().phase == :quiet
  pacer
}

test "a quiet spell's 200 ms begin when the flight is down to two messages" {
  var pacer = after_going_quiet()
  pacer.record_ack(7, time(10_100))
  pacer.record_ack(8, time(10_150))
  pacer.record_send(10, 1000, time(10_150))
  (ms, is_quiet) = each((10_299, true), (10_300, false))
  pacer.record_ack(10, time(ms))
  expect (pacer.model().phase == :quiet) == is_quiet
}

test "a quiet spell allows no burst" {
  var pacer = after_going_quiet()
  now = time(10_100)
  for id in 7..10 { pacer.record_ack(id, now) }
  expect pacer.next_departure(now) == now
  pacer.record_send(10, 1000, now)
  message_time = (1000 * 1_000_000).ceil_div(pacer.model().pacing_rate) * 1us
  expect pacer.next_departure(now) == now + message_time
}

// Sent message 11 in a quiet spell, which its acknowledgment ended at 10,400 ms.
fn after_quiet_spell() -> Pacer {
  var pacer = after_going_quiet()
  for id in 7..10 { pacer.record_ack(id, time(10_100)) }
  pacer.record_send(11, 1000, time(10_300))
  pacer.record_ack(11, time(10_400))
  expect pacer.model().phase != :quiet
  pacer
}

// Sends full messages for as long as they may leave at `now`, and returns how many did.
fn Pacer.send_burst(edit self, first_id: Int, now: MonotonicTime) -> Int {
  var count = 0
  while @next_departure(now) == now {
    @record_send(first_id + count, @schedule.max_message_size, now)
    count += 1
  }

  count
}

test "the message after a quiet spell's last gets no burst, and the one after that does" {
  var pacer = after_quiet_spell()
  pacer.loss_tolerance = each(0, 5, 100)
  now = time(each(20_000, 3_600_000))
  expect pacer.send_burst(12, now) == 1
  expect pacer.send_burst(13, now + 1h) == 10
}

test "a change of path doesn't give a burst to the message after a quiet spell's last" {
  var pacer = after_quiet_spell()
  pacer.record_path_change()
  expect pacer.send_burst(12, time(20_000)) == 1
}

test "changes of path earn no more than one burst between them" {
  var pacer = after_first_round(), count = 0
  for _ in 0..5 {
    pacer.record_path_change()
    count += pacer.send_burst(10 + count, time(1000))
  }

  expect count == 10
}

// A clock that counts milliseconds can't time a round trip within one machine.
test "round trips that are too short to time don't stall the sender" {
  var pacer = Pacer()
  for id in 0..10 {
    pacer.record_send(id, 1500, time(0))
    pacer.record_ack(id, time(0))
  }

  expect pacer.next_departure(time(1)) == time(1)
}

// Has sent messages 1 to 7 one at a time, and had each acknowledged 100 ms later, up to 700 ms.
fn after_seven_round_trips() -> Pacer {
  var pacer = Pacer()
  for id in 1..=7 {
    pacer.record_send(id, 1500, time(id * 100 - 100))
    pacer.record_ack(id, time(id * 100))
  }

  pacer
}

test "the pace is at least the last acknowledged message's size over its round trip" {
  model = after_seven_round_trips().model()
  expect model.phase == :cruising and model.delivery_rate == 15_000
  expect model.pacing_rate == 15_000
}

test "a smaller message lowers the floor" {
  var pacer = after_seven_round_trips()
  pacer.record_send(8, 100, time(700))
  pacer.record_ack(8, time(800))
  expect pacer.model().pacing_rate == 14_850
}

test "sends, losses, idleness and round trips of no time leave the floor as it was" {
  var pacer = after_seven_round_trips()
  pacer.record_send(8, 1500, time(700))
  expect pacer.model().pacing_rate == 15_000
  pacer.record_ack(8, time(700))
  expect pacer.model().pacing_rate == 15_000
  pacer.record_send(9, 1500, time(700))
  expect pacer.model().pacing_rate == 15_000
  pacer.record_loss(9)
  expect pacer.model().pacing_rate == 15_000
  pacer.record_idle()
  expect pacer.model().pacing_rate == 15_000
}

// The path holds 15 bytes, and the second acknowledgment is 1,485 bytes ahead of the rate.
test "short round trips don't hide a bunch of acknowledgments from the window" {
  var pacer = after_seven_round_trips()
  for id in [8, 9] { pacer.record_send(id, 1500, time(799)) }
  pacer.record_ack(8, time(800))
  pacer.record_ack(9, time(801))
  expect pacer.model().delivery_rate == 15_075 and pacer.model().window == 18_000
}
