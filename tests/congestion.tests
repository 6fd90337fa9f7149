// Reports losses and marks by hand, and checks what they do to the ceiling and the phase.

import pacer { Pacer, Phase, Settings }
import /tests/helpers/times { time }

// The path's size is 15,000, the largest bunch is 13,500, and messages 11 to 50 left at 100 ms.
fn with_forty_in_flight(settings: Settings = Settings {}) -> Pacer {
  var pacer = Pacer(settings)
  for id in 1..=10 { pacer.record_send(id, 1500, time(0)) }
  for id in 1..=10 { pacer.record_ack(id, time(100)) }
  for id in 11..=50 { pacer.record_send(id, 1500, time(100)) }
  expect pacer.model().delivery_rate == 150_000 and pacer.model().window == 72_000
  pacer
}

test "losses past the tolerance lower the ceiling, and a heavy one ends the start" {
  var pacer = with_forty_in_flight()
  losses: List<(Int, Int?, Phase)> = [
    (30, none, :starting),
    (50, none, :starting),
    (49, 54_000, :starting),
    (48, 51_000, :draining),
    (20, 28_500, :draining),
    (21, 7500, :draining),
    (47, 7500, :draining),
  ]

  for (id, ceiling, phase) in losses {
    expect pacer.record_loss(id)
    model = pacer.model()
    expect model.ceiling == ceiling and model.window == (ceiling else 72_000)
    expect model.phase == phase
  }
}

test "a heavy loss ends the start only if the path's size is four full messages" {
  (last_size, phase) = each((1500, Phase.draining), (1499, Phase.starting))
  var pacer = Pacer()
  for id in 1..=4 {
    pacer.record_send(id, if id == 4 { last_size } else { 1500 }, time(0))
  }

  for id in 1..=4 { pacer.record_ack(id, time(100)) }
  for id in 5..=8 { pacer.record_send(id, 1500, time(100)) }
  for id in 5..=8 { pacer.record_loss(id) }
  expect pacer.model().phase == phase and pacer.model().ceiling == 6000
}

test "with a tolerance of 100, not even a toll that's over its flight is congestion" {
  var pacer = with_forty_in_flight(Settings { loss_tolerance: 100 })
  for id in [30, 50, 49, 48, 20, 21, 47, 11] {
    expect pacer.record_loss(id)
    model = pacer.model()
    expect model.ceiling is none and model.window == 72_000 and model.phase == :starting
  }
}

// The two lost messages are a tenth of the second's flight, and 5% of forty.
test "a loss that's reported late is a share of all that's been answered meanwhile" {
  (last_acked, is_congestion) = each((39, true), (40, false))
  var pacer = Pacer()
  for id in 1..=40 { pacer.record_send(id, 1500, time(0)) }
  for id in 1..=last_acked {
    if id is not 19 | 20 { pacer.record_ack(id, time(100)) }
  }

  for id in [19, 20] { pacer.record_loss(id) }
  expect (pacer.model().ceiling is not none) == is_congestion
}

test "with a tolerance of 0, any loss is congestion" {
  var pacer = with_forty_in_flight(Settings { loss_tolerance: 0 })
  pacer.record_loss(50)
  expect pacer.model().ceiling == 58_500
}

test "the ceiling grows in each busy round after the loss's own, until it's lifted" {
  is_idle = each(false, true)
  var pacer = Pacer()
  pacer.record_send(1, 1500, time(0))
  pacer.record_loss(1)
  expect pacer.model().ceiling == 6000 and pacer.model().phase == :starting

  ceilings: List<Int?> = [6000, 7500, 10_500, 16_500, none]
  for round, ceiling in ceilings {
    pacer.record_send(round + 2, 1500, time(round * 100))
    if is_idle { pacer.record_idle() }
    pacer.record_ack(round + 2, time(round * 100 + 100))
    expect pacer.model().ceiling == if is_idle { 6000 } else { ceiling }
  }

  expect pacer.model().window == if is_idle { 6000 } else { 18_000 }
}

// Messages 3 to 6 are held up for ten seconds, and each of their acknowledgments ends a round.
test "the ceiling grows in a quiet spell, but is only lifted after it" {
  var pacer = Pacer()
  for id in 1..=2 { pacer.record_send(id, 1500, time(0)) }
  pacer.record_loss(1)
  pacer.record_ack(2, time(100))
  for id in 3..=6 { pacer.record_send(id, 1500, time(100)) }
  pacer.record_ack(6, time(10_100))
  expect pacer.model().phase == :quiet and pacer.model().window == 3000

  pacer.record_send(7, 1500, time(10_100))
  pacer.record_ack(7, time(10_101))
  for (id, ms, ceiling) in [(3, 10_400, 10_500), (4, 10_700, 16_500), (5, 11_000, 28_500)] {
    pacer.record_ack(id, time(ms))
    expect pacer.model().phase == :quiet and pacer.model().ceiling == ceiling
  }

  // The message that ends the spell was sent during it, so its round isn't busy.
  pacer.record_send(8, 1500, time(11_000))
  pacer.record_ack(8, time(11_001))
  model = pacer.model()
  expect model.phase == :starting and model.ceiling == 28_500 and model.window < 28_500
  pacer.record_send(9, 1500, time(11_001))
  pacer.record_ack(9, time(11_002))
  expect pacer.model().ceiling is none
}

test "a mark ends the start only if its round trip is over one and a half of the model's" {
  var pacer = Pacer(Settings { loss_tolerance: each(5, 100) })
  for id in 1..=10 { pacer.record_send(id, 1500, time(0)) }
  for id in 1..=9 { pacer.record_ack(id, time(100)) }
  is_late = each(false, true)
  expect pacer.record_ack(10, time(if is_late { 151 } else { 150 }), is_marked: true)

  model = pacer.model()
  expect model.delivery_rate == 135_000 and model.in_flight == 0
  if is_late {
    // The path's size is 13,500, and the largest bunch is 12,000.
    expect model.ceiling == 25_500 and model.window == 25_500 and model.phase == :draining
  } else {
    expect model.ceiling is none and model.phase == :starting
  }
}

// Sends a message at `ms`, and has it acknowledged 100 ms later. Returns the ceiling.
fn lone_round(edit pacer: Pacer, ms: Int, is_marked: Bool = false) -> Int? {
  pacer.record_send(ms, 1500, time(ms))
  pacer.record_ack(ms, time(ms + 100), is_marked)
  pacer.model().ceiling
}

// The sixth round ends the start, and the mark on its acknowledgment comes after that.
test "after the start any mark is congestion, and belongs to the round that it ends" {
  var pacer = Pacer()
  for ms in 0..500 by 100 { expect lone_round(edit pacer, ms, is_marked: true) is none }
  expect lone_round(edit pacer, 500, is_marked: true) == 6000
  expect lone_round(edit pacer, 600) == 7500
  expect lone_round(edit pacer, 700, is_marked: true) == 6000
  expect lone_round(edit pacer, 800) == 7500
}

test "a mark that isn't congestion doesn't keep the ceiling from growing" {
  var pacer = Pacer()
  pacer.record_send(-1, 1500, time(0))
  pacer.record_loss(-1)
  expect lone_round(edit pacer, 0) == 6000
  expect lone_round(edit pacer, 100, is_marked: true) == 7500
}

test "a queue stands once the last unmarked acknowledgment is 200 ms old" {
  var pacer = Pacer()
  for id in 1..=10 { pacer.record_send(id, 1500, time(0)) }
  for id in 1..=9 { pacer.record_ack(id, time(40)) }
  pacer.record_ack(10, time(61), is_marked: true)
  expect pacer.model().ceiling == 25_500

  for (id, sent_ms, acked_ms) in [(11, 61, 105), (12, 105, 150), (13, 150, 195)] {
    pacer.record_send(id, 1500, time(sent_ms))
    pacer.record_ack(id, time(acked_ms), is_marked: true)
    expect pacer.model().ceiling == 25_500
  }

  (ms, ceiling) = each((239, 25_500), (240, 22_313))
  pacer.record_send(14, 1500, time(195))
  pacer.record_ack(14, time(ms), is_marked: true)
  expect pacer.model().ceiling == ceiling
}

// The first ten acknowledgments come `gap` apart, and the last one's mark sets a ceiling.
test "the message after one that fills the ceiling gets no burst, if acknowledgments are bunched" {
  (gap, has_burst) = each((0, false), (10, true))
  var pacer = Pacer()
  for id in 0..10 { pacer.record_send(id, 1500, time(0)) }
  for id in 0..9 { pacer.record_ack(id, time(100 + id * gap)) }
  pacer.record_ack(9, time(200), is_marked: true)

  var id = 10, now = time(200)
  while pacer.next_departure(now) is some(departure) {
    now = departure
    pacer.record_send(id, 1500, now)
    id += 1
  }

  now += 100ms
  for acked in 10..id { pacer.record_ack(acked, now) }
  pacer.record_send(id, 1500, now)
  expect (pacer.next_departure(now) == now) == has_burst
}
