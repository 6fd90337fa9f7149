// Reports changes of path by hand, and checks what's forgotten and what's kept.

import pacer { Model, Pacer, Settings }
import /tests/helpers/times { time }

const new_model = Model {
  phase: :starting,
  delivery_rate: 0,
  round_trip: none,
  pacing_rate: 415_500,
  window: 15_000,
  in_flight: 0,
}

// Left a congested path with messages 15 to 20, which were sent at 100 ms, still in flight.
fn after_change() -> Pacer {
  var pacer = Pacer()
  for id in 1..=10 { pacer.record_send(id, 1500, time(0)) }
  for id in 1..=10 { pacer.record_ack(id, time(20)) }
  for id in 11..=20 { pacer.record_send(id, 1500, time(100)) }
  for id in 11..=14 { pacer.record_loss(id) }
  model = pacer.model()
  expect model.phase == :draining and model.delivery_rate == 750_000 and model.round_trip == 20ms
  expect model.ceiling == 6000 and model.in_flight == 9000
  pacer.record_path_change()
  pacer
}

test "a change gives a new pacer's model, and so does a second" {
  var pacer = after_change()
  expect pacer.model() == new_model
  pacer.record_path_change()
  expect pacer.model() == new_model
}

test "a change keeps the settings" {
  settings = Settings {
    max_message_size: 500,
    burst_messages: 3,
    initial_round_trip: 1s,
    loss_tolerance: 100,
  }

  var pacer = Pacer(settings)
  pacer.record_send(1, 500, time(0))
  pacer.record_ack(1, time(20))
  pacer.record_path_change()
  expect pacer.model() == Pacer(settings).model()
  pacer.record_send(2, 500, time(20))
  pacer.record_loss(2)
  expect pacer.model().ceiling is none
}

test "the old path's messages are ignored, and sends stay in order with them" {
  var pacer = after_change()
  if each(false, true) { pacer.record_path_change() }
  expect not pacer.is_in_flight(15)
  expect not pacer.record_ack(15, time(1000))
  expect not pacer.record_ack(16, time(1000), is_marked: true)
  expect not pacer.record_loss(17)
  expect pacer.record_send(20, 1500, time(1000)) fails :id_out_of_order
  expect pacer.record_send(21, 1500, time(99)) fails :time_out_of_order
  expect pacer.model() == new_model
}

test "the first round after a change measures the new path alone" {
  var pacer = after_change()
  pacer.record_ack(15, time(1000))
  pacer.record_ack(16, time(1000), is_marked: true)
  pacer.record_loss(17)
  for id in 21..=30 { pacer.record_send(id, 1500, time(1000)) }
  for id in 21..=30 { pacer.record_ack(id, time(1200)) }
  expect pacer.model() == Model {
    phase: :starting,
    delivery_rate: 75_000,
    round_trip: 200ms,
    pacing_rate: 207_750,
    window: 72_000,
    in_flight: 0,
  }
}

// The sends are reported late, so they left before the old path's last acknowledgment.
test "an acknowledgment stays in order with the old path's, which doesn't affect its sample" {
  var pacer = Pacer()
  pacer.record_send(1, 1500, time(0))
  pacer.record_ack(1, time(100))
  for _ in 0..each(1, 2) { pacer.record_path_change() }
  for id in 2..=3 { pacer.record_send(id, 1500, time(50)) }
  expect pacer.record_ack(2, time(99)) fails :time_out_of_order
  expect pacer.record_ack(2, time(100)) and pacer.record_ack(3, time(150))
  expect pacer.model().delivery_rate == 30_000
}

// One loss in 30 is within the tolerance.
test "what a change gives up adds to no toll" {
  var pacer = after_change()
  for id in 21..=50 { pacer.record_send(id, 1500, time(1000)) }
  for id in [15, 16, 17, 50] { pacer.record_loss(id) }
  expect pacer.model().ceiling is none and pacer.model().in_flight == 43_500
}

test "the old path's unmarked acknowledgments don't keep a queue from standing" {
  var pacer = Pacer()
  for id in 1..=10 { pacer.record_send(id, 1500, time(0)) }
  for id in 1..=10 { pacer.record_ack(id, time(40)) }
  pacer.record_path_change()
  for id in 11..=20 { pacer.record_send(id, 1500, time(40)) }
  for id in 11..=19 { pacer.record_ack(id, time(80), is_marked: true) }
  pacer.record_ack(20, time(101), is_marked: true)
  expect pacer.model().ceiling == 25_500

  pacer.record_send(21, 1500, time(101))
  pacer.record_ack(21, time(145), is_marked: true)
  expect pacer.model().ceiling == 22_313
}

test "a change opens a full window" {
  var pacer = Pacer()
  for id in 1..=10 { pacer.record_send(id, 1500, time(0)) }
  expect pacer.next_departure(time(1000)) is none
  pacer.record_path_change()
  expect pacer.next_departure(time(1000)) == time(1000)
}

// The old pace is 4,155 bytes a second, and the new one is 415,500.
test "a departure time stays good over a change, and the new pace begins with that send" {
  var pacer = Pacer(Settings { burst_messages: 1 })
  pacer.record_send(1, 1500, time(0))
  pacer.record_ack(1, time(10_000))
  pacer.record_send(2, 1500, time(10_000))
  departure = time(10_000) + 361_011us
  expect pacer.next_departure(time(10_000)) == departure
  pacer.record_path_change()
  expect pacer.next_departure(time(10_000)) == departure
  pacer.record_send(3, 1500, departure)
  expect pacer.next_departure(departure) == departure + 3611us
}
