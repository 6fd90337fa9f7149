// Runs a sender whose clock is too coarse to time a round trip.

import pacer { Pacer, Settings }
import random

// Each message is acknowledged within a tick, so the path carries at least one in every tick.
test "a path that answers within a tick never keeps the sender waiting for two" (seed: u32) {
  var rng = random.new(seed)
  burst_messages = rng.between(1, 30)
  tick = rng.between(100, 20_000)
  var pacer = Pacer(Settings { burst_messages, initial_round_trip: tick * 1us })
  longest_trip = rng.between(1, tick)
  start = Clock.monotonic()
  var micros = 0

  // A few short greetings may come first, which leave a rate that's very low but isn't 0.
  greetings = rng.below(4)
  for id in 0..200 {
    now = start + micros / tick * tick * 1us
    departure = pacer.next_departure(now) else panic("nothing is in flight")
    expect departure - now < 2 * tick * 1us

    micros = max(micros, (departure - start).micros().round_up(tick))
    size = if id < greetings { 20 } else { 1500 }
    pacer.record_send(id, size, start + micros / tick * tick * 1us)
    micros += rng.between(1, longest_trip)
    pacer.record_ack(id, start + micros / tick * tick * 1us)
    if id < greetings {
      pacer.record_idle()
      micros += 1_000_000
    }
  }
}

// The path's size is 0 by this clock, so congestion takes the ceiling as low as it goes.
test "rounds that are too short to time still lift the ceiling" {
  var pacer = Pacer()
  now = Clock.monotonic()
  pacer.record_send(0, 1500, now)
  pacer.record_loss(0)
  expect pacer.model().ceiling == 6000
  for id in 1..=5 {
    pacer.record_send(id, 1500, now)
    pacer.record_ack(id, now)
  }

  expect pacer.model().ceiling is none
}
