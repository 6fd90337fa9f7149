// Runs a busy sender over paths that don't change, to check that they're filled and their queues
// are short.

import pacer { Phase, Settings }
import /demo/bottleneck { Link }
import /demo/simulation { Transfer }
import /tests/helpers/transfers { broadband, under_way }

test "it finds a path's rate and round trip, and fills it with little queue" {
  link = Link { rate: each(1_250_000, 12_500_000), delay: each(20ms, 40ms, 100ms) }
  var transfer = under_way(link)
  report = transfer.run(20s)
  expect report.percent_used >= 95
  expect report.mean_queue <= link.delay / 8

  model = transfer.pacer.model()
  expect (model.delivery_rate - link.rate).abs() <= link.rate / 100
  expect model.round_trip == link.delay + 1500s / link.rate
}

test "it fills the path within half a second of starting" {
  var transfer = Transfer(broadband)
  expect transfer.run(500ms).longest_queue <= 60ms
  expect transfer.run(500ms).percent_used >= 97
}

test "it goes through each phase in order, and is quiet only briefly" {
  var transfer = Transfer(broadband), phases = List<Phase>(), quiet_time = 0s
  for _ in 0..25_000 {
    _ = transfer.run(1ms)
    phases.push(transfer.pacer.model().phase)
    if phases.last() == :quiet { quiet_time += 1ms }
  }

  phases.dedup()
  expect phases[..6] == [:starting, :draining, :cruising, :speeding_up, :draining, :cruising]
  expect phases.count(phase => phase == :quiet) == 2
  expect 400ms <= quiet_time <= 600ms
}

test "going quiet doesn't cost it the rate, though that takes many round trips" {
  var transfer = under_way(Link { rate: 12_500_000, delay: 2ms })
  for _ in 0..1000 {
    _ = transfer.run(10ms)
    expect transfer.pacer.model().delivery_rate >= 12_400_000
  }
}

test "it fills the path with a burst of one message" {
  var transfer = under_way(broadband, Settings { burst_messages: 1 })
  expect transfer.run(20s).percent_used >= 95
}

test "a sender whose timer is late fills the path with a burst that lasts as long" {
  (rate, timer_interval, burst_messages) =
    each((1_250_000, 10ms, 10), (12_500_000, 1ms, 10), (12_500_000, 10ms, 84))
  var transfer = Transfer(Link { ..broadband, rate }, Settings { burst_messages })
  transfer.timer_interval = timer_interval
  _ = transfer.run(3s)
  report = transfer.run(20s)
  expect report.percent_used >= 95
  expect report.mean_queue <= broadband.delay / 8 + timer_interval
  expect (transfer.pacer.model().delivery_rate - rate).abs() <= rate / 50
}

test "it drains a path that holds only a message or two" {
  link = Link { rate: each(3000, 125_000, 1_250_000), delay: each(100us, 2ms) }
  message_time = 1500s / link.rate
  var transfer = under_way(link, lead_in: 40s)
  report = transfer.run(60s)
  expect report.percent_used >= 85
  expect report.mean_queue <= 2 * message_time
  expect transfer.pacer.model().round_trip == link.delay + message_time
}

// Fewer than six rounds fit between two quiet spells.
test "it keeps up with a path whose round trip takes seconds" {
  link = Link { rate: 125_000, delay: each(2s, 3s, 6s, 12s) }
  var transfer = Transfer(link, Settings { burst_messages: 1 })
  for _ in 0..2 {
    _ = transfer.run(150 * link.delay)
    rate = transfer.link.rate
    expect (transfer.pacer.model().delivery_rate - rate).abs() <= rate / 50
    transfer.link.rate *= 2
  }
}
