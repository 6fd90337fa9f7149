// Runs transfers whose acknowledgments come in bunches, late by a random amount, or out of order.

import random
import /demo/bottleneck { Link }
import /tests/helpers/transfers { after_spell, broadband, marking, under_way, uneven_link }
import /tests/helpers/trials { Trial, uploads }

test "it fills a path whose acknowledgments come in bunches, without overrating it" {
  link = Link { rate: 12_500_000, delay: each(2ms, 40ms), ack_interval: each(10ms, 30ms, 100ms) }
  var transfer = under_way(link)
  report = transfer.run(10s)
  expect report.percent_used >= 90
  expect report.mean_queue <= (link.delay + link.ack_interval) / 4
  expect transfer.pacer.model().delivery_rate <= link.rate + link.rate / 20
}

// Each row's limits held for at least 98% of 2,000 seeds, or of 200 on the fastest path.
test "it keeps the queue short when acknowledgments are late by a random amount" {
  (rate, delay, ack_jitter, least_used, most_queue, most_overrated) = each(
    (125_000, 40ms, 20ms, 97, 31ms, 21),
    (1_250_000, 20ms, 10ms, 97, 11ms, 21),
    (1_250_000, 40ms, 10ms, 97, 9ms, 15),
    (1_250_000, 40ms, 20ms, 95, 12ms, 21),
    (1_250_000, 100ms, 20ms, 96, 15ms, 10),
    (12_500_000, 40ms, 10ms, 92, 3ms, 6),
    (12_500_000, 40ms, 20ms, 89, 4ms, 7),
  )

  var transfer = under_way(Link { rate, delay, ack_jitter }, seed: each(0..3))
  report = transfer.run(20s)
  expect report.percent_used >= least_used
  expect report.mean_queue <= most_queue
  expect transfer.pacer.model().delivery_rate <= rate + rate * most_overrated / 100
}

test "acknowledgments that are late by half the delay overrate the median run by 19% at most" {
  link = Link { ..broadband, delay: 20ms, ack_jitter: 10ms }
  transfers = List.filled_by(21, seed => under_way(link, lead_in: 23s, seed: seed))
  rates = transfers.map(transfer => transfer.pacer.model().delivery_rate)
  expect rates.sorted()[10] <= link.rate + link.rate * 19 / 100
}

test "it fills a path that reorders acknowledgments, with little queue" {
  (rate, ack_jitter, least_used, most_queue) =
    each((1_250_000, 5ms, 97, 7ms), (1_250_000, 20ms, 93, 7ms), (12_500_000, 20ms, 90, 3ms))
  link = Link { ..broadband, rate, ack_jitter }
  outcome = Trial { link, senders: uploads(1) }.run(10s, 20s, seed: each(0..3))
  expect outcome.percents_used[0] >= least_used
  expect outcome.mean_queue <= most_queue
}

test "the flood of acknowledgments after a stall doesn't raise the rate" {
  // Replies stay in order, so a few that are late hold up all the rest.
  stall = each(200ms, 2s, 30s)
  var transfer = after_spell(broadband, Link { ..broadband, delay: stall }, 2ms, lead_in: 3s)
  _ = transfer.run(stall - 1ms)
  for _ in 0..1000 {
    _ = transfer.run(1ms)
    expect transfer.pacer.model().delivery_rate <= broadband.rate + broadband.rate / 100
  }

  report = transfer.run(5s)
  expect report.percent_used >= 95
  expect report.mean_queue <= broadband.delay / 8
}

test "it fills a path that marks, though its acknowledgments come unevenly" {
  (ack_interval, ack_jitter, least_used) = each((30ms, 0s, 80), (100ms, 0s, 75), (1us, 20ms, 80))
  link = Link { ..marking, ack_interval, ack_jitter }
  var transfer = under_way(link, lead_in: 20s)
  report = transfer.run(40s)
  expect report.percent_used >= least_used and report.mean_queue < 10ms
}

test "a path that marks or drops at a short queue is mostly used, however it's acknowledged" (
  seed: u32,
) {
  var rng = random.new(seed)
  var link = uneven_link(edit rng)
  limit = rng.between(5, 20) * 1ms
  if rng.chance(0.7) { link.mark_queue = limit } else { link.max_queue = limit }
  var transfer = under_way(link, lead_in: 15s, seed: seed)
  report = transfer.run(20s)
  expect report.percent_used >= 70 and report.mean_queue < 2 * limit and report.percent_lost < 10
}
