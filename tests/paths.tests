// Runs whole transfers over simulated paths, to check that they're filled and their queues are
// short.

import pacer { Phase, Settings }
import random
import /demo/simulation { Link, Transfer }
import ./helpers/transfers { after_spell, broadband, under_way }

test "it finds a path's rate and round trip, and fills it with little queue" {
  link = Link { rate: each(1_250_000, 12_500_000), delay: each(20ms, 40ms, 100ms) }
  var transfer = under_way(link)
  report = transfer.run(20s)
  expect report.percent_used >= 95
  expect report.mean_queue <= link.delay / 8

  model = transfer.pacer.model()
  expect (model.delivery_rate - link.rate).abs() <= link.rate / 100
  expect model.round_trip == link.delay + 1500s / link.rate
}

test "it fills the path within half a second of starting" {
  var transfer = Transfer(broadband)
  expect transfer.run(500ms).longest_queue <= 60ms
  expect transfer.run(500ms).percent_used >= 97
}

test "it goes through each phase in order, and is quiet only briefly" {
  var transfer = Transfer(broadband), phases = List<Phase>(), quiet_time = 0s
  for _ in 0..25_000 {
    _ = transfer.run(1ms)
    phases.push(transfer.pacer.model().phase)
    if phases.last() == :quiet { quiet_time += 1ms }
  }

  phases.dedup()
  expect phases[..6] == [:starting, :draining, :cruising, :speeding_up, :draining, :cruising]
  expect phases.count(phase => phase == :quiet) == 2
  expect 400ms <= quiet_time <= 600ms
}

test "going quiet doesn't cost it the rate, though that takes many round trips" {
  var transfer = under_way(Link { rate: 12_500_000, delay: 2ms })
  for _ in 0..1000 {
    _ = transfer.run(10ms)
    expect transfer.pacer.model().delivery_rate >= 12_400_000
  }
}

test "it fills a path that gets ten times faster within two seconds" {
  var transfer = under_way(broadband)
  transfer.link.rate *= 10
  _ = transfer.run(2s)
  expect transfer.run(2s).percent_used >= 97
}

test "it follows a change in the round trip" {
  var transfer = under_way(broadband)
  transfer.link.delay = each(20ms, 200ms)
  _ = transfer.run(15s)
  expect transfer.run(2s).percent_used >= 95
  expect transfer.pacer.model().round_trip == transfer.link.delay + 1200us
}

test "a long trickle leaves the rate as it was, and the path is filled again at once" {
  var transfer = under_way(broadband)
  rate = transfer.pacer.model().delivery_rate
  for _ in 0..3000 { _ = transfer.run(10ms, messages: 1) }
  expect transfer.pacer.model().delivery_rate >= rate
  _ = transfer.run(50ms)
  expect transfer.run(500ms).percent_used >= 95
}

test "random losses don't make it give up the path" {
  var transfer = under_way(Link { ..broadband, loss_interval: 20 }, Settings { loss_tolerance: 10 })
  expect transfer.run(20s).percent_used >= 85
}

test "it fills a path that has hardly any buffer" {
  settings = each(Settings {}, Settings { loss_tolerance: 100 }, Settings { burst_messages: 3 })
  var transfer = under_way(Link { ..broadband, max_queue: 3ms }, settings)
  expect transfer.run(20s).percent_used >= 93
}

test "it fills a fast path whose buffer holds three messages" {
  var transfer = under_way(Link { ..broadband, rate: 12_500_000, max_queue: 360us }, lead_in: 5s)
  expect transfer.run(30s).percent_used >= 93
}

test "it fills the path with a burst of one message" {
  var transfer = under_way(broadband, Settings { burst_messages: 1 })
  expect transfer.run(20s).percent_used >= 95
}

test "it drains a path that holds only a message or two" {
  link = Link { rate: each(3000, 125_000, 1_250_000), delay: each(100us, 2ms) }
  message_time = 1500s / link.rate
  var transfer = under_way(link, lead_in: 40s)
  report = transfer.run(60s)
  expect report.percent_used >= 85
  expect report.mean_queue <= 2 * message_time
  expect transfer.pacer.model().round_trip == link.delay + message_time
}

test "it follows a path that gets far slower, and clears the queue" {
  var transfer = under_way(broadband)
  (slowdown, wait) = each((2, 3s), (10, 6s), (100, 30s))
  transfer.link.rate /= slowdown
  _ = transfer.run(wait)
  report = transfer.run(20s)
  expect report.percent_used >= 90
  expect report.mean_queue <= 5ms + 2 * 1500s / transfer.link.rate
}

test "it fills a path whose acknowledgments come in bunches, without overrating it" {
  link = Link { rate: 12_500_000, delay: each(2ms, 40ms), ack_interval: each(10ms, 30ms, 100ms) }
  var transfer = under_way(link)
  report = transfer.run(10s)
  expect report.percent_used >= 90
  expect report.mean_queue <= (link.delay + link.ack_interval) / 4
  expect transfer.pacer.model().delivery_rate <= link.rate + link.rate / 20
}

// Each row's limits held for at least 98% of 2,000 seeds, or of 200 on the fastest path.
test "it keeps the queue short when acknowledgments are late by a random amount" {
  (rate, delay, ack_jitter, least_used, most_queue, most_overrated) = each(
    (125_000, 40ms, 20ms, 97, 31ms, 21),
    (1_250_000, 20ms, 10ms, 97, 11ms, 21),
    (1_250_000, 40ms, 10ms, 97, 9ms, 15),
    (1_250_000, 40ms, 20ms, 95, 12ms, 21),
    (1_250_000, 100ms, 20ms, 96, 15ms, 10),
    (12_500_000, 40ms, 10ms, 92, 3ms, 6),
    (12_500_000, 40ms, 20ms, 89, 4ms, 7),
  )

  var transfer = under_way(Link { rate, delay, ack_jitter }, seed: each(0..3))
  report = transfer.run(20s)
  expect report.percent_used >= least_used
  expect report.mean_queue <= most_queue
  expect transfer.pacer.model().delivery_rate <= rate + rate * most_overrated / 100
}

test "acknowledgments that are late by half the delay overrate the median run by 19% at most" {
  link = Link { ..broadband, delay: 20ms, ack_jitter: 10ms }
  transfers = List.filled_by(21, seed => under_way(link, lead_in: 23s, seed: seed))
  rates = transfers.map(transfer => transfer.pacer.model().delivery_rate)
  expect rates.sorted()[10] <= link.rate + link.rate * 19 / 100
}

test "a sender whose timer is late fills the path with a burst that lasts as long" {
  (rate, timer_interval, burst_messages) =
    each((1_250_000, 10ms, 10), (12_500_000, 1ms, 10), (12_500_000, 10ms, 84))
  var transfer = Transfer(Link { ..broadband, rate }, Settings { burst_messages })
  transfer.timer_interval = timer_interval
  _ = transfer.run(3s)
  report = transfer.run(20s)
  expect report.percent_used >= 95
  expect report.mean_queue <= broadband.delay / 8 + timer_interval
  expect (transfer.pacer.model().delivery_rate - rate).abs() <= rate / 50
}

test "it fills the path again within a second of losing everything" {
  lead_in = each(1ms, 100ms, 3s, 10.2s)  // The last ends in a quiet spell.
  outage = Link { ..broadband, loss_interval: 1 }
  var transfer = after_spell(broadband, outage, each(200ms, 2s, 30s), lead_in)
  _ = transfer.run(1s)
  report = transfer.run(5s)
  expect report.percent_used >= 93
  expect report.mean_queue <= broadband.delay / 8
}

test "it fills the path again within five seconds of heavy loss ending" {
  (loss_percent, length) = each((95, 600s), (90, 60s))
  var transfer =
    after_spell(broadband, Link { ..broadband, loss_percent }, length, seed: each(0..8))
  _ = transfer.run(5s)
  expect transfer.run(5s).percent_used >= 90
}

// The paths hold from about two messages to a hundred.
test "it fills a path within 80 round trips of any loss ending, however long it was" (seed: u32) {
  var rng = random.new(seed)
  size = rng.between(100, 1500)
  link = Link { rate: size * rng.between(100, 1000), delay: rng.between(10, 100) * 1ms }
  lead_in = rng.below(5000) * 1ms
  lossy = Link { ..link, loss_percent: rng.between(30, 100) }
  length = rng.between(1, 1 << rng.below(11)) * 1s
  var transfer = after_spell(link, lossy, length, lead_in, seed, message_sizes: [size])
  _ = transfer.run(80 * (link.delay + size * 1s / link.rate))
  expect transfer.run(10s).percent_used >= 90
}

test "the flood of acknowledgments after a stall doesn't raise the rate" {
  // Replies stay in order, so a few that are late hold up all the rest.
  stall = each(200ms, 2s, 30s)
  var transfer = after_spell(broadband, Link { ..broadband, delay: stall }, 2ms, lead_in: 3s)
  _ = transfer.run(stall - 1ms)
  for _ in 0..1000 {
    _ = transfer.run(1ms)
    expect transfer.pacer.model().delivery_rate <= broadband.rate + broadband.rate / 100
  }

  report = transfer.run(5s)
  expect report.percent_used >= 95
  expect report.mean_queue <= broadband.delay / 8
}

// The start overshoots by ten of the largest messages, so the quiet spells have a queue to clear.
test "it fills the path with messages that are far smaller than the largest" {
  (rate, max_message_size) = each((125_000, 65_535), (12_500, 16_384))
  link = Link { ..broadband, rate }
  settings = Settings { max_message_size }
  var transfer = under_way(link, settings, lead_in: 60s, message_sizes: [each(100, 1200)])
  report = transfer.run(60s)
  expect report.percent_used >= 95
  expect report.mean_queue <= 10ms
}

// A full message in each round trip would be thirteen times this path's rate.
test "a large limit on sizes doesn't make it flood a slow path" {
  link = Link { ..broadband, rate: 125_000 }
  settings = Settings { max_message_size: 65_536 }
  var transfer = under_way(link, settings, lead_in: 30s, message_sizes: [100])
  report = transfer.run(60s)
  expect report.percent_used >= 95
  expect report.mean_queue < 10ms
}

// The lowest round trip is a small message's, and a full one takes fifteen times as long.
test "a few small messages don't make it flood a slow path" {
  sizes = List.filled_by(10, n => if n == 0 { 40 } else { 1500 })
  var transfer = under_way(Link { rate: 12_500, delay: 5ms }, lead_in: 30s, message_sizes: sizes)
  report = transfer.run(60s)
  expect report.percent_used >= 88
  expect report.mean_queue < 20ms
}

test "a slow path's queue stays under a message, whatever their sizes" (seed: u32) {
  var rng = random.new(seed)
  largest = rng.between(100, 65_536)
  sizes = [largest] + List.filled_by(rng.below(8), _ => max(largest >> rng.below(12), 1))
  link = Link { rate: largest * rng.between(2, 25), delay: rng.between(100, 40_000) * 1us }
  settings = Settings { max_message_size: largest * rng.between(1, 3) }
  var transfer = under_way(link, settings, lead_in: 120s, message_sizes: sizes)
  expect transfer.run(60s).mean_queue < largest * 1s / link.rate
}

// Fewer than six rounds fit between two quiet spells.
test "it keeps up with a path whose round trip takes seconds" {
  link = Link { rate: 125_000, delay: each(2s, 3s, 6s, 12s) }
  var transfer = Transfer(link, Settings { burst_messages: 1 })
  for _ in 0..2 {
    _ = transfer.run(150 * link.delay)
    rate = transfer.link.rate
    expect (transfer.pacer.model().delivery_rate - rate).abs() <= rate / 50
    transfer.link.rate *= 2
  }
}

// The buffer has 10 kB at either rate.
test "it loses little when a path with a small buffer gets far slower" {
  var transfer = under_way(Link { ..broadband, max_queue: 8ms }, lead_in: 5s)
  transfer.link = Link { ..broadband, rate: 125_000, max_queue: 80ms }
  expect transfer.run(5s).percent_lost < 25
}

// The buffer has 20 kB, and a batch has 90.
test "a sender of batches stops overflowing a small buffer" {
  var transfer = Transfer(Link { ..broadband, max_queue: 16ms })
  for _ in 0..5 { _ = transfer.run(1s, messages: 60) }
  for _ in 5..30 { expect transfer.run(1s, messages: 60).percent_lost < 2 }
}

test "it fills a long path that marks" {
  var transfer = under_way(Link { ..broadband, delay: 600ms, mark_queue: 5ms }, lead_in: 10s)
  expect transfer.run(20s).percent_used >= 80
}

test "it keeps most of a path whose random loss is within the tolerance" {
  (loss_percent, loss_tolerance, least_used) = each((1, 5, 95), (5, 5, 88), (15, 30, 70))
  link = Link { ..broadband, loss_percent }
  var transfer = under_way(link, Settings { loss_tolerance }, lead_in: 5s, seed: each(0..3))
  expect transfer.run(25s).percent_used >= least_used
}

// A transfer may begin in the congestion, and the paths hold from about two messages to a hundred.
test "it fills a path within 20 round trips of its marks ending" (seed: u32) {
  var rng = random.new(seed)
  link = Link { rate: 1500 * rng.between(100, 1000), delay: rng.between(10, 100) * 1ms }
  lead_in = rng.below(1 << rng.below(13)) * 1ms
  marking = Link { ..link, mark_queue: -1us }  // Every message is marked.
  var transfer = after_spell(link, marking, rng.between(1, 1 << rng.below(7)) * 1s, lead_in)
  expect transfer.pacer.model().ceiling is not none or transfer.pacer.model().phase == :starting
  _ = transfer.run(20 * (link.delay + 1500s / link.rate))
  expect transfer.run(10s).percent_used >= 90
}

test "it fills a much longer path within two seconds of being told of the change" {
  var transfer = under_way(broadband, lead_in: 5s)
  transfer.change_path(Link { ..broadband, delay: 200ms }, keeps_queue: each(false, true))
  _ = transfer.run(2s)
  expect transfer.run(7s).percent_used >= 95
}

test "it doesn't flood a far slower path when it's told of the change" {
  var transfer = under_way(Link { ..broadband, rate: 12_500_000 }, lead_in: 5s)
  transfer.change_path(Link { ..broadband, rate: 250_000 }, keeps_queue: each(false, true))
  report = transfer.run(3s)
  expect report.longest_queue < 200ms and report.percent_used >= 90
}

// The old paths are slow or fast, short or long, and may drop, mark, or lose everything. The new
// ones hold from about two messages to a hundred.
test "it fills a new path within 15 round trips of its first send, whatever the old was" (
  seed: u32,
) {
  var rng = random.new(seed)
  old_link = Link {
    rate: 1500 << rng.below(11),
    delay: (100 << rng.below(15)) * 1us,
    max_queue: if rng.chance(0.3) { rng.below(20) * 1ms } else { 1h },
    mark_queue: if rng.chance(0.3) { rng.between(-1, 5) * 1ms } else { none },
    ack_interval: if rng.chance(0.3) { 100ms } else { 1us },
    loss_percent: rng.choice([0, 0, 10, 50, 95, 100]),
  }

  message_sizes: List<Int> = if rng.chance(0.3) { [1, 1500, 1] } else { [1500] }
  lead_in = rng.between(1, 1 << rng.below(17)) * 1ms
  var transfer = under_way(old_link, Settings {}, lead_in, seed, message_sizes)

  link = Link { rate: 1500 * rng.between(100, 1000), delay: rng.between(10, 100) * 1ms }
  transfer.change_path(link)
  transfer.message_sizes = [1500]
  departure = transfer.pacer.next_departure(transfer.now) else panic("nothing is in flight")
  _ = transfer.run(departure - transfer.now + 15 * (link.delay + 1500s / link.rate))
  expect transfer.run(3s).percent_used >= 95
}

test "it fills a new path within a second of leaving one that lost nearly everything" {
  lossy = Link { ..broadband, loss_percent: each(95, 100) }
  var transfer = under_way(lossy, lead_in: 600s, seed: each(0..8))
  transfer.change_path(broadband)
  _ = transfer.run(1s)
  expect transfer.run(1s).percent_used >= 95
}
