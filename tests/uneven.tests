// Runs transfers whose acknowledgments come unevenly, or whose losses are found late.

import random
import /demo/simulation { Link }
import ./helpers/transfers { after_spell, broadband, under_way, uneven_link }

test "it fills a path that marks, though its acknowledgments come unevenly" {
  (ack_interval, ack_jitter, least_used) = each((30ms, 0s, 80), (100ms, 0s, 75), (1us, 20ms, 80))
  link = Link { ..broadband, mark_queue: 5ms, ack_interval, ack_jitter }
  var transfer = under_way(link, lead_in: 20s)
  report = transfer.run(40s)
  expect report.percent_used >= least_used and report.mean_queue < 10ms
}

test "a path that marks or drops at a short queue is mostly used, however it's acknowledged" (
  seed: u32,
) {
  var rng = random.new(seed)
  var link = uneven_link(edit rng)
  limit = rng.between(5, 20) * 1ms
  if rng.chance(0.7) { link.mark_queue = limit } else { link.max_queue = limit }
  var transfer = under_way(link, lead_in: 15s, seed: seed)
  report = transfer.run(20s)
  expect report.percent_used >= 70 and report.mean_queue < 2 * limit and report.percent_lost < 10
}

test "light loss leaves most of a fast path, though it's found by a timeout" {
  (loss_percent, loss_timeout, least_used) = each((2, 200ms, 85), (1, 1s, 75))
  link = Link { ..broadband, rate: 12_500_000, loss_percent, loss_timeout }
  var transfer = under_way(link, lead_in: 5s)
  expect transfer.run(55s).percent_used >= least_used
}

test "light loss leaves most of a path whose acknowledgments are bunched" {
  link = Link { ..broadband, loss_percent: 1, ack_interval: 100ms }
  var transfer = under_way(link, lead_in: 20s, seed: each(0..5))
  expect transfer.run(40s).percent_used >= 85
}

// On the shortest of these, more is lost within a timeout than the path holds.
test "random loss of up to 2% leaves most of any path, even if it's reported a second late" (
  seed: u32,
) {
  var rng = random.new(seed)
  var link = if rng.chance(0.4) {
    uneven_link(edit rng)
  } else {
    Link { rate: 1500 * rng.between(100, 3000), delay: rng.between(1, 1 << rng.below(8)) * 1ms }
  }

  link.loss_percent = rng.between(1, 2)
  link.loss_timeout = if rng.chance(0.5) { 1s } else { rng.between(300, 1000) * 1ms }
  var transfer = under_way(link, lead_in: 15s, seed: seed)
  expect transfer.run(20s).percent_used >= 65
}

test "with bunched acknowledgments, it fills the path again after heavy loss" {
  (delay, ack_interval) = each((40ms, 100ms), (10ms, 30ms))
  link = Link { ..broadband, delay, ack_interval }
  var transfer = after_spell(link, Link { ..link, loss_percent: 50 }, 5s, seed: each(0..5))
  _ = transfer.run(30s)
  expect transfer.run(30s).percent_used >= 85
}

test "with bunched acknowledgments, it fills the path again after a slow spell" {
  link = Link { ..broadband, ack_interval: 100ms }
  var transfer = after_spell(link, Link { ..link, rate: 25_000 }, 20s)
  _ = transfer.run(30s)
  expect transfer.run(30s).percent_used >= 85
}

test "it fills a path within half a minute of any bad spell, however it's acknowledged" (
  seed: u32,
) {
  var rng = random.new(seed)
  largest = rng.between(100, 1500)
  sizes = [largest] + List.filled_by(rng.below(3), _ => rng.between(largest / 10, largest))
  link = uneven_link(edit rng, largest)
  lead_in = rng.between(1, 3000) * 1ms
  spell = if rng.chance(0.5) {
    Link { ..link, rate: link.rate / rng.between(10, 100) }
  } else {
    Link { ..link, loss_percent: rng.between(30, 95) }
  }

  var transfer = after_spell(link, spell, rng.between(2, 60) * 1s, lead_in, seed, sizes)

  // What's already queued still passes at the old rate, so the spell lasts until that has gone.
  _ = transfer.run(transfer.queue() + 30s)
  expect transfer.run(10s).percent_used >= 85
}
