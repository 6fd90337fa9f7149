// Checks how soon a path is filled again after a spell of loss, marks or slowness.

import random
import /demo/bottleneck { Link }
import /tests/helpers/transfers { after_spell, broadband, uneven_link }

test "it fills the path again within a second of losing everything" {
  lead_in = each(1ms, 100ms, 3s, 10.2s)  // The last ends in a quiet spell.
  outage = Link { ..broadband, loss_interval: 1 }
  var transfer = after_spell(broadband, outage, each(200ms, 2s, 30s), lead_in)
  _ = transfer.run(1s)
  report = transfer.run(5s)
  expect report.percent_used >= 93
  expect report.mean_queue <= broadband.delay / 8
}

test "it fills the path again within five seconds of heavy loss ending" {
  (loss_percent, length) = each((95, 600s), (90, 60s))
  var transfer =
    after_spell(broadband, Link { ..broadband, loss_percent }, length, seed: each(0..8))
  _ = transfer.run(5s)
  expect transfer.run(5s).percent_used >= 90
}

// The paths hold from about two messages to a hundred.
test "it fills a path within 80 round trips of any loss ending, however long it was" (seed: u32) {
  var rng = random.new(seed)
  size = rng.between(100, 1500)
  link = Link { rate: size * rng.between(100, 1000), delay: rng.between(10, 100) * 1ms }
  lead_in = rng.below(5000) * 1ms
  lossy = Link { ..link, loss_percent: rng.between(30, 100) }
  length = rng.between(1, 1 << rng.below(11)) * 1s
  var transfer = after_spell(link, lossy, length, lead_in, seed, message_sizes: [size])
  _ = transfer.run(80 * (link.delay + size * 1s / link.rate))
  expect transfer.run(10s).percent_used >= 90
}

// A transfer may begin in the congestion, and the paths hold from about two messages to a hundred.
test "it fills a path within 20 round trips of its marks ending" (seed: u32) {
  var rng = random.new(seed)
  link = Link { rate: 1500 * rng.between(100, 1000), delay: rng.between(10, 100) * 1ms }
  lead_in = rng.below(1 << rng.below(13)) * 1ms
  marking = Link { ..link, mark_queue: -1us }  // Every message is marked.
  var transfer = after_spell(link, marking, rng.between(1, 1 << rng.below(7)) * 1s, lead_in)
  expect transfer.pacer.model().ceiling is not none or transfer.pacer.model().phase == :starting
  _ = transfer.run(20 * (link.delay + 1500s / link.rate))
  expect transfer.run(10s).percent_used >= 90
}

test "with bunched acknowledgments, it fills the path again after heavy loss" {
  (delay, ack_interval) = each((40ms, 100ms), (10ms, 30ms))
  link = Link { ..broadband, delay, ack_interval }
  var transfer = after_spell(link, Link { ..link, loss_percent: 50 }, 5s, seed: each(0..5))
  _ = transfer.run(30s)
  expect transfer.run(30s).percent_used >= 85
}

test "with bunched acknowledgments, it fills the path again after a slow spell" {
  link = Link { ..broadband, ack_interval: 100ms }
  var transfer = after_spell(link, Link { ..link, rate: 25_000 }, 20s)
  _ = transfer.run(30s)
  expect transfer.run(30s).percent_used >= 85
}

test "it fills a path within half a minute of any bad spell, however it's acknowledged" (
  seed: u32,
) {
  var rng = random.new(seed)
  largest = rng.between(100, 1500)
  sizes = [largest] + List.filled_by(rng.below(3), _ => rng.between(largest / 10, largest))
  link = uneven_link(edit rng, largest)
  lead_in = rng.between(1, 3000) * 1ms
  spell = if rng.chance(0.5) {
    Link { ..link, rate: link.rate / rng.between(10, 100) }
  } else {
    Link { ..link, loss_percent: rng.between(30, 95) }
  }

  var transfer = after_spell(link, spell, rng.between(2, 60) * 1s, lead_in, seed, sizes)

  // What's already queued still passes at the old rate, so the spell lasts until that has gone.
  _ = transfer.run(transfer.queue() + 30s)
  expect transfer.run(10s).percent_used >= 85
}
