// Runs transfers whose path changes, with or without a report of that.

import pacer { Settings }
import random
import /demo/bottleneck { Link }
import /tests/helpers/transfers { broadband, under_way }

test "it fills a path that gets ten times faster within two seconds" {
  var transfer = under_way(broadband)
  transfer.link.rate *= 10
  _ = transfer.run(2s)
  expect transfer.run(2s).percent_used >= 97
}

test "it follows a change in the round trip" {
  var transfer = under_way(broadband)
  transfer.link.delay = each(20ms, 200ms)
  _ = transfer.run(15s)
  expect transfer.run(2s).percent_used >= 95
  expect transfer.pacer.model().round_trip == transfer.link.delay + 1200us
}

test "it follows a path that gets far slower, and clears the queue" {
  var transfer = under_way(broadband)
  (slowdown, wait) = each((2, 3s), (10, 6s), (100, 30s))
  transfer.link.rate /= slowdown
  _ = transfer.run(wait)
  report = transfer.run(20s)
  expect report.percent_used >= 90
  expect report.mean_queue <= 5ms + 2 * 1500s / transfer.link.rate
}

test "it fills a much longer path within two seconds of being told of the change" {
  var transfer = under_way(broadband, lead_in: 5s)
  transfer.change_path(Link { ..broadband, delay: 200ms }, keeps_queue: each(false, true))
  _ = transfer.run(2s)
  expect transfer.run(7s).percent_used >= 95
}

test "it doesn't flood a far slower path when it's told of the change" {
  var transfer = under_way(Link { ..broadband, rate: 12_500_000 }, lead_in: 5s)
  transfer.change_path(Link { ..broadband, rate: 250_000 }, keeps_queue: each(false, true))
  report = transfer.run(3s)
  expect report.longest_queue < 200ms and report.percent_used >= 90
}

// The old paths are slow or fast, short or long, and may drop, mark, or lose everything. The new
// ones hold from about two messages to a hundred.
test "it fills a new path within 15 round trips of its first send, whatever the old was" (
  seed: u32,
) {
  var rng = random.new(seed)
  old_link = Link {
    rate: 1500 << rng.below(11),
    delay: (100 << rng.below(15)) * 1us,
    max_queue: if rng.chance(0.3) { rng.below(20) * 1ms } else { 1h },
    mark_queue: if rng.chance(0.3) { rng.between(-1, 5) * 1ms } else { none },
    ack_interval: if rng.chance(0.3) { 100ms } else { 1us },
    loss_percent: rng.choice([0, 0, 10, 50, 95, 100]),
  }

  message_sizes: List<Int> = if rng.chance(0.3) { [1, 1500, 1] } else { [1500] }
  lead_in = rng.between(1, 1 << rng.below(17)) * 1ms
  var transfer = under_way(old_link, Settings {}, lead_in, seed, message_sizes)

  link = Link { rate: 1500 * rng.between(100, 1000), delay: rng.between(10, 100) * 1ms }
  transfer.change_path(link)
  transfer.message_sizes = [1500]
  departure = transfer.pacer.next_departure(transfer.now) else panic("nothing is in flight")
  _ = transfer.run(departure - transfer.now + 15 * (link.delay + 1500s / link.rate))
  expect transfer.run(3s).percent_used >= 95
}

test "it fills a new path within a second of leaving one that lost nearly everything" {
  lossy = Link { ..broadband, loss_percent: each(95, 100) }
  var transfer = under_way(lossy, lead_in: 600s, seed: each(0..8))
  transfer.change_path(broadband)
  _ = transfer.run(1s)
  expect transfer.run(1s).percent_used >= 95
}
