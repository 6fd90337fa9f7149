// Runs transfers whose messages are small, or of mixed sizes.

import pacer { Settings }
import random
import /demo/bottleneck { Link }
import /tests/helpers/transfers { broadband, under_way }

// The start overshoots by ten of the largest messages, so the quiet spells have a queue to clear.
test "it fills the path with messages that are far smaller than the largest" {
  (rate, max_message_size) = each((125_000, 65_535), (12_500, 16_384))
  link = Link { ..broadband, rate }
  settings = Settings { max_message_size }
  var transfer = under_way(link, settings, lead_in: 60s, message_sizes: [each(100, 1200)])
  report = transfer.run(60s)
  expect report.percent_used >= 95
  expect report.mean_queue <= 10ms
}

// A full message in each round trip would be thirteen times this path's rate.
test "a large limit on sizes doesn't make it flood a slow path" {
  link = Link { ..broadband, rate: 125_000 }
  settings = Settings { max_message_size: 65_536 }
  var transfer = under_way(link, settings, lead_in: 30s, message_sizes: [100])
  report = transfer.run(60s)
  expect report.percent_used >= 95
  expect report.mean_queue < 10ms
}

// The lowest round trip is a small message's, and a full one takes fifteen times as long.
test "a few small messages don't make it flood a slow path" {
  sizes = List.filled_by(10, n => if n == 0 { 40 } else { 1500 })
  var transfer = under_way(Link { rate: 12_500, delay: 5ms }, lead_in: 30s, message_sizes: sizes)
  report = transfer.run(60s)
  expect report.percent_used >= 88
  expect report.mean_queue < 20ms
}

test "a slow path's queue stays under a message, whatever their sizes" (seed: u32) {
  var rng = random.new(seed)
  largest = rng.between(100, 65_536)
  sizes = [largest] + List.filled_by(rng.below(8), _ => max(largest >> rng.below(12), 1))
  link = Link { rate: largest * rng.between(2, 25), delay: rng.between(100, 40_000) * 1us }
  settings = Settings { max_message_size: largest * rng.between(1, 3) }
  var transfer = under_way(link, settings, lead_in: 120s, message_sizes: sizes)
  expect transfer.run(60s).mean_queue < largest * 1s / link.rate
}
