// Runs transfers over paths that lose messages however slowly they're sent.

import pacer { Settings }
import random
import /demo/bottleneck { Link }
import /tests/helpers/transfers { broadband, under_way, uneven_link }

test "random losses don't make it give up the path" {
  var transfer = under_way(Link { ..broadband, loss_interval: 20 }, Settings { loss_tolerance: 10 })
  expect transfer.run(20s).percent_used >= 85
}

test "it keeps most of a path whose random loss is within the tolerance" {
  (loss_percent, loss_tolerance, least_used) = each((1, 5, 95), (5, 5, 88), (15, 30, 70))
  link = Link { ..broadband, loss_percent }
  var transfer = under_way(link, Settings { loss_tolerance }, lead_in: 5s, seed: each(0..3))
  expect transfer.run(25s).percent_used >= least_used
}

test "light loss leaves most of a path whose acknowledgments are bunched" {
  link = Link { ..broadband, loss_percent: 1, ack_interval: 100ms }
  var transfer = under_way(link, lead_in: 20s, seed: each(0..5))
  expect transfer.run(40s).percent_used >= 85
}

test "light loss leaves most of a fast path, though it's found by a timeout" {
  (loss_percent, loss_timeout, least_used) = each((2, 200ms, 85), (1, 1s, 75))
  link = Link { ..broadband, rate: 12_500_000, loss_percent, loss_timeout }
  var transfer = under_way(link, lead_in: 5s)
  expect transfer.run(55s).percent_used >= least_used
}

// On the shortest of these, more is lost within a timeout than the path holds.
test "random loss of up to 2% leaves most of any path, even if it's reported a second late" (
  seed: u32,
) {
  var rng = random.new(seed)
  var link = if rng.chance(0.4) {
    uneven_link(edit rng)
  } else {
    Link { rate: 1500 * rng.between(100, 3000), delay: rng.between(1, 1 << rng.below(8)) * 1ms }
  }

  link.loss_percent = rng.between(1, 2)
  link.loss_timeout = if rng.chance(0.5) { 1s } else { rng.between(300, 1000) * 1ms }
  var transfer = under_way(link, lead_in: 15s, seed: seed)
  expect transfer.run(20s).percent_used >= 65
}
