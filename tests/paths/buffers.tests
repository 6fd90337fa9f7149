// Runs transfers over paths that drop or mark messages once a short queue has built up.

import pacer { Settings }
import /demo/bottleneck { Link }
import /demo/simulation { Transfer }
import /tests/helpers/transfers { broadband, under_way }

test "it fills a path that has hardly any buffer" {
  settings = each(Settings {}, Settings { loss_tolerance: 100 }, Settings { burst_messages: 3 })
  var transfer = under_way(Link { ..broadband, max_queue: 3ms }, settings)
  expect transfer.run(20s).percent_used >= 93
}

test "it fills a fast path whose buffer holds three messages" {
  var transfer = under_way(Link { ..broadband, rate: 12_500_000, max_queue: 360us }, lead_in: 5s)
  expect transfer.run(30s).percent_used >= 93
}

// The buffer has 10 kB at either rate.
test "it loses little when a path with a small buffer gets far slower" {
  var transfer = under_way(Link { ..broadband, max_queue: 8ms }, lead_in: 5s)
  transfer.link = Link { ..broadband, rate: 125_000, max_queue: 80ms }
  expect transfer.run(5s).percent_lost < 25
}

// The buffer has 20 kB, and a batch has 90.
test "a sender of batches stops overflowing a small buffer" {
  var transfer = Transfer(Link { ..broadband, max_queue: 16ms })
  for _ in 0..5 { _ = transfer.run(1s, messages: 60) }
  for _ in 5..30 { expect transfer.run(1s, messages: 60).percent_lost < 2 }
}

test "it fills a long path that marks" {
  var transfer = under_way(Link { ..broadband, delay: 600ms, mark_queue: 5ms }, lead_in: 10s)
  expect transfer.run(20s).percent_used >= 80
}
