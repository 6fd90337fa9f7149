// Runs transfers whose acknowledgments come unevenly, or whose losses are found late.

import /demo/simulation { Link, Transfer }

const broadband = Link { rate: 1_250_000, delay: 40ms }

test "it fills a path that marks, though its acknowledgments come unevenly" {
  (ack_interval, ack_jitter, least_used) = each((30ms, 0s, 80), (100ms, 0s, 75), (1us, 20ms, 80))
  var transfer = Transfer(Link { ..broadband, mark_queue: 5ms, ack_interval, ack_jitter })
  _ = transfer.run(20s)
  report = transfer.run(40s)
  expect report.percent_used >= least_used and report.mean_queue < 10ms
}
