// Runs senders that get their data a little at a time, and so keep running dry.

import random
import /demo/bottleneck { Link }
import /demo/simulation { Report, Transfer }
import /tests/helpers/transfers { broadband, under_way }

// Gets `batch` more messages after each `interval`, and reports idleness whenever none is waiting.
type Stream { transfer: Transfer, batch: Int, interval: Duration, waiting: Int = 0 }

// It's busy for long enough to learn the path first.
fn Stream.new(link: Link, batch: Int, interval: Duration, busy_time: Duration = 5s) -> Stream {
  Stream { transfer: under_way(link, lead_in: busy_time), batch, interval }
}

fn Stream.rate(self) -> Int { @transfer.pacer.model().delivery_rate }

fn Stream.run_interval(edit self) -> Report {
  @waiting += @batch
  report = @transfer.run(@interval, messages: @waiting)
  @waiting -= report.messages_sent
  report
}

// Returns the lowest that the estimate was at the end of any interval.
fn Stream.run(edit self, length: Duration) -> Int {
  end = @transfer.now + length
  var lowest = @rate()
  while @transfer.now < end {
    _ = @run_interval()
    lowest = min(lowest, @rate())
  }

  lowest
}

test "a long trickle leaves the rate as it was, and the path is filled again at once" {
  var transfer = under_way(broadband)
  rate = transfer.pacer.model().delivery_rate
  for _ in 0..3000 { _ = transfer.run(10ms, messages: 1) }
  expect transfer.pacer.model().delivery_rate >= rate
  _ = transfer.run(50ms)
  expect transfer.run(500ms).percent_used >= 95
}

test "a steady stream keeps its rate for an hour" {
  (delay, batch, interval) = each((40ms, 1, 4ms), (100ms, 10, 1s / 30))
  var stream = Stream(Link { ..broadband, delay }, batch, interval)
  expect stream.run(1h) >= 1_200_000
}

test "a steady stream keeps its rate though its acknowledgments are bunched" {
  (rate, delay, ack_interval, interval) =
    each((555_000, 5ms, 75ms, 4658us), (840_000, 8ms, 92ms, 4697us), (249_000, 55ms, 76ms, 9875us))
  var stream = Stream(Link { rate, delay, ack_interval }, 1, interval, busy_time: 15s)
  expect stream.run(20m) >= rate * 96 / 100
}

// The queue grows by only 3 ms a second, so for a long time the sender still runs dry.
test "a stream builds no long queue on a path that has become just too slow for it" {
  var stream = Stream(broadband, 1, 4ms)
  _ = stream.run(20s)
  stream.transfer.link.rate = 374_000
  for _ in 0..300 {
    _ = stream.run(1s)
    expect stream.transfer.queue() < 400ms
  }
}

// The queue grows by under a millisecond in ten seconds. If each round trip were compared with a
// recent one, and not with the last that was remeasured, the quiet spell would never come.
test "a stream notices a queue that grows very slowly" {
  var stream = Stream(broadband, 1, 4ms), sent = 0, total_queue = 0s
  _ = stream.run(20s)
  stream.transfer.link.rate = 374_970
  end = stream.transfer.now + 40m
  while stream.transfer.now < end {
    report = stream.run_interval()
    sent += report.messages_sent
    total_queue += report.messages_sent * report.mean_queue
  }

  expect total_queue / sent < 10ms
}

test "a stream learns of a path that has become too slow for it" {
  var stream = Stream(broadband, 1, 4ms)
  _ = stream.run(60s)
  stream.transfer.link.rate = 125_000
  _ = stream.run(10s)
  expect stream.rate() <= 131_250
}

// Some batches leave at once, and some keep the sender busy for many rounds. Cruising is at 99%, so
// even a sender that's always busy can dip by a little.
test "no way of running dry wears the rate down" (seed: u32) {
  var rng = random.new(seed)
  var link = Link { rate: 1500 * rng.between(100, 600), delay: rng.between(5, 200) * 1ms }
  if rng.chance(0.3) { link.ack_interval = rng.between(5, 100) * 1ms }
  batch = rng.between(1, 1 << rng.below(9))
  percent_load = rng.between(3, 85)
  interval = batch * 1500s * 100 / (link.rate * percent_load)
  var stream = Stream(link, batch, interval, busy_time: 15s)
  expect stream.run(300s) >= link.rate * 95 / 100
}
