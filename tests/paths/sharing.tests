// Runs busy senders over a path that they share.

import random
import /demo/bottleneck { Link }
import /tests/helpers/transfers { broadband, marking }
import /tests/helpers/trials { Outcome, Trial, message_size, uploads }

// The buffer has 25 kB.
const small_buffer = Link { ..broadband, max_queue: 20ms }

const fast_marking = Link { ..marking, rate: 12_500_000, delay: 100ms }

// These queues are longer than one sender's, since the path neither drops nor marks.
test "senders that share a path fill it, and each gets over half of an even share" {
  (senders, rate, delay, most_queue) =
    each((2, 5_000_000, 100ms, 20ms), (2, 1_250_000, 40ms, 50ms), (4, 1_250_000, 40ms, 85ms))
  outcome = Trial { link: Link { rate, delay }, senders: uploads(senders) }.run(100s, 200s)
  expect outcome.percents_used.sum() >= 94
  expect outcome.percents_used.all(percent => percent * senders > 50)
  expect outcome.mean_queue <= most_queue
}

test "senders that share a small buffer lose little, and each gets its share" {
  trial = Trial { link: small_buffer, senders: uploads(4, stagger: 1s) }
  outcome = trial.run(20s, 60s)
  expect outcome.percent_lost < 8 and outcome.total_percent_used >= 95
  expect outcome.percents_used.all(percent => percent >= 18)
}

test "ten senders keep the queue short on a path that marks" {
  outcome = Trial { link: marking, senders: uploads(10) }.run(30s, 50s)
  expect outcome.total_percent_used >= 95 and outcome.mean_queue < 20ms
}

test "senders that share a small buffer still back off if they find their losses late" {
  link = Link { ..small_buffer, loss_timeout: 200ms }
  trial = Trial { link, senders: uploads(4, stagger: 1s) }
  outcome = trial.run(20s, 60s)
  expect outcome.percent_lost < 10 and outcome.total_percent_used >= 95
}

test "ten senders still keep the queue short at marks if their acknowledgments are bunched" {
  trial = Trial { link: Link { ..marking, ack_interval: 30ms }, senders: uploads(10) }
  outcome = trial.run(30s, 60s)
  expect outcome.total_percent_used >= 80 and outcome.mean_queue < 25ms
}

fn expect_short_queue_and_fair_shares(outcome: Outcome) {
  expect outcome.total_percent_used >= 90 and outcome.mean_queue < 20ms
  expect outcome.percents_of_even_share.all(percent => percent >= 50)
}

test "senders that join a fast, long path that marks aren't starved behind a queue" {
  set_time_limit(120s)
  (senders, stagger) = each((10, 1.3s), (20, 1s))
  trial = Trial { link: fast_marking, senders: uploads(senders, stagger) }
  expect_short_queue_and_fair_shares(trial.run(100s, 200s))
}

test "a queue that stands when the last sender joins is soon cleared by marks" {
  trial = Trial { link: fast_marking, senders: uploads(10, stagger: 900ms) }
  expect_short_queue_and_fair_shares(trial.run(40s, 60s))
}

// Marks begin only once all have joined, so the later senders take a long queue for the path's own
// delay. That's the state that any unlucky spacing leads to.
test "marks clear any standing queue and share the path out, whenever senders joined" (seed: u32) {
  set_time_limit(120s)
  var rng = random.new(seed)
  senders = rng.between(5, 10)
  stagger = rng.between(300, 3000) * 1ms
  marks_from = senders * stagger
  rate = message_size * rng.between(1000, 2000)
  delay = rng.between(60, 150) * 1ms
  link = Link { ..marking, rate, delay }
  trial = Trial { link, senders: uploads(senders, stagger), marks_from }
  expect_short_queue_and_fair_shares(trial.run(marks_from + 40s, marks_from + 80s))
}
