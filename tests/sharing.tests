// Runs senders over one bottleneck that they share, and whose acknowledgments can pass each other.

import pacer { Pacer }
import random

const message_size = 1500

type Ack { at: MonotonicTime, id: Int, sender: Int }

fn is_earlier(a: Ack, b: Ack) -> Bool { (a.at, a.id) < (b.at, b.id) }

type Outcome { percents_used: List<Int>, mean_queue: Duration }

type Trial {
  rate: Int,
  delay: Duration,
  senders: Int = 1,
  // Each acknowledgment is late by a random time of up to this.
  ack_jitter: Duration = 0s,
}

// The senders begin 1.3 seconds apart. They get `length` to settle, and are measured for as long.
fn Trial.run(self, length: Duration, seed: Int = 0) -> Outcome {
  start = Clock.monotonic()
  end = start + 2 * length
  var pacers = List.filled(@senders, Pacer()), acks = Heap<Ack>(), rng = random.new(seed)
  var now = start, free_at = start, id = 0
  var sent = List.filled(@senders, 0), total_queue = 0s

  while now < end {
    while acks.peek() is some(ack) and ack.at <= now {
      expect pacers[ack.sender].record_ack(ack.id, now)
      _ = acks.pop(is_earlier)
    }

    var wake = end
    for sender in 0..@senders {
      departure = pacers[sender].next_departure(max(now, start + sender * 1.3s)) else continue
      wake = min(wake, departure)
      if departure > now { continue }

      id += 1
      pacers[sender].record_send(id, message_size, now)
      if now >= start + length {
        sent[sender] += 1
        total_queue += max(free_at - now, 0s)
      }

      free_at = max(free_at, now) + message_size * 1s / @rate
      at = free_at + @delay + rng.between(0, @ack_jitter.micros()) * 1us
      acks.push(Ack { at, id, sender }, is_earlier)
    }

    now = min(wake, acks.peek()?.at else end)
  }

  Outcome {
    percents_used: sent.map(count => count * message_size * 100_000 / (@rate * length.ms())),
    mean_queue: total_queue / sent.sum(),
  }
}

test "it fills a path that reorders acknowledgments, with little queue" {
  (rate, ack_jitter, least_used, most_queue) =
    each((1_250_000, 5ms, 97, 7ms), (1_250_000, 20ms, 93, 7ms), (12_500_000, 20ms, 90, 3ms))
  outcome = Trial { rate, delay: 40ms, ack_jitter }.run(10s, seed: each(0..3))
  expect outcome.percents_used[0] >= least_used
  expect outcome.mean_queue <= most_queue
}

// These queues are longer than one sender's. NOTES.md asks whether that will do.
test "senders that share a path fill it, and each gets over half of an even share" {
  (senders, rate, delay, most_queue) =
    each((2, 5_000_000, 100ms, 20ms), (2, 1_250_000, 40ms, 50ms), (4, 1_250_000, 40ms, 85ms))
  outcome = Trial { rate, delay, senders }.run(100s)
  expect outcome.percents_used.sum() >= 94
  expect outcome.percents_used.all(percent => percent * senders > 50)
  expect outcome.mean_queue <= most_queue
}
