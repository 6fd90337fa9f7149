// Simulates a path with one bottleneck, which queues, drops, marks and delays messages. Times are
// from the start of the simulation.

import random

pub data Link {
  // Bytes per second.
  rate: Int,
  // The round trip with no queue, apart from a message's own time in the bottleneck.
  delay: Duration,
  // A message that would have to queue for longer is dropped.
  max_queue: Duration = 1h,
  // A message that has to queue for longer is marked.
  mark_queue: Duration? = none,
  // Acknowledgments are held, and released together this often.
  ack_interval: Duration = 1us,
  // Each acknowledgment is late by a random time of up to this.
  ack_jitter: Duration = 0s,
  // One message in this many is lost after the bottleneck.
  loss_interval: Int? = none,
  // This share of the messages is lost there too, at random.
  loss_percent: Int? = none,
  // A loss is reported this long after its send, or else when its acknowledgment would have come.
  loss_timeout: Duration? = none,
}

// What becomes of a message.
pub data Fate {
  // How long it waits for the bottleneck, or would have if it hadn't been dropped.
  queue: Duration,
  is_lost: Bool,
  is_marked: Bool,
  // When the sender learns of it, and whether that's by a timeout.
  reported_at: Duration,
  is_timeout: Bool,
}

// The link isn't part of this, since it can change while messages are queued.
pub type Bottleneck {
  rng: random.Rng,
  messages_seen: Int = 0,
  // When it will be free, in nanoseconds, since a message's time in it may not be whole
  // microseconds.
  free_at: Int = 0,
}

pub fn Bottleneck.new(seed: Int) -> Bottleneck { Bottleneck { rng: random.new(seed) } }

// How long a message that left at `now` would wait.
pub fn Bottleneck.queue(self, now: Duration) -> Duration {
  max(@free_at - nanos(now), 0) / 1000 * 1us
}

// Throws away whatever is queued.
pub fn Bottleneck.clear(edit self) { @free_at = 0 }

// Takes in a message that leaves at `now`.
pub fn Bottleneck.carry(edit self, link: Link, size: Int, now: Duration) -> Fate {
  @messages_seen += 1
  queue = @queue(now)
  is_dropped = queue > link.max_queue
  if not is_dropped {
    @free_at = max(@free_at, nanos(now)) + size * 1_000_000_000 / link.rate
  }

  is_lost = is_dropped
    or (link.loss_interval is some(interval) and @messages_seen % interval == 0)
    or (link.loss_percent is some(percent) and @rng.below(100) < percent)
  is_marked = link.mark_queue is some(longest) and queue > longest
  jitter = @rng.between(0, link.ack_jitter.micros()) * 1us
  if is_lost and link.loss_timeout is some(timeout) {
    return Fate { queue, is_lost, is_marked, reported_at: now + timeout, is_timeout: true }
  }

  back = @free_at.ceil_div(1000) * 1us + link.delay + jitter
  Fate {
    queue,
    is_lost,
    is_marked,
    reported_at: back.round_up(link.ack_interval),
    is_timeout: false,
  }
}

fn nanos(length: Duration) -> Int { length.micros() * 1000 }
