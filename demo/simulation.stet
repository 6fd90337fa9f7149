// A sender that uses the pacer, on a simulated path with one bottleneck.

import pacer { Pacer, Settings }
import random

pub data Link {
  // Bytes per second.
  rate: Int,
  // The round trip with no queue, apart from a message's own time in the bottleneck.
  delay: Duration,
  // A message that would have to queue for longer is dropped.
  max_queue: Duration = 1h,
  // A message that has to queue for longer is marked.
  mark_queue: Duration? = none,
  // Acknowledgments are held, and released together this often.
  ack_interval: Duration = 1us,
  // Each acknowledgment is late by a random time of up to this. They still come in order.
  ack_jitter: Duration = 0s,
  // One message in this many is lost after the bottleneck.
  loss_interval: Int? = none,
  // This share of the messages is lost there too, at random.
  loss_percent: Int? = none,
  // A loss is reported this long after its send, or else when its acknowledgment would have come.
  loss_timeout: Duration? = none,
}

pub data Report {
  messages_sent: Int,
  // What was acknowledged, out of what the link could have carried.
  percent_used: Int,
  // Of the messages that were acknowledged or lost.
  percent_lost: Int,
  mean_queue: Duration,
  longest_queue: Duration,
}

// What the sender will learn about a message, and when.
type Reply { id: Int, size: Int, at: MonotonicTime, is_lost: Bool, is_marked: Bool }

type ReplyCounts { all: Int = 0, lost: Int = 0, acked_bytes: Int = 0 }

pub type Transfer {
  pub link: Link,
  // The messages take these sizes in turn.
  pub message_sizes: List<Int> = [1500],
  // The sender only wakes this often, so it has to catch up with a burst.
  pub timer_interval: Duration = 1us,
  pub readonly pacer: Pacer,
  pub readonly now: MonotonicTime,
  start: MonotonicTime,
  rng: random.Rng,
  next_id: Int = 0,
  // When the bottleneck will be free, in nanoseconds from the start.
  free_at: Int = 0,
  replies: Deque<Reply> = Deque(),
  // These are kept apart, since they don't hold up the replies to later messages.
  timeouts: Deque<Reply> = Deque(),
}

pub fn Transfer.new(link: Link, settings: Settings = Settings {}, seed: Int = 0) -> Transfer {
  start = MonotonicTime.distant_past() + 1h
  Transfer { link, pacer: Pacer(settings), now: start, start, rng: random.new(seed) }
}

// Runs for `length`, with `messages` to send in that time, or else with no end of them.
pub fn Transfer.run(edit self, length: Duration, messages: Int? = none) -> Report {
  end = @now + length
  first_id = @next_id
  var replies = ReplyCounts {}, queued = 0, total_queue = 0s, longest_queue = 0s

  while @now < end {
    @take_replies(edit replies)
    var wake = min(end, min(@replies.first()?.at else end, @timeouts.first()?.at else end))

    if @next_id - first_id == messages {
      @pacer.record_idle()
    } else if @pacer.next_departure(@now) is some(departure) {
      wake = min(wake, departure)
      if departure == @now and @send() is some(queue) {
        queued += 1
        total_queue += queue
        longest_queue = max(longest_queue, queue)
      }
    }

    @now = @start + (wake - @start).round_up(@timer_interval)
  }

  Report {
    messages_sent: @next_id - first_id,
    percent_used: replies.acked_bytes * 100_000 / (@link.rate * length.ms()),
    percent_lost: if replies.all == 0 { 0 } else { replies.lost * 100 / replies.all },
    mean_queue: if queued == 0 { 0s } else { total_queue / queued },
    longest_queue,
  }
}

// Changes the link, and tells the pacer. With `keeps_queue`, new messages wait behind the old ones,
// whose replies still come. Otherwise those are never heard of again.
pub fn Transfer.change_path(edit self, link: Link, keeps_queue: Bool = false) {
  @link = link
  @pacer.record_path_change()
  if keeps_queue { return }
  @free_at = 0
  @replies = Deque()
  @timeouts = Deque()
}

// How long a message that left now would wait for the bottleneck.
pub fn Transfer.queue(self) -> Duration { max(@free_at - @nanos(), 0) / 1000 * 1us }

fn Transfer.nanos(self) -> Int { (@now - @start).micros() * 1000 }

fn Transfer.next_reply(edit self) -> Reply? {
  if @replies.first() is some(reply) and reply.at <= @now { return @replies.pop_front() }
  if @timeouts.first() is some(reply) and reply.at <= @now { return @timeouts.pop_front() }
  none
}

fn Transfer.take_replies(edit self, edit counts: ReplyCounts) {
  while @next_reply() is some(reply) {
    counts.all += 1
    if reply.is_lost {
      @pacer.record_loss(reply.id)
      counts.lost += 1
    } else if @pacer.record_ack(reply.id, @now, reply.is_marked) {
      counts.acked_bytes += reply.size
    }
  }
}

// Returns how long the message will queue, or none if it will be lost.
fn Transfer.send(edit self) -> Duration? {
  id = @next_id
  @next_id += 1
  size = @message_sizes[id % @message_sizes.size]
  @pacer.record_send(id, size, @now)

  queue = @queue()
  is_dropped = queue > @link.max_queue
  if not is_dropped {
    @free_at = max(@free_at, @nanos()) + size * 1_000_000_000 / @link.rate
  }

  is_lost = is_dropped
    or (@link.loss_interval is some(interval) and (id + 1) % interval == 0)
    or (@link.loss_percent is some(percent) and @rng.below(100) < percent)
  is_marked = @link.mark_queue is some(longest) and queue > longest
  jitter = @rng.between(0, @link.ack_jitter.micros()) * 1us
  back = (@free_at.ceil_div(1000) * 1us + @link.delay + jitter).round_up(@link.ack_interval)
  reply = Reply { id, size, at: @start + back, is_lost, is_marked }
  if is_lost and @link.loss_timeout is some(timeout) {
    @timeouts.push_back(Reply { ..reply, at: @now + timeout })
  } else {
    @replies.push_back(reply)
  }

  if is_lost { none } else { queue }
}
