// A sender that uses the pacer, on a simulated path. `Transfer.run` is the loop to copy, and
// bottleneck.stet stands in for the network.

import pacer { Pacer, Settings }
import ./bottleneck { Bottleneck, Link }

pub data Report {
  messages_sent: Int,
  // What was acknowledged, out of what the link could have carried.
  percent_used: Int,
  // Of the messages that were acknowledged or lost.
  percent_lost: Int,
  mean_queue: Duration,
  longest_queue: Duration,
}

// What the sender will learn about a message, and when.
type Reply { id: Int, size: Int, at: MonotonicTime, is_lost: Bool, is_marked: Bool }

type ReplyCounts { all: Int = 0, lost: Int = 0, acked_bytes: Int = 0 }

pub type Transfer {
  pub link: Link,
  // The messages take these sizes in turn.
  pub message_sizes: List<Int> = [1500],
  // The sender only wakes this often, so it has to catch up with a burst.
  pub timer_interval: Duration = 1us,
  pub readonly pacer: Pacer,
  pub readonly now: MonotonicTime,
  start: MonotonicTime,
  bottleneck: Bottleneck,
  next_id: Int = 0,
  // These come in order, so one that's late holds up those behind it.
  replies: Deque<Reply> = Deque(),
  // These are kept apart, since they don't hold up the replies to later messages.
  timeouts: Deque<Reply> = Deque(),
}

pub fn Transfer.new(link: Link, settings: Settings = Settings {}, seed: Int = 0) -> Transfer {
  start = MonotonicTime.distant_past() + 1h
  Transfer { link, pacer: Pacer(settings), now: start, start, bottleneck: Bottleneck(seed) }
}

// Runs for `length`, with `messages` to send in that time, or else with no end of them.
pub fn Transfer.run(edit self, length: Duration, messages: Int? = none) -> Report {
  end = @now + length
  first_id = @next_id
  var replies = ReplyCounts {}, queued = 0, total_queue = 0s, longest_queue = 0s

  while @now < end {
    @take_replies(edit replies)
    var wake = min(end, min(@replies.first()?.at else end, @timeouts.first()?.at else end))

    if @next_id - first_id == messages {
      @pacer.record_idle()
    } else if @pacer.next_departure(@now) is some(departure) {
      wake = min(wake, departure)
      if departure == @now and @send() is some(queue) {
        queued += 1
        total_queue += queue
        longest_queue = max(longest_queue, queue)
      }
    }

    @now = @start + (wake - @start).round_up(@timer_interval)
  }

  Report {
    messages_sent: @next_id - first_id,
    percent_used: replies.acked_bytes * 100_000 / (@link.rate * length.ms()),
    percent_lost: if replies.all == 0 { 0 } else { replies.lost * 100 / replies.all },
    mean_queue: if queued == 0 { 0s } else { total_queue / queued },
    longest_queue,
  }
}

// Changes the link, and tells the pacer. With `keeps_queue`, new messages wait behind the old ones,
// whose replies still come. Otherwise those are never heard of again.
pub fn Transfer.change_path(edit self, link: Link, keeps_queue: Bool = false) {
  @link = link
  @pacer.record_path_change()
  if keeps_queue { return }
  @bottleneck.clear()
  @replies = Deque()
  @timeouts = Deque()
}

// How long a message that left now would wait for the bottleneck.
pub fn Transfer.queue(self) -> Duration { @bottleneck.queue(@now - @start) }

fn Transfer.next_reply(edit self) -> Reply? {
  if @replies.first() is some(reply) and reply.at <= @now { return @replies.pop_front() }
  if @timeouts.first() is some(reply) and reply.at <= @now { return @timeouts.pop_front() }
  none
}

fn Transfer.take_replies(edit self, edit counts: ReplyCounts) {
  while @next_reply() is some(reply) {
    counts.all += 1
    if reply.is_lost {
      @pacer.record_loss(reply.id)
      counts.lost += 1
    } else if @pacer.record_ack(reply.id, @now, reply.is_marked) {
      counts.acked_bytes += reply.size
    }
  }
}

// Returns how long the message will queue, or none if it will be lost.
fn Transfer.send(edit self) -> Duration? {
  id = @next_id
  @next_id += 1
  size = @message_sizes[id % @message_sizes.size]
  @pacer.record_send(id, size, @now)

  fate = @bottleneck.carry(@link, size, @now - @start)
  at = @start + fate.reported_at
  reply = Reply { id, size, at, is_lost: fate.is_lost, is_marked: fate.is_marked }
  if fate.is_timeout { @timeouts.push_back(reply) } else { @replies.push_back(reply) }
  if fate.is_lost { none } else { fate.queue }
}
