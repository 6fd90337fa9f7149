// Runs several senders over one bottleneck.
//
// The bottleneck is the demo's, but a Trial differs from the demo's Transfer in two ways, both on
// purpose:
// - Each reply comes when it's due, so they can pass each other, which tests reordering. A Transfer
//   keeps them in order, and README.md's figures for late acknowledgments go by that.
// - A message is counted when it leaves, so the shares, the losses and the queue all cover the same
//   messages. A Transfer counts use and loss as the replies come, since its link can change between
//   runs, and it has to show what has been delivered since.

import pacer { MessageCount, Pacer, Settings }
import /demo/bottleneck { Bottleneck, Fate, Link }
import ./times { time }

pub const message_size = 1500

const start = time(0)
const first_frame = start + 5s

pub data Trial {
  link: Link,
  senders: List<Sender>,
  // Nothing is marked until this long after the start.
  marks_from: Duration = 0s,
}

// Each list has an item for each sender.
pub data Outcome {
  percents_used: List<Int>,
  percents_of_even_share: List<Int>,
  total_percent_used: Int,
  percent_lost: Int,
  mean_queue: Duration,
}

// It's busy until its first frame, and reports idleness whenever no message is waiting.
pub data Video {
  frame_messages: Int,
  frames_per_second: Int = 30,
  // If not, it begins with its first frame, and sends each at once.
  is_paced: Bool = true,
  burst_messages: MessageCount = 10,
}

pub type Sender { pacer: Pacer, source: Source }

// An upload always has data, from the time that it joins.
type Source = upload(MonotonicTime) | video(Playback)

type Playback { video: Video, frames: Int = 0, waiting: Int = 0 }

pub fn Sender.upload(joins_after: Duration) -> Sender {
  Sender { pacer: Pacer(), source: :upload(start + joins_after) }
}

pub fn Sender.video(video: Video) -> Sender {
  pacer = Pacer(Settings { burst_messages: video.burst_messages })
  Sender { pacer, source: :video(Playback { video }) }
}

// Uploads that join in turn, `stagger` apart.
pub fn uploads(count: Int, stagger: Duration = 1.3s) -> List<Sender> {
  List.filled_by(count, n => Sender.upload(joins_after: n * stagger))
}

// Returns when the sender next has something to do. If that's `now`, it has to send a message.
fn Sender.take_turn(edit self, now: MonotonicTime) -> MonotonicTime? {
  match edit @source {
    :upload(joins_at) => @pacer.next_departure(max(now, joins_at))
    :video(playback) => playback.take_turn(edit @pacer, now)
  }
}

fn Playback.take_turn(edit self, edit pacer: Pacer, now: MonotonicTime) -> MonotonicTime {
  while @next_frame() <= now {
    @frames += 1
    @waiting += @video.frame_messages
  }

  if not @has_data() {
    pacer.record_idle()
    return @next_frame()
  }

  departure = if @video.is_paced { pacer.next_departure(now) else @next_frame() } else { now }
  if departure == now and @waiting > 0 { @waiting -= 1 }
  min(departure, @next_frame())
}

fn Playback.next_frame(self) -> MonotonicTime {
  first_frame + @frames * 1s / @video.frames_per_second
}

fn Playback.has_data(self) -> Bool { @waiting > 0 or (@video.is_paced and @frames == 0) }

type Reply { at: MonotonicTime, id: Int, sender: Int, is_lost: Bool, is_marked: Bool }

fn is_earlier(a: Reply, b: Reply) -> Bool { (a.at, a.id) < (b.at, b.id) }

// A trial that's under way.
type Run {
  trial: Trial,
  bottleneck: Bottleneck,
  now: MonotonicTime = start,
  last_id: Int = 0,
  replies: Heap<Reply> = Heap(),
}

// The senders get until `from` to settle, and are measured from then until `to`.
pub fn Trial.run(take self, from: Duration, to: Duration, seed: Int = 0) -> Outcome {
  capacity = @link.rate * (to - from).ms() / 1000
  var run = Run { trial: self, bottleneck: Bottleneck(seed) }
  _ = run.go_on(until: start + from)
  run.go_on(until: start + to).outcome(capacity)
}

// Returns a tally of the messages that leave meanwhile.
fn Run.go_on(edit self, until: MonotonicTime) -> Tally {
  var tally = Tally { carried: List.filled(@trial.senders.size, 0) }
  while @now < until {
    @take_replies()
    var wake = MonotonicTime.distant_future()
    for sender in 0..@trial.senders.size {
      next = @trial.senders[sender].take_turn(@now) else continue
      wake = min(wake, next)
      if next == @now { tally.add(sender, @send(sender)) }
    }

    @now = min(wake, @replies.peek()?.at else wake)
  }

  tally
}

fn Run.take_replies(edit self) {
  while @replies.peek() is some(reply) and reply.at <= @now {
    edit pacer = @trial.senders[reply.sender].pacer
    if reply.is_lost {
      expect pacer.record_loss(reply.id)
    } else {
      expect pacer.record_ack(reply.id, @now, reply.is_marked)
    }

    _ = @replies.pop(is_earlier)
  }
}

fn Run.send(edit self, sender: Int) -> Fate {
  @last_id += 1
  @trial.senders[sender].pacer.record_send(@last_id, message_size, @now)
  elapsed = @now - start
  fate = @bottleneck.carry(@trial.link, message_size, elapsed)
  at = start + fate.reported_at
  is_marked = fate.is_marked and elapsed >= @trial.marks_from
  @replies.push(Reply { at, id: @last_id, sender, is_lost: fate.is_lost, is_marked }, is_earlier)
  fate
}

// `carried` counts each sender's messages that got through.
type Tally { carried: List<Int>, lost: Int = 0, total_queue: Duration = 0s }

fn Tally.add(edit self, sender: Int, fate: Fate) {
  if fate.is_lost {
    @lost += 1
  } else {
    @carried[sender] += 1
    @total_queue += fate.queue
  }
}

// `capacity` is the bytes that the link could have carried.
fn Tally.outcome(self, capacity: Int) -> Outcome {
  senders = @carried.size
  total = @carried.sum()
  Outcome {
    percents_used: @carried.map(count => count * message_size * 100 / capacity),
    percents_of_even_share: @carried.map(count => count * message_size * 100 * senders / capacity),
    total_percent_used: total * message_size * 100 / capacity,
    percent_lost: @lost * 100 / (@lost + total),
    mean_queue: @total_queue / total,
  }
}
