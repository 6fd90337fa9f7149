// Runs senders over one bottleneck that they share, and whose acknowledgments can pass each other.

import pacer { MessageCount, Pacer, Settings }
import random
import /demo/bottleneck { Bottleneck, Link }
import /tests/helpers/transfers { broadband }

const message_size = 1500

type Reply { at: MonotonicTime, id: Int, sender: Int, is_lost: Bool, is_marked: Bool }

fn is_earlier(a: Reply, b: Reply) -> Bool { (a.at, a.id) < (b.at, b.id) }

type Outcome {
  percents_used: List<Int>,
  percents_of_even_share: List<Int>,
  total_percent_used: Int,
  percent_lost: Int,
  mean_queue: Duration,
}

const first_frame = 5s

// A sender that's busy until its first frame, and reports idleness whenever no message is waiting.
type Video {
  frame_messages: Int,
  frames_per_second: Int = 30,
  // If not, it begins with its first frame, and sends each at once.
  is_paced: Bool = true,
  burst_messages: MessageCount = 10,
  frames: Int = 0,
  waiting: Int = 0,
}

// Times are from the start of the trial.
fn Video.next_frame(self) -> Duration { first_frame + @frames * 1s / @frames_per_second }

fn Video.take_frames(edit self, elapsed: Duration) {
  while @next_frame() <= elapsed {
    @frames += 1
    @waiting += @frame_messages
  }
}

fn Video.has_data(self) -> Bool { @waiting > 0 or (@is_paced and @frames == 0) }

type Trial {
  link: Link,
  senders: Int = 1,
  // The first sender may be a video. The rest always have data.
  video: Video? = none,
  // How far apart the senders begin.
  stagger: Duration = 1.3s,
  // Nothing is marked until this long after the start.
  marks_from: Duration = 0s,
}

// The senders get until `from` to settle, and are measured from then until `to`.
fn Trial.run(self, from: Duration, to: Duration, seed: Int = 0) -> Outcome {
  start = Clock.monotonic()
  end = start + to
  var pacers = List.filled(@senders, Pacer()), replies = Heap<Reply>()
  var bottleneck = Bottleneck(seed), now = start, id = 0
  var carried = List.filled(@senders, 0), lost = 0, total_queue = 0s
  var video = @video
  if video is some(stream) {
    pacers[0] = Pacer(Settings { burst_messages: stream.burst_messages })
  }

  while now < end {
    while replies.peek() is some(reply) and reply.at <= now {
      edit pacer = pacers[reply.sender]
      if reply.is_lost {
        expect pacer.record_loss(reply.id)
      } else {
        expect pacer.record_ack(reply.id, now, reply.is_marked)
      }

      _ = replies.pop(is_earlier)
    }

    var wake = end
    for sender in 0..@senders {
      var allowed = pacers[sender].next_departure(max(now, start + sender * @stagger))
      if sender == 0 and edit video is some(stream) {
        stream.take_frames(now - start)
        wake = min(wake, start + stream.next_frame())
        if not stream.has_data() {
          pacers[sender].record_idle()
          continue
        }

        if not stream.is_paced { allowed = now }
        if allowed == now and stream.waiting > 0 { stream.waiting -= 1 }
      }

      departure = allowed else continue
      wake = min(wake, departure)
      if departure > now { continue }

      id += 1
      pacers[sender].record_send(id, message_size, now)
      fate = bottleneck.carry(@link, message_size, now - start)
      is_lost = fate.is_lost
      if now >= start + from {
        if is_lost {
          lost += 1
        } else {
          carried[sender] += 1
          total_queue += fate.queue
        }
      }

      at = start + fate.reported_at
      is_marked = fate.is_marked and now >= start + @marks_from
      replies.push(Reply { at, id, sender, is_lost, is_marked }, is_earlier)
    }

    now = min(wake, replies.peek()?.at else end)
  }

  capacity = @link.rate * (to - from).ms() / 1000
  Outcome {
    percents_used: carried.map(count => count * message_size * 100 / capacity),
    percents_of_even_share: carried.map(count => count * message_size * 100 * @senders / capacity),
    total_percent_used: carried.sum() * message_size * 100 / capacity,
    percent_lost: lost * 100 / (lost + carried.sum()),
    mean_queue: total_queue / carried.sum(),
  }
}

// The buffer has 25 kB.
const small_buffer = Link { ..broadband, max_queue: 20ms }

const marking = Link { ..broadband, mark_queue: 5ms }
const fast_marking = Link { ..marking, rate: 12_500_000, delay: 100ms }

test "it fills a path that reorders acknowledgments, with little queue" {
  (rate, ack_jitter, least_used, most_queue) =
    each((1_250_000, 5ms, 97, 7ms), (1_250_000, 20ms, 93, 7ms), (12_500_000, 20ms, 90, 3ms))
  outcome = Trial { link: Link { ..broadband, rate, ack_jitter } }.run(10s, 20s, seed: each(0..3))
  expect outcome.percents_used[0] >= least_used
  expect outcome.mean_queue <= most_queue
}

// These queues are longer than one sender's, since the path neither drops nor marks.
test "senders that share a path fill it, and each gets over half of an even share" {
  (senders, rate, delay, most_queue) =
    each((2, 5_000_000, 100ms, 20ms), (2, 1_250_000, 40ms, 50ms), (4, 1_250_000, 40ms, 85ms))
  outcome = Trial { link: Link { rate, delay }, senders }.run(100s, 200s)
  expect outcome.percents_used.sum() >= 94
  expect outcome.percents_used.all(percent => percent * senders > 50)
  expect outcome.mean_queue <= most_queue
}

test "senders that share a small buffer lose little, and each gets its share" {
  trial = Trial { link: small_buffer, senders: 4, stagger: 1s }
  outcome = trial.run(20s, 60s)
  expect outcome.percent_lost < 8 and outcome.total_percent_used >= 95
  expect outcome.percents_used.all(percent => percent >= 18)
}

test "ten senders keep the queue short on a path that marks" {
  outcome = Trial { link: marking, senders: 10 }.run(30s, 50s)
  expect outcome.total_percent_used >= 95 and outcome.mean_queue < 20ms
}

test "senders that share a small buffer still back off if they find their losses late" {
  trial = Trial { link: Link { ..small_buffer, loss_timeout: 200ms }, senders: 4, stagger: 1s }
  outcome = trial.run(20s, 60s)
  expect outcome.percent_lost < 10 and outcome.total_percent_used >= 95
}

test "ten senders still keep the queue short at marks if their acknowledgments are bunched" {
  trial = Trial { link: Link { ..marking, ack_interval: 30ms }, senders: 10 }
  outcome = trial.run(30s, 60s)
  expect outcome.total_percent_used >= 80 and outcome.mean_queue < 25ms
}

fn expect_short_queue_and_fair_shares(outcome: Outcome) {
  expect outcome.total_percent_used >= 90 and outcome.mean_queue < 20ms
  expect outcome.percents_of_even_share.all(percent => percent >= 50)
}

test "senders that join a fast, long path that marks aren't starved behind a queue" {
  set_time_limit(120s)
  (senders, stagger) = each((10, 1.3s), (20, 1s))
  trial = Trial { link: fast_marking, senders, stagger }
  expect_short_queue_and_fair_shares(trial.run(100s, 200s))
}

test "a queue that stands when the last sender joins is soon cleared by marks" {
  trial = Trial { link: fast_marking, senders: 10, stagger: 900ms }
  expect_short_queue_and_fair_shares(trial.run(40s, 60s))
}

// Marks begin only once all have joined, so the later senders take a long queue for the path's own
// delay. That's the state that any unlucky spacing leads to.
test "marks clear any standing queue and share the path out, whenever senders joined" (seed: u32) {
  set_time_limit(120s)
  var rng = random.new(seed)
  senders = rng.between(5, 10)
  stagger = rng.between(300, 3000) * 1ms
  marks_from = senders * stagger
  rate = message_size * rng.between(1000, 2000)
  delay = rng.between(60, 150) * 1ms
  trial = Trial { link: Link { ..marking, rate, delay }, senders, stagger, marks_from }
  expect_short_queue_and_fair_shares(trial.run(marks_from + 40s, marks_from + 80s))
}

// The medians of nine runs, in which an upload joins the video at different times.
type Medians { used: Int, video: Int, upload: Int, mean_queue: Duration }

fn beside(video: Video, delay: Duration = 40ms) -> Medians {
  trial = Trial { link: Link { ..marking, delay }, senders: 2, video }
  runs = List.filled_by(9, n => Trial { ..trial, stagger: 10s + n * 710ms }.run(30s, 90s))
  Medians {
    used: runs.map(run => run.total_percent_used).sorted()[4],
    video: runs.map(run => run.percents_used[0]).sorted()[4],
    upload: runs.map(run => run.percents_used[1]).sorted()[4],
    mean_queue: runs.map(run => run.mean_queue).sorted()[4],
  }
}

test "an upload keeps going beside a video that takes half of a path that marks" {
  medians = beside(Video { frame_messages: 14 })
  expect medians.used >= 83 and medians.upload >= 30 and medians.video >= 49
  expect medians.mean_queue < 10ms
}

test "an upload takes most of what a smaller video leaves of a path that marks" {
  (frame_messages, least_used) = each((10, 75), (4, 95))
  medians = beside(Video { frame_messages })
  expect medians.used >= least_used and medians.mean_queue < 10ms
}

test "an upload keeps going beside a video that has no pacer" {
  expect beside(Video { frame_messages: 8, is_paced: false }).used >= 85
}

test "part of a short path stays empty beside a video, unless its burst is small" {
  (burst_messages, least_used) = each((10, 65), (1, 98))
  expect beside(Video { frame_messages: 10, burst_messages }, delay: 20ms).used >= least_used
}

// What an upload gets of the part of a path that a video leaves, as a percentage. The video takes
// from a third to half of the path.
fn percent_beside_drawn_video(seed: Int) -> Int {
  var rng = random.new(seed)
  messages_per_second = rng.between(400, 1200)
  frames_per_second = rng.between(24, 60)
  frame_messages = messages_per_second * rng.between(33, 50) / (100 * frames_per_second)
  trial = Trial {
    link: Link {
      ..marking,
      rate: message_size * messages_per_second,
      delay: rng.between(10, 100) * 1ms,
    },
    senders: 2,
    video: Video { frame_messages, frames_per_second, is_paced: rng.chance(0.5) },
    stagger: rng.between(6000, 20_000) * 1ms,
  }

  percents = trial.run(30s, 90s).percents_used
  percents[1] * 100 / (100 - percents[0])
}

// An upload whose messages fall into step with the frames is held back, so no bound suits every
// run.
test "beside nine videos in ten, an upload gets at least half of what's left" {
  set_time_limit(120s)
  percents = List.filled_by(200, seed => percent_beside_drawn_video(seed))
  expect percents.count(percent => percent < 50) <= 20
}
