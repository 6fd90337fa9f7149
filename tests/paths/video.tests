// Runs an upload beside a video, on a path that marks.

import random
import /demo/bottleneck { Link }
import /tests/helpers/transfers { marking }
import /tests/helpers/trials { Outcome, Sender, Trial, Video, message_size }

// The video is the outcome's first sender, and the upload is its second.
fn run_beside(video: Video, link: Link, joins_after: Duration) -> Outcome {
  Trial { link, senders: [Sender.video(video), Sender.upload(joins_after)] }.run(30s, 90s)
}

// The medians of nine runs, in which an upload joins the video at different times.
type Medians { used: Int, video: Int, upload: Int, mean_queue: Duration }

fn beside(video: Video, delay: Duration = 40ms) -> Medians {
  link = Link { ..marking, delay }
  runs = List.filled_by(9, n => run_beside(video, link, joins_after: 10s + n * 710ms))
  Medians {
    used: runs.map(run => run.total_percent_used).sorted()[4],
    video: runs.map(run => run.percents_used[0]).sorted()[4],
    upload: runs.map(run => run.percents_used[1]).sorted()[4],
    mean_queue: runs.map(run => run.mean_queue).sorted()[4],
  }
}

test "an upload keeps going beside a video that takes half of a path that marks" {
  medians = beside(Video { frame_messages: 14 })
  expect medians.used >= 83 and medians.upload >= 30 and medians.video >= 49
  expect medians.mean_queue < 10ms
}

test "an upload takes most of what a smaller video leaves of a path that marks" {
  (frame_messages, least_used) = each((10, 75), (4, 95))
  medians = beside(Video { frame_messages })
  expect medians.used >= least_used and medians.mean_queue < 10ms
}

test "an upload keeps going beside a video that has no pacer" {
  expect beside(Video { frame_messages: 8, is_paced: false }).used >= 85
}

test "part of a short path stays empty beside a video, unless its burst is small" {
  (burst_messages, least_used) = each((10, 65), (1, 98))
  expect beside(Video { frame_messages: 10, burst_messages }, delay: 20ms).used >= least_used
}

// What an upload gets of the part of a path that a video leaves, as a percentage. The video takes
// from a third to half of the path.
fn percent_beside_drawn_video(seed: Int) -> Int {
  var rng = random.new(seed)
  messages_per_second = rng.between(400, 1200)
  frames_per_second = rng.between(24, 60)
  frame_messages = messages_per_second * rng.between(33, 50) / (100 * frames_per_second)
  rate = message_size * messages_per_second
  link = Link { ..marking, rate, delay: rng.between(10, 100) * 1ms }
  video = Video { frame_messages, frames_per_second, is_paced: rng.chance(0.5) }
  percents = run_beside(video, link, joins_after: rng.between(6000, 20_000) * 1ms).percents_used
  percents[1] * 100 / (100 - percents[0])
}

// An upload whose messages fall into step with the frames is held back, so no bound suits every
// run.
test "beside nine videos in ten, an upload gets at least half of what's left" {
  set_time_limit(120s)
  percents = List.filled_by(200, seed => percent_beside_drawn_video(seed))
  expect percents.count(percent => percent < 50) <= 20
}
