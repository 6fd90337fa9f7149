// Decides when to speed up, drain the queue, cruise and go quiet.

import ./flight { Sample }
import ./rates { ByteCount, Rate }
import ./round_trips { RoundTrip, round_trip_lifetime }

// `gain` is the pace, as a percentage of the estimated delivery rate.
pub table Phase | gain: Int {
  // The first speeding up, which doubles the rate in each round until the path is full.
  starting      | 277
  speeding_up   | 125
  draining      | 75
  // Just under the estimate, so that a small error in it doesn't build a queue.
  cruising      | 99
  // The window does most of the work here. This empties a path that's smaller than even that.
  quiet         | 50
}

const flat_rounds_to_fill_path = 3
const cruising_rounds = 6

// A long speeding up builds more queue on a full path, so it's rare unless the rate is growing.
const speed_ups_per_long_one = 6

// If the round trip has grown, the flight may never get down to what the model says fits.
const max_draining_rounds = 3

// Long enough to overlap with the quiet spells of other senders on the path.
const quiet_time = 200ms

// What the model says once it has taken in a sample.
pub data Findings {
  rate: Rate,
  round_trip: RoundTrip,
  is_new_lowest_round_trip: Bool,
  // No more is in flight than this phase aims to get down to.
  is_drained: Bool,
  // What has to be acknowledged before a long speeding up can end.
  bytes_to_show_growth: ByteCount,
}

pub type Cycle {
  pub readonly phase: Phase = :starting,
  pub readonly has_filled_path: Bool = false,
  // Rounds since draining began.
  rounds_drained: Int = 0,
  // Rounds of the present cruise. On a long path they span several quiet spells.
  rounds_cruised: Int = 0,
  // Whether there's been a whole round of speeding up since the last quiet spell.
  has_sped_up: Bool = false,
  // Whether the present quiet spell interrupted a speeding up that has to be finished.
  owes_speed_up: Bool = false,
  // Speedings up that have begun since the last long one.
  speed_ups: Int = 0,
  // What has yet to be acknowledged before the present speeding up can end.
  bytes_to_speed_up: ByteCount = 0,
  // Rounds of starting since the rate last grew. On a slow path they span several quiet spells.
  flat_rounds: Int = 0,
  // The rate that growth is measured from.
  baseline: Rate = 0,
  // When the round trip was last measured with no queue, as far as can be told.
  remeasured_at: MonotonicTime = MonotonicTime.distant_future(),
  // The lowest round trip then. A sender that's running dry puts `remeasured_at` off, but not this,
  // or a queue that grew slowly enough would never be noticed.
  remeasured_round_trip: RoundTrip = 0s,
  // When the flight got small enough, in a quiet spell.
  quiet_since: MonotonicTime? = none,
}

pub fn Cycle.new() -> Cycle { Cycle {} }

pub fn Cycle.advance(edit self, sample: Sample, findings: Findings) {
  // One sender's quiet spell shows the others a new low, so they all go quiet together next time.
  if findings.is_new_lowest_round_trip or sample.was_alone { @remeasure(sample, findings) }
  if @is_dry_with_no_queue(sample) { @remeasured_at = sample.acked_at }

  match @phase {
    :starting => @start(sample, findings.rate)
    :speeding_up => @speed_up(sample, findings.bytes_to_show_growth)
    :draining => @drain(sample, findings.is_drained)
    :cruising => @cruise(sample, findings)
    :quiet => @stay_quiet(sample, findings)
  }

  if @phase != :quiet and sample.acked_at - @remeasured_at >= round_trip_lifetime {
    @go_quiet(sample)
  }
}

fn Cycle.remeasure(edit self, sample: Sample, findings: Findings) {
  @remeasured_at = sample.acked_at
  @remeasured_round_trip = findings.round_trip
}

// Such a sender needs no quiet spell. One would give it a backlog, and so a few busy rounds that
// measure the spell and not the path.
fn Cycle.is_dry_with_no_queue(self, sample: Sample) -> Bool {
  @phase == :speeding_up
    and sample.is_limited
    and sample.acked_at - sample.sent_at <= @remeasured_round_trip + @remeasured_round_trip / 8
}

fn Cycle.enter(edit self, phase: Phase) {
  @phase = phase
  @rounds_drained = 0
  @quiet_since = none
}

// The path is full once the rate stops growing by a quarter, though the sender has data. A round
// that was too short to time says nothing about that.
fn Cycle.start(edit self, sample: Sample, rate: Rate) {
  if not sample.ends_round or sample.is_limited or sample.rate is none { return }
  if rate > @baseline + @baseline / 4 {
    @baseline = rate
    @flat_rounds = 0
    return
  }

  @flat_rounds += 1
  if @flat_rounds >= flat_rounds_to_fill_path { @end_start(rate) }
}

// Concludes that the path is full at `rate`.
pub fn Cycle.end_start(edit self, rate: Rate) {
  @has_filled_path = true
  @baseline = rate
  @enter(:draining)
}

// Busy rounds age the rate, and all but these are slower than it. If a lull could use up the
// speeding up, a sender that kept running dry would lose a little of its rate each time.
fn Cycle.speed_up(edit self, sample: Sample, bytes_to_show_growth: ByteCount) {
  if sample.is_limited {
    @bytes_to_speed_up = bytes_to_show_growth
    return
  }

  @bytes_to_speed_up = max(@bytes_to_speed_up - sample.size, 0)
  if not sample.ends_round or @bytes_to_speed_up > 0 { return }
  @has_sped_up = true
  @enter(:draining)
}

fn Cycle.drain(edit self, sample: Sample, is_drained: Bool) {
  if sample.ends_round { @rounds_drained += 1 }
  if is_drained or @rounds_drained >= max_draining_rounds { @enter(:cruising) }
}

// If the last speeding up found more room, there may be more still, so the next comes early.
fn Cycle.cruise(edit self, sample: Sample, findings: Findings) {
  if not sample.ends_round { return }
  @rounds_cruised += 1
  has_grown = findings.rate > @baseline + @baseline / 8
  if @rounds_cruised < cruising_rounds and not has_grown { return }

  @speed_ups += 1
  is_long = has_grown or @speed_ups >= speed_ups_per_long_one
  if is_long { @speed_ups = 0 }
  @bytes_to_speed_up = if is_long { findings.bytes_to_show_growth } else { 0 }
  @rounds_cruised = 0
  @baseline = findings.rate
  @enter(:speeding_up)
}

// A quiet spell begins the cycle again, so that senders that share a path speed up together, and
// don't overrate it by taking turns. But on a long path, that could leave no time to speed up.
//
// A sender that has run dry may never finish speeding up, so it does that after the spell instead.
fn Cycle.go_quiet(edit self, sample: Sample) {
  is_owed = @phase == :speeding_up and not @has_sped_up
  if is_owed and not (sample.ends_round and sample.is_limited) { return }
  @owes_speed_up = is_owed
  if @has_sped_up { @rounds_cruised = 0 }
  @has_sped_up = false
  @enter(:quiet)
}

// The spell lasts until a message that was sent after the queue emptied has been timed.
fn Cycle.stay_quiet(edit self, sample: Sample, findings: Findings) {
  since = @quiet_since else {
    if findings.is_drained { @quiet_since = sample.acked_at }
    return
  }

  if sample.sent_at >= since and sample.acked_at - since >= quiet_time {
    @remeasure(sample, findings)
    @enter(
      if @owes_speed_up { :speeding_up } else if @has_filled_path { :cruising } else { :starting }
    )
  }
}
