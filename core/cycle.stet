// Decides when to speed up, drain the queue, cruise and go quiet.

import ./flight { Sample }
import ./rates { ByteCount, Rate }
import ./round_trips { RoundTrip, round_trip_lifetime }

// `gain` is the pace, as a percentage of the estimated delivery rate.
pub table Phase | gain: Int {
  // The first speeding up, which doubles the rate in each round until the path is full.
  starting      | 277
  speeding_up   | 125
  draining      | 75
  // Just under the estimate, so that a small error in it doesn't build a queue.
  cruising      | 99
  // The window does most of the work here. This empties a path that's smaller than even that.
  quiet         | 50
}

const flat_rounds_to_fill_path = 3
const cruising_rounds = 6

// A long speeding up builds more queue on a full path, so it's rare unless the rate is growing.
const speed_ups_per_long_one = 6

// If the round trip has grown, the flight may never get down to what the model says fits.
const max_draining_rounds = 3

// Long enough to overlap with the quiet spells of other senders on the path.
const quiet_time = 200ms

// What the model says once it has taken in a sample.
pub data Findings {
  rate: Rate,
  round_trip: RoundTrip,
  is_new_lowest_round_trip: Bool,
  // No more is in flight than this phase aims to get down to.
  is_drained: Bool,
  // What has to be acknowledged before a long speeding up can end.
  bytes_to_show_growth: ByteCount,
}

// Each phase has a record of its own, which is kept while the others run.
pub type Cycle {
  pub readonly phase: Phase = :starting,
  pub readonly has_filled_path: Bool = false,
  starting: Starting = Starting {},
  speeding_up: SpeedingUp = SpeedingUp {},
  draining: Draining = Draining {},
  cruising: Cruising = Cruising {},
  quiet: Quiet = Quiet {},
  // This runs in every phase.
  spell_timer: SpellTimer = SpellTimer {},
}

type Starting {
  // The rate when it last grew by a quarter.
  grown_rate: Rate = 0,
  // Rounds since then. On a slow path they span several quiet spells.
  flat_rounds: Int = 0,
}

type SpeedingUp {
  // What has yet to be acknowledged before the present one can end.
  bytes_left: ByteCount = 0,
  // How many have begun since the last long one.
  count_since_long: Int = 0,
  // Whether one has been finished since the last quiet spell.
  has_finished_since_spell: Bool = false,
}

type Draining { rounds: Int = 0 }

type Cruising {
  // Rounds of the present cruise. On a long path they span several quiet spells.
  rounds: Int = 0,
  // The rate when the last speeding up began, or else when the start ended.
  rate_before_speed_up: Rate = 0,
}

type Quiet {
  // When the flight got small enough.
  drained_at: MonotonicTime? = none,
  // The phase that follows this spell.
  next_phase: Phase = :starting,
}

// Counts the time to the next quiet spell.
type SpellTimer {
  // When the round trip was last remeasured, or a sender that's running dry last put the spell off.
  began_at: MonotonicTime = MonotonicTime.distant_future(),
  // The lowest round trip when it was last measured with no queue, as far as can be told. Putting
  // the spell off doesn't renew this, or a queue that grew slowly enough would never be noticed.
  remeasured_round_trip: RoundTrip = 0s,
}

pub fn Cycle.new() -> Cycle { Cycle {} }

pub fn Cycle.advance(edit self, sample: Sample, findings: Findings) {
  // One sender's quiet spell shows the others a new low, so they all go quiet together next time.
  if findings.is_new_lowest_round_trip or sample.was_alone { @remeasure(sample, findings) }
  if @is_dry_with_no_queue(sample) { @spell_timer.began_at = sample.acked_at }

  match @phase {
    :starting => @start(sample, findings.rate)
    :speeding_up => @speed_up(sample, findings.bytes_to_show_growth)
    :draining => @drain(sample, findings.is_drained)
    :cruising => @cruise(sample, findings)
    :quiet => @stay_quiet(sample, findings)
  }

  if @phase != :quiet and sample.acked_at - @spell_timer.began_at >= round_trip_lifetime {
    @go_quiet(sample)
  }
}

fn Cycle.remeasure(edit self, sample: Sample, findings: Findings) {
  @spell_timer = SpellTimer {
    began_at: sample.acked_at,
    remeasured_round_trip: findings.round_trip,
  }
}

// Such a sender needs no quiet spell. One would give it a backlog, and so a few busy rounds that
// measure the spell and not the path.
fn Cycle.is_dry_with_no_queue(self, sample: Sample) -> Bool {
  remeasured = @spell_timer.remeasured_round_trip
  @phase == :speeding_up
    and sample.is_limited
    and sample.acked_at - sample.sent_at <= remeasured + remeasured / 8
}

// The path is full once the rate stops growing by a quarter, though the sender has data. A round
// that was too short to time says nothing about that.
fn Cycle.start(edit self, sample: Sample, rate: Rate) {
  proved require @phase == :starting

  if not sample.ends_round or sample.is_limited or sample.rate is none { return }
  if rate > @starting.grown_rate + @starting.grown_rate / 4 {
    @starting = Starting { grown_rate: rate, flat_rounds: 0 }
    return
  }

  @starting.flat_rounds += 1
  if @starting.flat_rounds >= flat_rounds_to_fill_path { @end_start(rate) }
}

// Concludes that the path is full at `rate`.
pub fn Cycle.end_start(edit self, rate: Rate) {
  proved require @phase == :starting

  @has_filled_path = true
  @cruising.rate_before_speed_up = rate
  @begin_draining()
}

// Busy rounds age the rate, and all but these are slower than it. If a lull could use up the
// speeding up, a sender that kept running dry would lose a little of its rate each time.
fn Cycle.speed_up(edit self, sample: Sample, bytes_to_show_growth: ByteCount) {
  if sample.is_limited {
    @speeding_up.bytes_left = bytes_to_show_growth
    return
  }

  @speeding_up.bytes_left = max(@speeding_up.bytes_left - sample.size, 0)
  if not sample.ends_round or @speeding_up.bytes_left > 0 { return }
  @speeding_up.has_finished_since_spell = true
  @begin_draining()
}

fn Cycle.begin_draining(edit self) {
  @phase = :draining
  @draining = Draining {}
}

fn Cycle.drain(edit self, sample: Sample, is_drained: Bool) {
  if sample.ends_round { @draining.rounds += 1 }
  if is_drained or @draining.rounds >= max_draining_rounds { @phase = :cruising }
}

// If the last speeding up found more room, there may be more still, so the next comes early.
fn Cycle.cruise(edit self, sample: Sample, findings: Findings) {
  if not sample.ends_round { return }
  @cruising.rounds += 1
  before = @cruising.rate_before_speed_up
  has_grown = findings.rate > before + before / 8
  if @cruising.rounds < cruising_rounds and not has_grown { return }

  @speeding_up.count_since_long += 1
  is_long = has_grown or @speeding_up.count_since_long >= speed_ups_per_long_one
  if is_long { @speeding_up.count_since_long = 0 }
  @speeding_up.bytes_left = if is_long { findings.bytes_to_show_growth } else { 0 }
  @cruising = Cruising { rounds: 0, rate_before_speed_up: findings.rate }
  @phase = :speeding_up
}

// A quiet spell begins the cycle again, so that senders that share a path speed up together, and
// don't overrate it by taking turns. But on a long path, that could leave no time to speed up.
//
// A sender that has run dry may never finish speeding up, so it does that after the spell instead.
fn Cycle.go_quiet(edit self, sample: Sample) {
  has_sped_up = @speeding_up.has_finished_since_spell
  must_finish = @phase == :speeding_up and not has_sped_up
  if must_finish and not (sample.ends_round and sample.is_limited) { return }
  if has_sped_up { @cruising.rounds = 0 }
  @speeding_up.has_finished_since_spell = false

  next_phase: Phase = if must_finish {
    :speeding_up
  } else if @has_filled_path {
    :cruising
  } else {
    :starting
  }

  @quiet = Quiet { next_phase }
  @phase = :quiet
}

// The spell lasts until a message that was sent after the queue emptied has been timed.
fn Cycle.stay_quiet(edit self, sample: Sample, findings: Findings) {
  since = @quiet.drained_at else {
    if findings.is_drained { @quiet.drained_at = sample.acked_at }
    return
  }

  if sample.sent_at >= since and sample.acked_at - since >= quiet_time {
    @remeasure(sample, findings)
    @phase = @quiet.next_phase
  }
}
