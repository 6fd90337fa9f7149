// Compares the pacer with a plain log of everything that was reported to it.

import pacer { Pacer, Percent, Phase, Settings }
import random

const full_size = 256
const ten_messages = 10 * full_size
const max_rate = 1_000_000_000_000_000

// A step's number picks one of the messages sent on this path, whether or not it's in flight.
type Step =
  | send(u8)
  | report_send_late(u8)
  | ack(u8)
  | marked_ack(u8)
  | ack_all
  | loss(u8)
  | idle
  | change_path
  | report_old_path(Bool)
  | wait(u8)
  | wait_long(u8)

type Sent {
  size: Int,
  at: MonotonicTime,
  // How many acknowledgments had come when it left.
  acks_before: Int,
  was_quiet: Bool,
  // The bytes in flight just after it left, and how many losses had been reported.
  flight: Int,
  losses_before: Int,
  is_in_flight: Bool = true,
}

type Ack { id: Int, at: MonotonicTime, is_marked: Bool }

type Run {
  pacer: Pacer,
  loss_tolerance: Percent,
  now: MonotonicTime,
  // The log covers the present path alone, and counts its messages from 0. The pacer's ids go on.
  first_id: Int = 0,
  last_send: MonotonicTime? = none,
  sent: List<Sent> = [],
  acks: List<Ack> = [],
  lost_sizes: List<Int> = [],
  is_idle: Bool = false,
  sent_before_idle: Int = 0,
  sent_before_round: Int = 0,
  round_began: MonotonicTime = MonotonicTime.distant_past(),
  has_round_ended: Bool = false,
  // The samples of each round in which the sender was busy, and of the lull that followed it.
  busy_rounds: List<List<Int>> = [[]],
  // How far acknowledgments have run ahead of the rate, and the furthest in each busy round.
  surplus: Int = 0,
  bunches: List<Int> = [0],
  has_bunch_round_ended: Bool = false,
  // The rate when it last grew by a quarter in the start, and the busy rounds since.
  grown_rate: Int = 0,
  flat_rounds: Int = 0,
  was_start_cut_short: Bool = false,
  ceiling: Int? = none,
  growths_since_congestion: Int = 0,
  is_round_congested: Bool = false,
  // Whether each acknowledgment of this round was marked, and the round trip that ended the last.
  round_marks: List<Bool> = [],
  last_round_trip: Duration = 0s,
  latest_departure: MonotonicTime = MonotonicTime.distant_past(),
}

fn Run.new(loss_tolerance: Percent) -> Run {
  pacer = Pacer(Settings { max_message_size: full_size, loss_tolerance })
  Run { pacer, loss_tolerance, now: Clock.monotonic() }
}

fn Run.round_trip(self) -> Duration { @pacer.model().round_trip else 100ms }

fn Run.is_start_over(self) -> Bool { @flat_rounds == 3 or @was_start_cut_short }

fn Run.path_size(self) -> Int {
  @pacer.model().delivery_rate * @round_trip().micros() / 1_000_000
}

fn Run.room(self) -> Int { @path_size() + @largest_bunch() }

fn Run.in_flight(self) -> Int {
  @sent.filter(message => message.is_in_flight).sum(message => message.size)
}

fn Run.send(edit self, size: Int, at: MonotonicTime) {
  // Leaving the path empty for a round trip counts as saying that there was nothing to send.
  if @pacer.model().in_flight == 0
      and @pacer.next_departure(@acks.last()?.at else MonotonicTime.distant_past()) is some(free)
      and at - free > @round_trip() {
    @sent_before_idle = @sent.size
  }

  was_quiet = @pacer.model().phase == :quiet
  @pacer.record_send(@first_id + @sent.size, size, at)
  @last_send = at
  flight = @in_flight() + size
  losses_before = @lost_sizes.size
  @sent.push(Sent { size, at, acks_before: @acks.size, was_quiet, flight, losses_before })
  @is_idle = false
}

fn Run.ack(edit self, id: Int, is_marked: Bool = false) {
  before = @pacer.model()
  longest_round = max(4 * @round_trip(), 200ms)
  was_starting = before.phase == :starting
  message = @sent[id]
  expect @pacer.record_ack(@first_id + id, @now, is_marked) == message.is_in_flight
  if not message.is_in_flight { return }
  @sent[id].is_in_flight = false
  @acks.push(Ack { id, at: @now, is_marked })

  ends_round = id >= @sent_before_round or @now - @round_began >= longest_round
  if ends_round {
    @sent_before_round = @sent.size
    @round_began = @now
    @has_round_ended = true
    @has_bunch_round_ended = true
  }

  if @sample(id) is some(rate) {
    if @has_round_ended and @was_busy(id) {
      @busy_rounds.push([])
      @has_round_ended = false
    }

    @busy_rounds[@busy_rounds.size - 1].push(rate)
  }

  model = @pacer.model()
  recent = @acks.filter(ack => ack.at >= @now - 10s)
  expect model.round_trip == recent.map(ack => ack.at - @sent[ack.id].at).min()
  if @is_idle { expect model.delivery_rate >= before.delivery_rate }
  if model.delivery_rate > before.delivery_rate { expect model.delivery_rate == @sample(id) }
  expect model.delivery_rate == (@busy_rounds.last_items(10).flat_map(rates => rates).max() else 0)

  // The phase and the round trip haven't yet changed when a bunch is measured.
  pace = @pace_without_floor(before.phase, before.round_trip else 100ms)
  @measure_bunch(id, max(model.delivery_rate, pace))

  if was_starting and ends_round and @was_busy(id) and @sample(id) is not none {
    @flat_rounds += 1
    if model.delivery_rate * 4 > @grown_rate * 5 {
      @grown_rate = model.delivery_rate
      @flat_rounds = 0
    }
  }

  // A quiet spell begins after the start's round is counted, and a mark comes after both.
  is_quiet = model.phase == :quiet
  is_starting = not is_quiet and not @is_start_over()
  round_trip = @now - message.at
  @round_marks.push(is_marked)
  if is_marked and (not is_starting or round_trip * 2 > @round_trip() * 3) {
    is_standing = ends_round
      and not @round_marks.has(false)
      and @acks.all(ack => ack.is_marked or ack.at <= @now - 200ms)
      and [round_trip, @last_round_trip].any(each => each * 32 > @round_trip() * 33)
    if is_standing and @ceiling is some(ceiling) { @ceiling = (ceiling * 7).ceil_div(8) }
    @congest(@room(), ends_start: is_starting)
  }

  if ends_round {
    @round_marks = []
    @last_round_trip = round_trip
    if @was_busy(id) and not @is_round_congested { @grow_ceiling() }
    @is_round_congested = false
  }
}

fn Run.measure_bunch(edit self, id: Int, rate: Int) {
  gap = if @acks.size == 1 { 0s } else { @now - @acks[@acks.size - 2].at }
  ahead = Int(max(min(@surplus - i128(rate) * gap.micros() / 1_000_000, rate / 5), 0))
  @surplus = ahead + @sent[id].size
  if @has_bunch_round_ended and @was_busy(id) {
    @bunches.push(0)
    @has_bunch_round_ended = false
  }

  @bunches[@bunches.size - 1] = max(@bunches[@bunches.size - 1], ahead)
}

fn Run.largest_bunch(self) -> Int { @bunches.last_items(10).max() else 0 }

fn Run.grow_ceiling(edit self) {
  ceiling = @ceiling else return
  grown = ceiling + full_size * Int(2).pow(@growths_since_congestion)
  @growths_since_congestion += 1
  is_lifted = @pacer.model().phase != :quiet and grown >= @window_without_ceiling()
  @ceiling = if is_lifted { none } else { grown }
}

fn Run.congest(edit self, proposal: Int, ends_start: Bool) {
  @ceiling = max(min(@ceiling else proposal, proposal), 4 * full_size)
  @growths_since_congestion = 0
  @is_round_congested = true
  if ends_start and @path_size() >= 4 * full_size {
    @was_start_cut_short = true
    expect @pacer.model().phase == :draining
  }
}

// The newest message that had been acknowledged when this one left, or else the first.
fn Run.sample_start(self, id: Int) -> Int {
  @acks[..@sent[id].acks_before].map(ack => ack.id).max() else 0
}

// Whether the sender has had data ever since a message's sample began. A sample that goes back to
// the first message takes in the lull before it.
fn Run.was_busy(self, id: Int) -> Bool {
  @sample_start(id) >= max(@sent_before_idle, 1) and not @sent[id].was_quiet
}

// The rate that a message shows if it has just been acknowledged: the lower of how fast its data
// left and how fast data has been acknowledged since. Its data is all that followed the newest
// message that had been acknowledged when it left, so a burst is never judged by itself.
fn Run.sample(self, id: Int) -> Int? {
  message = @sent[id]
  newest_acked = @sample_start(id)
  last_ack = @acks[..message.acks_before].last()?.at else @sent[0].at
  ack_time = @now - last_ack
  if id == 0 or ack_time == 0s { return none }

  acked = @acks[message.acks_before..].sum(ack => @sent[ack.id].size)
  ack_rate = acked * 1_000_000 / ack_time.micros()
  sent = @sent[newest_acked + 1..id + 1].sum(each => each.size)
  send_time = max(message.at, last_ack) - @sent[newest_acked].at
  if send_time == 0s { ack_rate } else { min(ack_rate, sent * 1_000_000 / send_time.micros()) }
}

fn Run.lose(edit self, id: Int) {
  was_starting = @pacer.model().phase == :starting
  message = @sent[id]
  expect @pacer.record_loss(@first_id + id) == message.is_in_flight
  if not message.is_in_flight { return }
  @sent[id].is_in_flight = false
  @lost_sizes.push(message.size)

  toll = @lost_sizes[message.losses_before..].sum()
  acked = @acks[message.acks_before..].sum(ack => @sent[ack.id].size)
  traffic = max(message.flight, toll + acked)
  if @loss_tolerance == 100 or toll * 100 <= traffic * @loss_tolerance { return }
  is_heavy = toll >= 4 * full_size
  var proposal = max(@room(), message.flight - toll)
  if is_heavy and toll * 2 > traffic { proposal = message.flight - toll }
  @congest(proposal, ends_start: was_starting and is_heavy)
}

fn Run.change_path(edit self) {
  @pacer.record_path_change()
  self = Run {
    pacer: @pacer,
    loss_tolerance: @loss_tolerance,
    now: @now,
    first_id: @first_id + @sent.size,
    last_send: @last_send,
    latest_departure: @latest_departure,
  }

  expect @pacer.model().delivery_rate == 0 and @pacer.model().round_trip is none
}

fn Run.step(edit self, step: Step) {
  match step {
    :send(extra) => @send(1 + Int(extra), @now)
    :report_send_late(ms) => @send(full_size, max(@now - Int(ms) * 1ms, @last_send else @now))
    :ack(pick) => if @sent.size > 0 { @ack(Int(pick) % @sent.size) }
    :marked_ack(pick) => if @sent.size > 0 { @ack(Int(pick) % @sent.size, is_marked: true) }
    :ack_all => for id in 0..@sent.size { @ack(id) }
    :loss(pick) => if @sent.size > 0 { @lose(Int(pick) % @sent.size) }
    :idle => {
      @pacer.record_idle()
      @is_idle = true
      @sent_before_idle = @sent.size
    }
    :change_path => @change_path()
    :report_old_path(is_marked) => for id in 0..@first_id {
      expect not @pacer.record_ack(id, @now, is_marked) and not @pacer.record_loss(id)
    }
    :wait(ms) => @now += Int(ms) * 1ms
    :wait_long(tenths) => @now += Int(tenths) * 100ms
  }
}

fn Run.check(edit self) {
  expect @pacer.model().in_flight == @in_flight() and @pacer.model().ceiling == @ceiling
  phase = @pacer.model().phase
  expect phase == :quiet or (phase != :starting) == @is_start_over()
  if @pacer.next_departure(@now) is some(departure) {
    expect departure >= @latest_departure
    @latest_departure = departure
  }

  @check_window_and_pace()
}

table percent_of_rate(phase: Phase) -> Int {
  :starting    => 277
  :speeding_up => 125
  :draining    => 75
  :cruising    => 99
  :quiet       => 50
}

// These follow README.md and NOTES.md.
fn Run.check_window_and_pace(self) {
  model = @pacer.model()
  window = @window_without_ceiling()
  expect model.window == min(window, @ceiling else window)
  if model.phase == :quiet {
    expect (@pacer.next_departure(@now) is none) == (@count_in_flight() >= 2)
  }

  expect model.pacing_rate == max(@pace_without_floor(model.phase, @round_trip()), @pace_floor())
}

fn Run.count_in_flight(self) -> Int { @sent.count(message => message.is_in_flight) }

fn Run.window_without_ceiling(self) -> Int {
  model = @pacer.model()
  if model.phase == :quiet {
    count = @count_in_flight()
    return 2 * (if count == 0 { full_size } else { model.in_flight / count })
  }

  if model.round_trip is none { return ten_messages }
  newest_acked = @acks.map(ack => ack.id).max() else panic("a round trip has been timed")
  overtaken = @in_flight() - @sent[newest_acked + 1..].sum(message => message.size)
  max(2 * @room() + ten_messages, 3 * @room() / 2 + overtaken)
}

fn Run.pace_without_floor(self, phase: Phase, round_trip: Duration) -> Int {
  var rate = @pacer.model().delivery_rate
  path = rate * round_trip.micros() / 1_000_000
  bunch = @largest_bunch()
  if not @is_start_over() {
    least = if round_trip == 0s { max_rate } else { ten_messages * 1_000_000 / round_trip.micros() }
    rate = max(rate, least)
  }

  if phase is :draining | :cruising and bunch > 0 and @in_flight() > path + bunch {
    rate -= min(rate * bunch / (path + bunch), rate / 8)
  }

  (rate * percent_of_rate(phase)).ceil_div(100).clamp(1, max_rate)
}

// The last acknowledged message's size over its round trip, leaving out any that took no time.
fn Run.pace_floor(self) -> Int {
  last = @acks.last_where(ack => ack.at > @sent[ack.id].at) else return 0
  message = @sent[last.id]
  message.size * 1_000_000 / (last.at - message.at).micros()
}

// The steps are repeated, so that even a short list lasts for many rounds. Only the first two
// passes change the path, or no path would last that long.
test "the model agrees with the log, whatever is reported" (steps: List<Step>, tolerance: Percent) {
  var run = Run(tolerance)
  for n in 0..min(steps.size * 15, max(steps.size, 200)) {
    step = steps[n % steps.size]
    if step is :change_path and n >= 2 * steps.size { continue }
    run.step(step)
    run.check()
  }
}

// Generated steps seldom keep a sender busy for ten rounds. This one sends in bursts, and has its
// messages acknowledged in bunches and a little out of order. Most runs have a spell of heavy loss,
// and half have a change of path.
test "the model agrees with the log over a long, busy run" (seed: u32) {
  var rng = random.new(seed), answered = 0
  var run = Run(rng.choice([0, 5, 30, 100]) else panic("there are choices"))
  mark_chance = rng.choice([0.0, 0.02, 0.3, 0.9]) else panic("there are choices")
  lossy_from = rng.below(200)
  longest_wait = rng.choice([5, 30, 150]) else panic("there are choices")
  change_at = rng.below(300)
  for turn in 0..150 {
    if turn == change_at {
      run.change_path()
      answered = 0
    }

    for _ in 0..rng.below(4) { run.send(rng.between(1, full_size), run.now) }
    if rng.chance(0.02) { run.step(:idle) }
    run.now += rng.below(if rng.chance(0.03) { 600 } else { longest_wait }) * 5ms

    var bunch = List.filled_by(min(rng.below(5), run.sent.size - answered), n => answered + n)
    answered += bunch.size
    rng.shuffle(edit bunch)
    loss_chance = if lossy_from <= turn < lossy_from + 15 { 0.8 } else { 0.05 }
    for id in bunch {
      if rng.chance(loss_chance) { run.lose(id) } else { run.ack(id, rng.chance(mark_chance)) }
      run.check()
    }
  }
}

test "the largest messages, ids and times are all handled" {
  size = 0xffff_ffff
  initial_round_trip = each(0s, 100ms, 1_000_000h)
  var pacer =
    Pacer(Settings { max_message_size: size, burst_messages: each(1, 1 << 24), initial_round_trip })
  first = MonotonicTime.distant_past()
  is_marked = each(false, true)
  last = each(first, first + 1us, MonotonicTime.distant_future())
  for id in 0..3000 { pacer.record_send(Int.min_value() + id, size, first) }
  for id in 0..3000 {
    expect pacer.record_ack(Int.min_value() + id, last, is_marked)
  }

  pacer.record_send(Int.max_value(), size, last)
  expect pacer.model().round_trip == last - first and pacer.model().in_flight == size
  expect pacer.next_departure(first) is some(departure) and departure >= last

  pacer.record_path_change()
  expect pacer.model().in_flight == 0 and pacer.next_departure(first) is not none
  expect pacer.record_send(Int.max_value(), size, last) fails :id_out_of_order
}
