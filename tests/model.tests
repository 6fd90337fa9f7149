// Compares the pacer with a plain log of everything that was reported to it.

import pacer { Pacer, Phase, Settings }
import random

const full_size = 256

// A step's number picks one of the messages that have been sent, whether or not it's in flight.
type Step =
  | send(u8)
  | report_send_late(u8)
  | ack(u8)
  | ack_all
  | loss(u8)
  | idle
  | wait(u8)
  | wait_long(u8)

type Sent {
  size: Int,
  at: MonotonicTime,
  // How many acknowledgments had come when it left.
  acks_before: Int,
  was_quiet: Bool,
  is_in_flight: Bool = true,
}

type Ack { id: Int, at: MonotonicTime }

type Run {
  pacer: Pacer,
  now: MonotonicTime,
  sent: List<Sent> = [],
  acks: List<Ack> = [],
  is_idle: Bool = false,
  sent_before_idle: Int = 0,
  sent_before_round: Int = 0,
  round_began: MonotonicTime = MonotonicTime.distant_past(),
  has_round_ended: Bool = false,
  // The samples of each round in which the sender was busy, and of the lull that followed it.
  busy_rounds: List<List<Int>> = [[]],
  // The rate when it last grew by a quarter in the start, and the busy rounds since.
  grown_rate: Int = 0,
  flat_rounds: Int = 0,
  latest_departure: MonotonicTime = MonotonicTime.distant_past(),
}

fn Run.new() -> Run {
  Run { pacer: Pacer(Settings { max_message_size: full_size }), now: Clock.monotonic() }
}

fn Run.round_trip(self) -> Duration { @pacer.model().round_trip else 100ms }

fn Run.is_start_over(self) -> Bool { @flat_rounds == 3 }

fn Run.send(edit self, size: Int, at: MonotonicTime) {
  // Leaving the path empty for a round trip counts as saying that there was nothing to send.
  if @pacer.model().in_flight == 0
      and @pacer.next_departure(@acks.last()?.at else MonotonicTime.distant_past()) is some(free)
      and at - free > @round_trip() {
    @sent_before_idle = @sent.size
  }

  was_quiet = @pacer.model().phase == :quiet
  @pacer.record_send(@sent.size, size, at)
  @sent.push(Sent { size, at, acks_before: @acks.size, was_quiet })
  @is_idle = false
}

fn Run.ack(edit self, id: Int) {
  before = @pacer.model().delivery_rate
  longest_round = max(4 * @round_trip(), 200ms)
  was_starting = @pacer.model().phase == :starting
  message = @sent[id]
  expect @pacer.record_ack(id, @now) == message.is_in_flight
  if not message.is_in_flight { return }
  @sent[id].is_in_flight = false
  @acks.push(Ack { id, at: @now })

  ends_round = id >= @sent_before_round or @now - @round_began >= longest_round
  if ends_round {
    @sent_before_round = @sent.size
    @round_began = @now
    @has_round_ended = true
  }

  if @sample(id) is some(rate) {
    if @has_round_ended and @was_busy(id) {
      @busy_rounds.push([])
      @has_round_ended = false
    }

    @busy_rounds[@busy_rounds.size - 1].push(rate)
  }

  model = @pacer.model()
  recent = @acks.filter(ack => ack.at >= @now - 10s)
  expect model.round_trip == recent.map(ack => ack.at - @sent[ack.id].at).min()
  if @is_idle { expect model.delivery_rate >= before }
  if model.delivery_rate > before { expect model.delivery_rate == @sample(id) }
  expect model.delivery_rate == (@busy_rounds.last_items(10).flat_map(rates => rates).max() else 0)

  if was_starting and ends_round and @was_busy(id) and @sample(id) is not none {
    @flat_rounds += 1
    if model.delivery_rate * 4 > @grown_rate * 5 {
      @grown_rate = model.delivery_rate
      @flat_rounds = 0
    }
  }

  expect model.phase == :quiet or (model.phase != :starting) == @is_start_over()
}

// The newest message that had been acknowledged when this one left, or else the first.
fn Run.sample_start(self, id: Int) -> Int {
  @acks[..@sent[id].acks_before].map(ack => ack.id).max() else 0
}

// Whether the sender has had data ever since a message's sample began. A sample that goes back to
// the first message takes in the lull before it.
fn Run.was_busy(self, id: Int) -> Bool {
  @sample_start(id) >= max(@sent_before_idle, 1) and not @sent[id].was_quiet
}

// The rate that a message shows if it has just been acknowledged: the lower of how fast its data
// left and how fast data has been acknowledged since. Its data is all that followed the newest
// message that had been acknowledged when it left, so a burst is never judged by itself.
fn Run.sample(self, id: Int) -> Int? {
  message = @sent[id]
  newest_acked = @sample_start(id)
  last_ack = @acks[..message.acks_before].last()?.at else @sent[0].at
  ack_time = @now - last_ack
  if id == 0 or ack_time == 0s { return none }

  acked = @acks[message.acks_before..].sum(ack => @sent[ack.id].size)
  ack_rate = acked * 1_000_000 / ack_time.micros()
  sent = @sent[newest_acked + 1..id + 1].sum(each => each.size)
  send_time = max(message.at, last_ack) - @sent[newest_acked].at
  if send_time == 0s { ack_rate } else { min(ack_rate, sent * 1_000_000 / send_time.micros()) }
}

fn Run.lose(edit self, id: Int) {
  expect @pacer.record_loss(id) == @sent[id].is_in_flight
  @sent[id].is_in_flight = false
}

fn Run.step(edit self, step: Step) {
  match step {
    :send(extra) => @send(1 + Int(extra), @now)
    :report_send_late(ms) => @send(full_size, max(@now - Int(ms) * 1ms, @sent.last()?.at else @now))
    :ack(pick) => if @sent.size > 0 { @ack(Int(pick) % @sent.size) }
    :ack_all => for id in 0..@sent.size { @ack(id) }
    :loss(pick) => if @sent.size > 0 { @lose(Int(pick) % @sent.size) }
    :idle => {
      @pacer.record_idle()
      @is_idle = true
      @sent_before_idle = @sent.size
    }
    :wait(ms) => @now += Int(ms) * 1ms
    :wait_long(tenths) => @now += Int(tenths) * 100ms
  }
}

fn Run.check(edit self) {
  in_flight = @sent.filter(message => message.is_in_flight).sum(message => message.size)
  expect @pacer.model().in_flight == in_flight
  if @pacer.next_departure(@now) is some(departure) {
    expect departure >= @latest_departure
    @latest_departure = departure
  }

  @check_window_and_pace()
}

table percent_of_rate(phase: Phase) -> Int {
  :starting    => 277
  :speeding_up => 125
  :draining    => 75
  :cruising    => 99
  :quiet       => 50
}

// These follow README.md and NOTES.md. The largest bunch isn't shown, so it's read off the window.
fn Run.check_window_and_pace(self) {
  model = @pacer.model()
  ten_messages = 10 * full_size
  path = model.delivery_rate * @round_trip().micros() / 1_000_000
  bunch = (model.window - ten_messages) / 2 - path
  if model.phase == :quiet {
    count = @sent.count(message => message.is_in_flight)
    expect model.window == 2 * (if count == 0 { full_size } else { model.in_flight / count })
    expect (@pacer.next_departure(@now) is none) == (count >= 2)
  } else if model.round_trip is none {
    expect model.window == ten_messages
  } else {
    expect bunch >= 0 and model.window == 2 * (path + bunch) + ten_messages
  }

  var rate = model.delivery_rate
  if not @is_start_over() {
    if @round_trip() == 0s { return }
    rate = max(rate, ten_messages * 1_000_000 / @round_trip().micros())
  }

  if model.phase is :draining | :cruising and bunch > 0 and model.in_flight > path + bunch {
    rate -= min(rate * bunch / (path + bunch), rate / 8)
  }

  pace = max((rate * percent_of_rate(model.phase)).ceil_div(100), 1)
  expect model.pacing_rate == max(pace, @pace_floor())
}

// The last acknowledged message's size over its round trip, leaving out any that took no time.
fn Run.pace_floor(self) -> Int {
  last = @acks.last_where(ack => ack.at > @sent[ack.id].at) else return 0
  message = @sent[last.id]
  message.size * 1_000_000 / (last.at - message.at).micros()
}

// The steps are repeated, so that even a short list lasts for many rounds.
test "the model agrees with the log, whatever is reported" (steps: List<Step>) {
  var run = Run()
  for n in 0..min(steps.size * 15, max(steps.size, 200)) {
    run.step(steps[n % steps.size])
    run.check()
  }
}

// Generated steps seldom keep a sender busy for ten rounds. This one sends in bursts, and has its
// messages acknowledged in bunches and a little out of order.
test "the model agrees with the log over a long, busy run" (seed: u32) {
  var run = Run(), rng = random.new(seed), answered = 0
  longest_wait = rng.choice([5, 30, 150]) else panic("there are choices")
  for _ in 0..150 {
    for _ in 0..rng.below(4) { run.send(rng.between(1, full_size), run.now) }
    if rng.chance(0.02) { run.step(:idle) }
    run.now += rng.below(if rng.chance(0.03) { 600 } else { longest_wait }) * 5ms

    var bunch = List.filled_by(min(rng.below(5), run.sent.size - answered), n => answered + n)
    answered += bunch.size
    rng.shuffle(edit bunch)
    for id in bunch {
      if rng.chance(0.05) { run.lose(id) } else { run.ack(id) }
      run.check()
    }
  }
}

test "the largest messages, ids and times are all handled" {
  size = 0xffff_ffff
  initial_round_trip = each(0s, 100ms, 1_000_000h)
  var pacer =
    Pacer(Settings { max_message_size: size, burst_messages: each(1, 1 << 24), initial_round_trip })
  first = MonotonicTime.distant_past()
  last = each(first, first + 1us, MonotonicTime.distant_future())
  for id in 0..3000 { pacer.record_send(Int.min_value() + id, size, first) }
  for id in 0..3000 { expect pacer.record_ack(Int.min_value() + id, last) }
  pacer.record_send(Int.max_value(), size, last)
  expect pacer.model().round_trip == last - first and pacer.model().in_flight == size
  expect pacer.next_departure(first) is some(departure) and departure >= last
}
