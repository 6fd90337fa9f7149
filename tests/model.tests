// Compares the pacer with a plain log of everything that was reported to it.

import pacer { Pacer, Settings }

// A step's number picks one of the messages that have been sent, whether or not it's in flight.
type Step =
  | send(u8)
  | report_send_late(u8)
  | ack(u8)
  | ack_all
  | loss(u8)
  | idle
  | wait(u8)
  | wait_long(u8)

type Sent {
  size: Int,
  at: MonotonicTime,
  // How many acknowledgments had come when it left.
  acks_before: Int,
  is_in_flight: Bool = true,
}

type Ack { id: Int, at: MonotonicTime }

type Run {
  pacer: Pacer,
  now: MonotonicTime,
  sent: List<Sent> = [],
  acks: List<Ack> = [],
  is_idle: Bool = false,
}

fn Run.send(edit self, size: Int, at: MonotonicTime) {
  @pacer.record_send(@sent.size, size, at)
  @sent.push(Sent { size, at, acks_before: @acks.size })
  @is_idle = false
}

fn Run.ack(edit self, id: Int) {
  before = @pacer.model().delivery_rate
  message = @sent[id]
  expect @pacer.record_ack(id, @now) == message.is_in_flight
  if not message.is_in_flight { return }
  @sent[id].is_in_flight = false
  @acks.push(Ack { id, at: @now })

  model = @pacer.model()
  recent = @acks.filter(ack => ack.at >= @now - 10s)
  expect model.round_trip == recent.map(ack => ack.at - @sent[ack.id].at).min()
  if @is_idle { expect model.delivery_rate >= before }
  if model.delivery_rate > before { expect model.delivery_rate == @sample(id) }
}

// The rate that a message shows if it has just been acknowledged: the lower of how fast its data
// left and how fast data has been acknowledged since. Its data is all that followed the newest
// message that had been acknowledged when it left, so a burst is never judged by itself.
fn Run.sample(self, id: Int) -> Int? {
  message = @sent[id]
  earlier = @acks[..message.acks_before]
  newest_acked = earlier.map(ack => ack.id).max() else 0
  last_ack = earlier.last()?.at else @sent[0].at
  ack_time = @now - last_ack
  if id == 0 or ack_time == 0s { return none }

  acked = @acks[message.acks_before..].sum(ack => @sent[ack.id].size)
  ack_rate = acked * 1_000_000 / ack_time.micros()
  sent = @sent[newest_acked + 1..id + 1].sum(each => each.size)
  send_time = max(message.at, last_ack) - @sent[newest_acked].at
  if send_time == 0s { ack_rate } else { min(ack_rate, sent * 1_000_000 / send_time.micros()) }
}

fn Run.step(edit self, step: Step) {
  match step {
    :send(extra) => @send(1 + Int(extra), @now)
    :report_send_late(ms) => @send(256, max(@now - Int(ms) * 1ms, @sent.last()?.at else @now))
    :ack(pick) => if @sent.size > 0 { @ack(Int(pick) % @sent.size) }
    :ack_all => for id in 0..@sent.size { @ack(id) }
    :loss(pick) => if @sent.size > 0 {
      id = Int(pick) % @sent.size
      expect @pacer.record_loss(id) == @sent[id].is_in_flight
      @sent[id].is_in_flight = false
    }
    :idle => {
      @pacer.record_idle()
      @is_idle = true
    }
    :wait(ms) => @now += Int(ms) * 1ms
    :wait_long(tenths) => @now += Int(tenths) * 100ms
  }
}

// The steps are repeated, so that even a short list lasts for many rounds.
test "the model agrees with the log, whatever is reported" (steps: List<Step>) {
  var run = Run { pacer: Pacer(Settings { max_message_size: 256 }), now: Clock.monotonic() }
  var latest_departure = run.now
  for n in 0..min(steps.size * 15, max(steps.size, 200)) {
    run.step(steps[n % steps.size])
    in_flight = run.sent.filter(message => message.is_in_flight).sum(message => message.size)
    expect run.pacer.model().in_flight == in_flight
    if run.pacer.next_departure(run.now) is some(departure) {
      expect departure >= latest_departure
      latest_departure = departure
    }
  }
}

test "the largest messages, ids and times are all handled" {
  size = 0xffff_ffff
  initial_round_trip = each(0s, 100ms, 1_000_000h)
  var pacer =
    Pacer(Settings { max_message_size: size, burst_messages: each(1, 1 << 24), initial_round_trip })
  first = MonotonicTime.distant_past()
  last = each(first, first + 1us, MonotonicTime.distant_future())
  for id in 0..3000 { pacer.record_send(Int.min_value() + id, size, first) }
  for id in 0..3000 { expect pacer.record_ack(Int.min_value() + id, last) }
  pacer.record_send(Int.max_value(), size, last)
  expect pacer.model().round_trip == last - first and pacer.model().in_flight == size
  expect pacer.next_departure(first) is some(departure) and departure >= last
}
