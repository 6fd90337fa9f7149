// Compares the pacer with a plain log of everything that was reported to it.

import pacer { Pacer, Settings }

// A step's number picks one of the messages that have been sent, whether or not it's in flight.
type Step = send(u8) | ack(u8) | ack_all | loss(u8) | idle | wait(u8) | wait_long(u8)

type Sent { size: Int, at: MonotonicTime, is_in_flight: Bool }

type Run {
  pacer: Pacer,
  now: MonotonicTime,
  sent: List<Sent> = [],
  round_trips: List<(MonotonicTime, Duration)> = [],
  is_idle: Bool = false,
}

fn Run.ack(edit self, id: Int) {
  before = @pacer.model().delivery_rate
  message = @sent[id]
  expect @pacer.record_ack(id, @now) == message.is_in_flight
  if not message.is_in_flight { return }
  @sent[id].is_in_flight = false
  @round_trips.push((@now, @now - message.at))

  model = @pacer.model()
  recent = @round_trips.filter(((at, _)) => at >= @now - 10s)
  expect model.round_trip == recent.map(((_, length)) => length).min()
  if @is_idle { expect model.delivery_rate >= before }
  if model.delivery_rate > before {
    expect was_sent_as_fast(@sent[..id + 1], model.delivery_rate)
  }
}

// Whether some run of messages that ends with the last one left at `rate` or faster.
fn was_sent_as_fast(sent: [Sent], rate: Int) -> Bool {
  for first in 1..sent.size {
    elapsed = sent[sent.size - 1].at - sent[first - 1].at
    if sent[first..].sum(message => message.size) * 1_000_000 >= rate * elapsed.micros() {
      return true
    }
  }

  false
}

fn Run.step(edit self, step: Step) {
  match step {
    :send(extra) => {
      size = 1 + Int(extra)
      @pacer.record_send(@sent.size, size, @now)
      @sent.push(Sent { size, at: @now, is_in_flight: true })
      @is_idle = false
    }
    :ack(pick) => if @sent.size > 0 { @ack(Int(pick) % @sent.size) }
    :ack_all => for id in 0..@sent.size { @ack(id) }
    :loss(pick) => if @sent.size > 0 {
      id = Int(pick) % @sent.size
      expect @pacer.record_loss(id) == @sent[id].is_in_flight
      @sent[id].is_in_flight = false
    }
    :idle => {
      @pacer.record_idle()
      @is_idle = true
    }
    :wait(ms) => @now += Int(ms) * 1ms
    :wait_long(tenths) => @now += Int(tenths) * 100ms
  }
}

// The steps are repeated, so that even a short list lasts for many rounds.
test "the model agrees with the log, whatever is reported" (steps: List<Step>) {
  var run = Run { pacer: Pacer(Settings { max_message_size: 256 }), now: Clock.monotonic() }
  var latest_departure = run.now
  for n in 0..min(steps.size * 15, max(steps.size, 200)) {
    run.step(steps[n % steps.size])
    in_flight = run.sent.filter(message => message.is_in_flight).sum(message => message.size)
    expect run.pacer.model().in_flight == in_flight
    if run.pacer.next_departure(run.now) is some(departure) {
      expect departure >= latest_departure
      latest_departure = departure
    }
  }
}

test "the largest messages, ids and times are all handled" {
  size = 0xffff_ffff
  initial_round_trip = each(0s, 100ms, 1_000_000h)
  var pacer =
    Pacer(Settings { max_message_size: size, burst_messages: each(1, 1 << 24), initial_round_trip })
  first = MonotonicTime.distant_past()
  last = each(first, first + 1us, MonotonicTime.distant_future())
  for id in 0..3000 { pacer.record_send(Int.min_value() + id, size, first) }
  for id in 0..3000 { expect pacer.record_ack(Int.min_value() + id, last) }
  pacer.record_send(Int.max_value(), size, last)
  expect pacer.model().round_trip == last - first and pacer.model().in_flight == size
  expect pacer.next_departure(first) is some(departure) and departure >= last
}
