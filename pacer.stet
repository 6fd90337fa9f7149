// Models a path's delivery rate and shortest round trip, and schedules each send to fill the path
// while keeping its queue short.
//
// Ask `next_departure` when to send, and report what happens with `record_send`, `record_ack`,
// `record_loss`, `record_idle` and `record_path_change`. The pacer reads no clock, and never waits.

pub module

must only panic explicitly

import ./core/bunching { Bunching }
import ./core/ceiling { Ceiling }
import ./core/cycle { Cycle, Findings }
import ./core/flight { Flight, Loss, Sample }
import ./core/marks { Marks }
import ./core/message_counts {
  heavy_loss_messages, initial_window_messages, known_path_messages, min_flight_messages,
  quiet_window_messages,
}
import ./core/peak { Peak }
import ./core/rates { ByteCount, Pace, Rate, bytes_in, max_rate, rate_of }
import ./core/round_trips { RoundTrips }
import ./core/schedule { Schedule }

pub type MessageSize = rates.MessageSize

// One of starting, speeding_up, draining, cruising and quiet.
pub type Phase = cycle.Phase

pub type RoundTrip = round_trips.RoundTrip

pub data Settings {
  // The largest message that will be sent, in bytes.
  max_message_size: MessageSize = 1500,
  // How many full messages may leave at once. A sender whose timer can be late needs a burst that
  // takes at least that long at the path's rate, or it can't catch up.
  burst_messages: MessageCount = 10,
  // A guess that sets the pace until the first acknowledgment.
  initial_round_trip: RoundTrip = 100ms,
  // Losing more than this share of the traffic is congestion, and at 100 no loss is. Random loss
  // looks the same, so a lossy link needs more than it loses.
  loss_tolerance: Percent = 5,
}

pub type Percent = Int where 0 <= it <= 100

// Even the largest burst of the largest messages fits in an Int, with room to spare.
pub type MessageCount = Int where 1 <= it <= 1 << 24

// What the pacer currently believes, and what it's doing about it. Rates are in bytes per second.
pub data Model {
  phase: Phase,
  // The highest recent delivery rate, which is 0 until one has been measured.
  delivery_rate: Int,
  // The lowest recent round trip.
  round_trip: Duration?,
  pacing_rate: Int,
  // No departure time is given while `in_flight` has reached `window`. Both are in bytes.
  window: Int,
  in_flight: Int,
  // The limit that congestion has put on the window, if there is one.
  ceiling: Int? = none,
}

// A report that can't be right. It changes nothing.
pub type Refusal = bad_size | id_out_of_order | time_out_of_order

Refusal is Shown {
  fn text(self) -> Text {
    match self {
      :bad_size => "a message's size has to be from 1 to max_message_size"
      :id_out_of_order => "each message needs a higher id than the last, even if it's sent again"
      :time_out_of_order => "the time is before that of an event that it has to follow"
    }
  }
}

// Paces one sender over one path at a time.
pub type Pacer {
  initial_round_trip: RoundTrip,
  loss_tolerance: Percent,
  internal readonly schedule: Schedule,
  internal readonly path: PathState,
  // A report has to be in order with these and the schedule's last send, whichever path they were
  // on.
  internal readonly last_id: Int?,
  internal readonly last_ack: MonotonicTime,
}
  claim every id: Int {
    @path.flight.sent_at(id) is none or (@last_id is some(last) and id <= last)
  }
  claim @path.flight.has_no_ack_after(@last_ack)

// All that belongs to one path, and is forgotten when the path changes.
internal data PathState {
  flight: Flight,
  delivery_rate: Peak,
  round_trips: RoundTrips,
  bunching: Bunching,
  cycle: Cycle,
  marks: Marks,
  ceiling: Ceiling,
  // The least that the pace can be, which is 0 until a round trip has been timed.
  pace_floor: Rate,
}

fn PathState.new(max_message_size: MessageSize) -> PathState {
  PathState {
    flight: Flight(),
    delivery_rate: Peak(),
    round_trips: RoundTrips(),
    bunching: Bunching(),
    cycle: Cycle(),
    marks: Marks(),
    ceiling: Ceiling(max_message_size),
    pace_floor: 0,
  }
}

pub fn Pacer.new(settings: Settings = Settings {}) -> Pacer {
  size = settings.max_message_size
  Pacer {
    initial_round_trip: settings.initial_round_trip,
    loss_tolerance: settings.loss_tolerance,
    schedule: Schedule(size, size * settings.burst_messages),
    path: PathState(size),
    last_id: none,
    last_ack: MonotonicTime.distant_past(),
  }
}

// When the next message may leave, which is `now` or later. It's none if too much is in flight, and
// then it's worth asking again after an acknowledgment or a loss. Asking reserves nothing.
pub fn Pacer.next_departure(self, now: MonotonicTime) -> MonotonicTime? {
  claim (result is none) == (@model().in_flight >= @model().window)
  claim if @model().in_flight == 0 { result is not none }
  claim if result is some(departure) { departure >= now and departure >= @schedule.last_send }

  if @path.flight.bytes >= @window() { return none }
  max(now, @schedule.due)
}

// Reports that a message of `size` bytes left at `at`. One that left ahead of its departure time is
// accepted, and those after it wait longer.
//
// Ids have to rise. If a message that's sent again kept its id, a late acknowledgment of the first
// copy would look like a very short round trip.
pub fn Pacer.record_send(edit self, id: Int, size: Int, at: MonotonicTime) fails Refusal {
  claim succeeds
    == (1 <= size <= @schedule.max_message_size
      and at >= old @schedule.last_send
      and (old @last_id is not some(last) or id > last))
  claim if fails { identical(self, old self) }
  claim if succeeds {
    @path.flight.sent_at(id) == at and @path.flight.bytes == old @path.flight.bytes + size
  }

  claim if succeeds { @last_id == id and @schedule.last_send == at }
  claim every other: Int {
    other == id or @path.flight.sent_at(other) == (old @path.flight).sent_at(other)
  }

  if not (1 <= size <= @schedule.max_message_size) { fail :bad_size }
  if @last_id is some(last) and id <= last { fail :id_out_of_order }
  if at < @schedule.last_send { fail :time_out_of_order }

  if @has_left_path_empty(at) { @path.flight.pause() }

  // While it's quiet, a burst would queue behind itself and spoil the round trip that's measured.
  // One that was saved up by the spell's end would overflow a small buffer.
  is_quiet = @path.cycle.phase == :quiet
  @path.flight.send(id, size, at, is_quiet)
  @last_id = id
  @schedule.spend(size, at, @pace(), gives_up_burst: is_quiet or @must_wait_for_bunch(size))
}

// Reports that a message's acknowledgment arrived at `at`. If one covers several messages, report
// each. Returns false, and changes nothing, if the message isn't in flight.
//
// `is_marked` says that a router put a congestion mark (ECN) on the message.
pub fn Pacer.record_ack(
  edit self,
  id: Int,
  at: MonotonicTime,
  is_marked: Bool = false,
) -> ignorable Bool fails Refusal {
  claim match (old self).path.flight.sent_at(id) {
    some(sent_at) => fails == (at < sent_at or at < old @last_ack)
    none => succeeds
  }

  claim if succeeds {
    result == (old self).is_in_flight(id) and not @is_in_flight(id)
  }

  claim if fails or not result { identical(self, old self) }
  claim if succeeds and result { @last_ack == at and @path.flight.delivered_at == at }
  claim every other: Int {
    other == id or @path.flight.sent_at(other) == (old @path.flight).sent_at(other)
  }

  sent_at = @path.flight.sent_at(id) else return false
  if at < sent_at or at < @last_ack { fail :time_out_of_order }

  sample =
    @path.flight.acknowledge(id, at, @longest_round()) else panic("the message was found above")
  @last_ack = at
  @learn(sample)
  @move_ceiling(sample, is_marked)
  true
}

// Reports that the sender has given up on a message, which takes it out of the flight. Losses past
// the tolerance are congestion. Returns false, and changes nothing, if the message isn't in flight.
pub fn Pacer.record_loss(edit self, id: Int) -> ignorable Bool {
  claim result == (old self).is_in_flight(id) and not @is_in_flight(id)
  claim if not result { identical(self, old self) }
  claim every other: Int {
    other == id or @path.flight.sent_at(other) == (old @path.flight).sent_at(other)
  }

  loss = @path.flight.lose(id) else return false
  if @is_past_tolerance(loss) { @back_off_at_loss(loss) }
  true
}

// Reports that the sender has nothing to send, so that the lull isn't mistaken for a slow path.
pub fn Pacer.record_idle(edit self) { @path.flight.pause() }

// Reports that the path has changed, so that the new one is learned as a new pacer would learn it.
// Every message in flight is given up, which isn't congestion. Resending is the caller's job.
//
// The schedule is kept, or a departure time could go backward, and each change would earn a burst.
pub fn Pacer.record_path_change(edit self) {
  claim every id: Int { not @is_in_flight(id) }
  claim @last_id == old @last_id and @last_ack == old @last_ack

  @path = PathState(@schedule.max_message_size)
}

// Whether a message has been sent, and not yet acknowledged or given up on.
pub fn Pacer.is_in_flight(self, id: Int) -> Bool { @path.flight.sent_at(id) is not none }

pub fn Pacer.model(self) -> Model {
  Model {
    phase: @path.cycle.phase,
    delivery_rate: @path.delivery_rate.highest,
    round_trip: @path.round_trips.lowest(),
    pacing_rate: @pace(),
    window: @window(),
    in_flight: @path.flight.bytes,
    ceiling: @path.ceiling.bytes,
  }
}

internal fn Pacer.largest_bunch(self) -> ByteCount { @path.bunching.largest() }

// Whether the message that just left has filled the ceiling, and acknowledgments come in bunches.
// A burst that was saved up while waiting for the next would bring the congestion straight back.
fn Pacer.must_wait_for_bunch(self, size: MessageSize) -> Bool {
  @path.ceiling.bytes is some(ceiling)
    and @path.flight.bytes >= ceiling
    and @largest_bunch() >= size
}

fn Pacer.learn(edit self, sample: Sample) {
  @path.delivery_rate.record(sample, sample.rate)

  // While speeding up, acknowledgments can outrun the estimate with no bunching at all.
  @path.bunching.record(sample, max(@path.delivery_rate.highest, @phase_pace()))

  // The path has just carried this message in this time, however many others it lost. Going by the
  // largest size or the lowest round trip instead would flood a slow path.
  round_trip = sample.acked_at - sample.sent_at
  if round_trip > 0s { @path.pace_floor = rate_of(sample.size, round_trip) }

  before = @path.round_trips.lowest()
  lowest = @path.round_trips.record(round_trip, sample.acked_at)

  @path.cycle.advance(sample, Findings {
    rate: @path.delivery_rate.highest,
    round_trip: lowest,
    is_new_lowest_round_trip: before is not some(previous) or lowest < previous,
    is_drained: @path.flight.bytes <= @drain_target(),
    bytes_to_show_growth: @path.bunching.bytes_to_show_growth(@path_size()),
  })
}

// Backs off at a mark, and grows the ceiling at a round's end.
//
// The claims spare the laws on marks from following all of an acknowledgment at once. They give
// their own numbers of messages, so that they check the code's constants.
fn Pacer.move_ceiling(edit self, sample: Sample, is_marked: Bool) {
  spec known_path = 4 * old @schedule.max_message_size
  spec least_ceiling = 4 * old @path.ceiling.full_size
  spec is_congestion = is_marked and not (old self).is_start_burst(sample)
  spec ends_start =
    is_congestion and old @path.cycle.phase == :starting and (old self).path_size() >= known_path

  claim @path.cycle.phase == if ends_start { :draining } else { old @path.cycle.phase }
  claim if not is_congestion { @path.ceiling == (old self).ceiling_without_mark(sample) }
  claim if is_congestion { @path.ceiling.is_round_congested != sample.ends_round }
  claim if is_congestion {
    @path.ceiling.bytes is some(ceiling)
      and ceiling == max(min((old self).room(), (old self).most_after_mark(sample)), least_ceiling)
  }

  // A mark belongs to the round that its acknowledgment ends, so it comes first.
  is_queue_standing = @path.marks.record(sample, is_marked, @round_trip())
  if is_marked and not @is_start_burst(sample) { @back_off_at_mark(is_queue_standing) }
  if sample.ends_round { @end_round(sample) }
}

fn Pacer.is_past_tolerance(self, loss: Loss) -> Bool {
  i128(loss.toll) * 100 > i128(loss.traffic) * @loss_tolerance
}

// The path had room for what it didn't lose. The model's room usually stands too, but not once
// most of the traffic has been lost, since the path may have shrunk.
fn Pacer.back_off_at_loss(edit self, loss: Loss) {
  is_heavy = loss.toll >= @messages(heavy_loss_messages)
  carried = loss.flight - loss.toll
  is_mostly_lost = is_heavy and loss.toll > loss.traffic - loss.toll
  @path.ceiling.lower(if is_mostly_lost { carried } else { max(carried, @room()) })
  if is_heavy { @cut_start_short() }
}

// The start's own bursts draw marks long before the path is full. A queue that stands shows in the
// round trip too.
fn Pacer.is_start_burst(self, sample: Sample) -> Bool {
  @path.cycle.phase == :starting
    and 2 * (sample.acked_at - sample.sent_at).micros() <= 3 * @round_trip().micros()
}

// If the queue stands, the room may take it in, so the ceiling comes down whatever the model says.
fn Pacer.back_off_at_mark(edit self, is_queue_standing: Bool) {
  var proposal = @room()
  if is_queue_standing and @path.ceiling.bytes is some(ceiling) {
    proposal = min(proposal, ceiling - ceiling / 8)
  }

  @path.ceiling.lower(proposal)
  @cut_start_short()
}

fn Pacer.cut_start_short(edit self) {
  if @path.cycle.phase == :starting and @path_size() >= @messages(known_path_messages) {
    @path.cycle.end_start(@path.delivery_rate.highest)
  }
}

// Reaching a quiet spell's small window would say nothing about what the path can take.
fn Pacer.end_round(edit self, sample: Sample) {
  lift_at: ByteCount? = if @path.cycle.phase == :quiet { none } else { @phase_window() }
  @path.ceiling.end_round(is_busy: not sample.is_limited, lift_at)
}

// Whether the sender could have sent into an empty path for a whole round trip, and didn't. Then it
// was idle, even if it didn't say so. A wait for the old path's pace says nothing about a new path.
fn Pacer.has_left_path_empty(self, at: MonotonicTime) -> Bool {
  due = if @path.flight.has_sent() { @schedule.due } else { MonotonicTime.distant_past() }
  @path.flight.bytes == 0 and at - max(due, @path.flight.delivered_at) > @round_trip()
}

fn Pacer.round_trip(self) -> RoundTrip { @path.round_trips.lowest() else @initial_round_trip }

// Old rates are forgotten by the round, and a rate that's too high builds a queue that makes rounds
// longer. Without this limit, the worse the estimate was, the longer it would be kept.
fn Pacer.longest_round(self) -> Duration { max(4 * @round_trip(), 200ms) }

fn Pacer.messages(self, count: MessageCount) -> ByteCount { count * @schedule.max_message_size }

// Heavy loss drags the estimate down without limit. The floor keeps messages going, and so keeps
// rounds short enough for the estimate to grow back quickly.
fn Pacer.pace(self) -> Pace { max(@phase_pace(), @path.pace_floor) }

// The pace that the estimate and the phase call for.
fn Pacer.phase_pace(self) -> Pace {
  var rate = @path.delivery_rate.highest

  // Early samples may cover only a message or two, so the start doesn't go by those alone.
  if not @path.cycle.has_filled_path {
    rate = max(rate, rate_of(@messages(initial_window_messages), @round_trip()))
  }

  if @path.cycle.phase is :draining | :cruising { rate -= @suspect_rate() }

  // Rounding up lets even the lowest rate grow.
  (rate * @path.cycle.phase.gain).ceil_div(100).clamp(1, max_rate)
}

// The part of the estimate to do without while a queue stands. If acknowledgments come unevenly,
// the highest sample is one that caught a bunch too many, and cruising at that rate builds a queue
// faster than draining clears it. A round trip that has grown looks like a queue too, so this is
// never more than an eighth.
fn Pacer.suspect_rate(self) -> Rate {
  rate = @path.delivery_rate.highest
  bunch = @largest_bunch()
  room = @room()
  if bunch == 0 or @path.flight.bytes <= room { return 0 }
  Int(min(i128(rate) * bunch / room, rate / 8))
}

// The bytes that the path holds with no queue, which is its bandwidth-delay product.
internal fn Pacer.path_size(self) -> i128 { bytes_in(@round_trip(), @path.delivery_rate.highest) }

// The most that can be in flight with no queue, counting what only waits for its acknowledgment.
fn Pacer.room(self) -> i128 { @path_size() + @largest_bunch() }

fn Pacer.drain_target(self) -> i128 {
  if @path.cycle.phase == :quiet { @window() } else { @path_size() }
}

fn Pacer.window(self) -> ByteCount {
  window = @phase_window()
  min(window, @path.ceiling.bytes else window)
}

// The window that the estimate and the phase call for. The pace normally keeps the flight well
// under this. It's there to limit the queue when the path slows down or stops, until the model
// catches up.
fn Pacer.phase_window(self) -> ByteCount {
  // Room for two of the largest messages could hold a long queue of small ones.
  if @path.cycle.phase == :quiet {
    return quiet_window_messages * (@path.flight.mean_size() else @schedule.max_message_size)
  }

  initial = @messages(initial_window_messages)
  if @path.round_trips.lowest() is none { return initial }

  // Twice what the present rate needs, so that there's room to find a higher one. On a short path,
  // losses that wait for a timeout could fill all of that.
  room = @room()
  usual = 2 * room + @schedule.burst
  wanted = Int(min(max(usual, room + room / 2 + @path.flight.overtaken()), Int.max_value()))
  max(wanted, if @path.cycle.has_filled_path { @messages(min_flight_messages) } else { initial })
}

// These let proved.stet state its conditions, and what its loops preserve.

// What the ceiling becomes if `sample` shows no congestion.
spec fn Pacer.ceiling_without_mark(self, sample: Sample) -> Ceiling {
  var pacer = self
  if sample.ends_round { pacer.end_round(sample) }
  pacer.path.ceiling
}

// The most that a mark on `sample` can leave the ceiling at, whatever the room.
spec fn Pacer.most_after_mark(self, sample: Sample) -> Int {
  ceiling = @path.ceiling.bytes else return Int.max_value()
  longer = max(sample.acked_at - sample.sent_at, @path.marks.last_round_trip)
  is_delayed = 32 * longer.micros() > 33 * @round_trip().micros()
  has_lasted = @path.marks.last_unmarked is not some(at) or sample.acked_at - at >= 200ms
  if sample.ends_round and @path.marks.is_round_all_marked and has_lasted and is_delayed {
    ceiling - ceiling / 8
  } else {
    ceiling
  }
}

// Whether it has kept these settings, and has no rate before it has a round trip.
internal spec fn Pacer.is_valid_for(self, settings: Settings) -> Bool {
  @schedule.max_message_size == settings.max_message_size
    and @schedule.burst == settings.max_message_size * settings.burst_messages
    and @initial_round_trip == settings.initial_round_trip
    and @path.ceiling.full_size == settings.max_message_size
    and @loss_tolerance == settings.loss_tolerance
    and (@path.round_trips.lowest() is not none or @path.delivery_rate.highest == 0)
}

// Whether the two have the same settings, and know all the same of their paths.
internal spec fn Pacer.has_learned_same(self, other: Pacer) -> Bool {
  @schedule.max_message_size == other.schedule.max_message_size
    and @schedule.burst == other.schedule.burst
    and @initial_round_trip == other.initial_round_trip
    and @loss_tolerance == other.loss_tolerance
    and identical(@path, other.path)
}

// Whether it refuses every report that the other finds out of order.
internal spec fn Pacer.is_as_strict_as(self, other: Pacer) -> Bool {
  @schedule.last_send >= other.schedule.last_send
    and @last_ack >= other.last_ack
    and (other.last_id is not some(theirs) or (@last_id is some(ours) and ours >= theirs))
}

internal fn Pacer.would_end_round(self, id: Int, at: MonotonicTime) -> Bool {
  @path.flight.would_end_round(id, at, @longest_round())
}
