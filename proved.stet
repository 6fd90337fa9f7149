// The laws are the rules that span many calls. Each is a function that makes those calls on a real
// Pacer, and its claim is proved for every run. They're in laws/, by topic, and this file has what
// they share. The package's users can't import it.
//
// The laws restate the pacer's numbers and arithmetic on purpose, so don't merge them with the
// code.

part laws/estimates, laws/departures, laws/floor, laws/reports, laws/congestion, laws/changes

import ./core/flight { Allowance, no_bytes_without_messages, send_keeps_to }
import ./core/rates { ByteCount, MessageSize, Pace, Rate, max_rate, micros_per_second }
import ./core/round_trips { lowest_is }
import ./pacer { Model, Pacer, Settings }

// Any report at all, including one that's refused. An acknowledgment says whether it's marked.
pub type Event =
  | send(Int, Int, MonotonicTime)
  | ack(Int, MonotonicTime, Bool)
  | loss(Int)
  | idle
  | path_change

// One message's send and acknowledgment, and all that's reported in between.
pub data Trip {
  id: Int,
  size: Int,
  sent_at: MonotonicTime,
  meanwhile: List<Event>,
  acked_at: MonotonicTime,
  is_marked: Bool = false,
}

// Returns false if the report was refused.
pub fn report(edit pacer: Pacer, event: Event) -> Bool {
  claim if event is not :send(_, _, _) { pacer.schedule == (old pacer).schedule }
  claim if event is not :ack(_, _, _) | :path_change {
    pacer.path.delivery_rate.highest == (old pacer).path.delivery_rate.highest
  }

  // A message keeps its size, and only a busy one's acknowledgment lowers the rate.
  claim every id: Int {
    if (old pacer).is_in_flight(id) and pacer.is_in_flight(id) {
      pacer.path.flight.size_of(id) == (old pacer).path.flight.size_of(id)
    }
  }

  claim if event is :ack(id, _, _) and not (old pacer).path.flight.is_busy(id) {
    pacer.path.delivery_rate.highest >= (old pacer).path.delivery_rate.highest
  }

  match event {
    :send(id, size, at) => pacer.record_send(id, size, at) catch _ { return false }
    :ack(id, at, is_marked) => _ = pacer.record_ack(id, at, is_marked) catch _ { return false }
    :loss(id) => pacer.record_loss(id)
    :idle => pacer.record_idle()
    :path_change => pacer.record_path_change()
  }

  true
}

// A pacer that has been given any reports at all.
fn after_history(settings: Settings, history: [Event]) -> Pacer {
  claim result.is_valid_for(settings)

  var pacer = Pacer(settings)
  for event in history {
    invariant pacer.is_valid_for(settings)

    _ = report(edit pacer, event)
  }

  pacer
}
