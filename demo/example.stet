// README.md's example.

import pacer { Pacer, Settings }

fn main() {
  var sender = Pacer(Settings { max_message_size: 1200 })
  var now = Clock.monotonic(), next_id = 0

  // The pretend path carries one message in each millisecond, and acknowledges it 50 ms later.
  var acks = Deque<(Int, MonotonicTime)>(), path_free_at = now

  while next_id < 5000 {
    // There's no departure time while too much is in flight.
    departure = sender.next_departure(now) else MonotonicTime.distant_future()

    // A real sender waits for whichever comes first. This one just moves its clock on.
    if acks.first() is some((id, acked_at)) and acked_at <= departure {
      now = acked_at
      sender.record_ack(id, now)
      acks.pop_front()
    } else {
      now = departure
      sender.record_send(next_id, 1200, now)
      path_free_at = max(path_free_at, now) + 1ms
      acks.push_back((next_id, path_free_at + 50ms))
      next_id += 1
    }
  }

  sender.record_idle()  // Say so whenever you run out of data.

  model = sender.model()
  round_trip = model.round_trip else panic("messages have been acknowledged")
  Console.print("The path carries {model.delivery_rate} bytes a second.")
  Console.print("Its round trip is {round_trip}.")
}
