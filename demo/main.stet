// Sends over a simulated path whose rate changes, and prints what the pacer makes of it.
// simulation.stet has the sender's loop.

import ./bottleneck { Link }
import ./simulation { Transfer }

fn megabits(rate: Int) -> Text { (F64(rate) / 125_000.0).to_fixed(1) }
fn millis(length: Duration) -> Text { (length.float_seconds() * 1000.0).to_fixed(1) }

fn print_row(cells: [Text]) {
  Console.print(cells.map(cell => cell.pad_start(13)).join(""))
}

// Prints a row for each second.
fn watch(title: Str, edit transfer: Transfer, seconds: Int, messages: Int? = none) {
  Console.print(title)
  for _ in 0..seconds {
    report = transfer.run(1s, messages)
    model = transfer.pacer.model()
    print_row([
      model.phase.name,
      megabits(model.delivery_rate),
      model.round_trip.map(length => millis(length)) else "unknown",
      "{report.percent_used}%",
      millis(report.mean_queue),
    ])
  }
}

fn main() {
  var transfer = Transfer(Link { rate: 1_250_000, delay: 40ms })
  print_row(["phase", "rate, Mbit/s", "trip, ms", "path used", "queue, ms"])
  watch("A path of 10 Mbit/s, with a delay of 40 ms", edit transfer, 3)

  transfer.link.rate = 5_000_000
  watch("It speeds up to 40 Mbit/s", edit transfer, 3)
  watch("The sender has only five messages a second", edit transfer, 3, messages: 5)

  transfer.link.ack_interval = 20ms
  watch("It has plenty again, and acknowledgments come in bunches", edit transfer, 3)

  transfer.link = Link { rate: 2_500_000, delay: 40ms }
  watch("The path slows to 20 Mbit/s, and the bunching ends", edit transfer, 4)
}
