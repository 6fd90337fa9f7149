// Keeps the highest value that the samples of the last few rounds have shown.
//
// Only rounds in which the sender was busy are counted. If the others were too, a long lull would
// push out every good sample, and leave only those that measured the lull.

import ./flight { Sample }
import ./rates { max_rate }

// Long enough to hold one whole cycle of speeding up, draining and cruising.
const rounds_kept = 10

// A rate, or the bytes that pass at some rate in up to a second.
type Value = Int where 0 <= it <= max_rate

pub type Peak {
  // The highest value of each round, with the current round first.
  rounds: [Value; rounds_kept] = [0; rounds_kept],
  is_round_over: Bool = false,
  pub readonly highest: Value = 0,
}
  claim @rounds.has(@highest) and every value in @rounds { value <= @highest }

pub fn Peak.new() -> Peak { Peak {} }

// Takes in what a sample showed, if it showed anything.
pub fn Peak.record(edit self, sample: Sample, shown: Value?) {
  claim if sample.is_limited or shown is none { @highest >= old @highest }
  claim if shown is some(value) { @highest >= value }
  claim @highest <= max(old @highest, shown else 0)

  if sample.ends_round { @is_round_over = true }
  value = shown else return

  if @is_round_over and not sample.is_limited {
    for index in reverse 1..rounds_kept { @rounds[index] = @rounds[index - 1] }
    @rounds[0] = 0
    @highest = @rounds.max() else panic("there are always rounds")
    @is_round_over = false
  }

  @rounds[0] = max(@rounds[0], value)
  @highest = max(@highest, value)
}
