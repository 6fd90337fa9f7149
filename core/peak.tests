import /tests/helpers/times { time }
import ./samples { sample_at }

fn Peak.see(edit self, value: Value, ends_round: Bool = true, is_limited: Bool = false) {
  @record(Sample { ..sample_at(time(0)), rate: value, is_limited, ends_round }, value)
}

test "the highest value lasts ten rounds, and then the next highest takes over" {
  var peak = Peak()
  for value in [900, 100, 700, 100, 100, 100, 100, 100, 100, 100] { peak.see(value) }
  for _ in 0..50 { peak.see(100, ends_round: false) }
  expect peak.highest == 900
  peak.see(100)
  expect peak.highest == 700
}

test "a lull doesn't age it, even once the sender is busy again" {
  var peak = Peak()
  peak.see(900)
  for _ in 0..1000 { peak.see(1, is_limited: true) }
  for _ in 0..9 { peak.see(100) }
  expect peak.highest == 900
  peak.see(100)
  expect peak.highest == 100
}

test "a limited sample can still raise it" {
  var peak = Peak()
  peak.see(900)
  peak.see(901, is_limited: true)
  expect peak.highest == 901
}

test "it agrees with a search of the last ten busy rounds" (steps: List<(u8, Bool, Bool)>) {
  var peak = Peak(), seen = List<(Int, Int)>(), round = 0, busy_round = 0, busy_rounds = 0
  for (value, ends_round, is_limited) in steps + steps + steps {
    if ends_round { round += 1 }
    if not is_limited and round != busy_round {
      busy_round = round
      busy_rounds += 1
    }

    seen.push((busy_rounds, Int(value)))
    peak.see(Int(value), ends_round, is_limited)
    expect peak.highest
      == seen.filter(((when, _)) => when > busy_rounds - 10).map(((_, shown)) => shown).max()
  }
}
