import /tests/helpers/times { time }
import ./samples { sample_at }

// A sample that ends a round of 100 ms.
fn round_at(ms: Int) -> Sample { Sample { ..sample_at(time(ms), 100ms), rate: 100 } }

const queued = Findings {
  rate: 1000,
  round_trip: 80ms,
  is_new_lowest_round_trip: false,
  is_drained: false,
  bytes_to_show_growth: 0,
}

const drained = Findings { ..queued, is_drained: true }

fn Cycle.after(edit self, sample: Sample, findings: Findings) -> Phase {
  @advance(sample, findings)
  @phase
}

fn cruising_cycle() -> Cycle {
  Cycle {
    phase: :cruising,
    has_filled_path: true,
    cruising: Cruising { rate_before_speed_up: 1000 },
    spell_timer: SpellTimer { began_at: time(0) },
  }
}

test "starting ends after three rounds without growth" {
  var cycle = Cycle()
  for rate in [100, 200, 210, 220, 400, 450, 500] {
    expect cycle.after(round_at(0), Findings { ..queued, rate }) == :starting
  }

  expect cycle.after(round_at(0), Findings { ..queued, rate: 500 }) == :draining
  expect cycle.has_filled_path
}

test "a sender that's short of data doesn't conclude that the path is full" {
  var cycle = Cycle()
  for _ in 0..20 {
    cycle.advance(Sample { ..round_at(0), is_limited: true }, queued)
  }

  expect cycle.phase == :starting
}

test "it cruises for six rounds, speeds up for one, and drains until the queue has gone" {
  var cycle = cruising_cycle()
  within_round = Sample { ..round_at(0), ends_round: false }
  for _ in 0..5 { expect cycle.after(round_at(0), drained) == :cruising }
  expect cycle.after(within_round, drained) == :cruising
  expect cycle.after(round_at(0), drained) == :speeding_up
  expect cycle.after(within_round, queued) == :speeding_up
  expect cycle.after(round_at(0), queued) == :draining
  expect cycle.after(within_round, queued) == :draining
  expect cycle.after(within_round, drained) == :cruising
}

test "draining gives up after three rounds" {
  var cycle = Cycle { ..cruising_cycle(), phase: :speeding_up }
  expect cycle.after(round_at(0), queued) == :draining
  for _ in 0..2 { expect cycle.after(round_at(0), queued) == :draining }
  expect cycle.after(round_at(0), queued) == :cruising
}

test "a rate that has grown cuts cruising short" {
  var cycle = cruising_cycle()
  expect cycle.after(round_at(0), Findings { ..drained, rate: 1200 }) == :speeding_up
}

test "cruising is cut short only by growth of over an eighth since the last speeding up" {
  var cycle = cruising_cycle()
  expect cycle.after(round_at(0), Findings { ..drained, rate: 1125 }) == :cruising
  grown = Findings { ..drained, rate: 1126 }
  expect cycle.after(round_at(0), grown) == :speeding_up
  expect cycle.after(round_at(0), grown) == :draining
  for _ in 0..6 { expect cycle.after(round_at(0), grown) == :cruising }
  expect cycle.after(round_at(0), grown) == :speeding_up
}

// Cruises until it speeds up, and returns how many rounds of 1000 bytes that lasts.
fn Cycle.rounds_of_next_speed_up(edit self, findings: Findings) -> Int {
  while @phase != :speeding_up { @advance(round_at(0), findings) }

  var rounds = 1
  while @after(round_at(0), findings) == :speeding_up { rounds += 1 }
  rounds
}

test "a speeding up is long if the rate has grown, or it's the sixth since one was" {
  var cycle = cruising_cycle()
  level = Findings { ..drained, bytes_to_show_growth: 2001 }
  for rounds in [1, 1, 1, 1, 1, 3, 1] { expect cycle.rounds_of_next_speed_up(level) == rounds }
  grown = Findings { ..level, rate: 1126 }
  for rounds in [3, 1, 1, 1, 1, 1, 3] { expect cycle.rounds_of_next_speed_up(grown) == rounds }
}

test "what the rate gained during the start doesn't cut the first cruise short" {
  var cycle = Cycle()
  for rate in [1000, 1200, 1200] { cycle.advance(round_at(0), Findings { ..drained, rate }) }
  level = Findings { ..drained, rate: 1200 }
  expect cycle.after(round_at(0), level) == :draining
  for _ in 0..6 { expect cycle.after(round_at(0), level) == :cruising }
}

test "it goes quiet every ten seconds, for 200 ms after the queue empties" {
  var cycle = cruising_cycle()
  expect cycle.after(round_at(9999), queued) == :cruising
  expect cycle.after(round_at(10_000), queued) == :quiet
  expect cycle.after(round_at(10_500), queued) == :quiet
  expect cycle.after(round_at(10_600), drained) == :quiet
  expect cycle.after(round_at(10_799), drained) == :quiet
  expect cycle.after(Sample { ..round_at(10_800), sent_at: time(10_599) }, drained) == :quiet
  expect cycle.after(round_at(10_800), drained) == :cruising
  expect cycle.after(round_at(20_799), queued) == :cruising
  expect cycle.after(round_at(20_800), queued) == :quiet
}

test "a message that left just as the queue emptied can end the quiet spell" {
  var cycle = cruising_cycle()
  for ms in [10_000, 10_600] { expect cycle.after(round_at(ms), drained) == :quiet }
  expect cycle.after(Sample { ..round_at(10_800), sent_at: time(10_600) }, drained) == :cruising
}

test "a round trip that met no queue puts the quiet spell off" {
  var cycle = cruising_cycle()
  expect cycle.after(Sample { ..round_at(60_000), was_alone: true }, queued) == :cruising
  new_low = Findings { ..queued, is_new_lowest_round_trip: true }
  expect cycle.after(round_at(90_000), new_low) == :cruising
}

test "a start that a quiet spell interrupts carries on" {
  var cycle = Cycle {
    starting: Starting { grown_rate: 1000, flat_rounds: 1 },
    spell_timer: SpellTimer { began_at: time(0) },
  }

  for ms in [10_000, 10_100] { expect cycle.after(round_at(ms), drained) == :quiet }
  expect cycle.after(round_at(10_300), drained) == :starting
  expect cycle.after(round_at(10_400), drained) == :draining
}

// A step is an acknowledgment: the tenths of a second since the last, whether it ends a round,
// whether the queue has gone, and whether the sender ran dry. Only busy rounds age the rate, and
// only a busy speeding up renews it. At worst it drains for three, and cruises for six twice over.
test "it speeds up for a whole busy round in every 16 that aren't quiet" (
  steps: List<(u8, Bool, Bool, Bool)>,
) {
  var cycle = cruising_cycle(), ms = 0, rounds_without = 0
  for (tenths, ends_round, is_drained, is_limited) in steps + steps + steps {
    ms += Int(tenths) * 100
    before = cycle.phase
    sample = Sample { ..round_at(ms), ends_round, is_limited }
    cycle.advance(sample, Findings { ..queued, is_drained })
    if not ends_round or is_limited { continue }
    if before == :speeding_up {
      rounds_without = 0
    } else if before != :quiet {
      rounds_without += 1
      expect rounds_without < 16
    }
  }
}

test "a quiet spell begins the cruise again only if it has sped up since the last" {
  (has_sped_up, rounds_left) = each((true, 6), (false, 2))
  var cycle = cruising_cycle()
  cycle.cruising.rounds = 3
  cycle.speeding_up.has_finished_since_spell = has_sped_up
  for ms in [10_000, 10_100] { expect cycle.after(round_at(ms), drained) == :quiet }
  for _ in 0..rounds_left { expect cycle.after(round_at(10_300), drained) == :cruising }
  expect cycle.after(round_at(10_300), drained) == :speeding_up
}

test "a speeding up waits for a busy round, even across a quiet spell" {
  var cycle = Cycle { ..cruising_cycle(), phase: :speeding_up }
  dry = Sample { ..round_at(9999), is_limited: true }
  for _ in 0..20 { expect cycle.after(dry, drained) == :speeding_up }
  expect cycle.after(Sample { ..round_at(10_000), is_limited: true }, drained) == :quiet
  expect cycle.after(round_at(10_100), drained) == :quiet
  expect cycle.after(round_at(10_300), drained) == :speeding_up
  expect cycle.after(round_at(10_400), drained) == :draining
}

test "a lull makes a speeding up begin again, as a long one" {
  var cycle = Cycle { ..cruising_cycle(), phase: :speeding_up }
  bunched = Findings { ..drained, bytes_to_show_growth: 2001 }
  cycle.advance(Sample { ..round_at(0), is_limited: true }, bunched)
  expect cycle.rounds_of_next_speed_up(bunched) == 3
}

test "a dry sender goes quiet only once its round trip has grown by over an eighth" {
  var cycle = Cycle { ..cruising_cycle(), phase: :speeding_up }
  cycle.advance(Sample { ..round_at(0), is_limited: true, was_alone: true }, queued)
  (round_trip, phase) = each((90, Phase.speeding_up), (91, Phase.quiet))
  for ms in [9000, 18_000] {
    sample = Sample { ..round_at(ms), sent_at: time(ms - round_trip), is_limited: true }
    cycle.advance(sample, Findings { ..queued, round_trip: round_trip * 1ms })
  }

  expect cycle.phase == phase
}
