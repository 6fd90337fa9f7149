fn lowered_to(proposal: Int) -> Ceiling {
  var ceiling = Ceiling(1000)
  ceiling.lower(proposal)
  ceiling
}

fn Ceiling.after_round(edit self, is_busy: Bool = true, lift_at: ByteCount? = none) -> Int? {
  @end_round(is_busy, lift_at)
  @bytes
}

test "congestion only lowers it, and never under four full messages" {
  var ceiling = lowered_to(9000)
  (proposal, bytes) = each((9001, 9000), (4001, 4001), (3999, 4000), (-1, 4000))
  ceiling.lower(proposal)
  expect ceiling.bytes == bytes
}

test "its step doubles, until congestion sets that back to one message" {
  var ceiling = lowered_to(9000)
  for bytes in [9000, 10_000, 12_000, 16_000] { expect ceiling.after_round() == bytes }
  ceiling.lower(20_000)
  for bytes in [16_000, 17_000, 19_000] { expect ceiling.after_round() == bytes }
}

test "a round that isn't busy ends its congestion, but changes neither it nor its step" {
  var ceiling = lowered_to(9000)
  expect ceiling.after_round(is_busy: false) == 9000
  expect ceiling.after_round() == 10_000
  expect ceiling.after_round(is_busy: false) == 10_000
  expect ceiling.after_round() == 12_000
}

test "only growth lifts it, on reaching the window" {
  var ceiling = lowered_to(9000)
  expect ceiling.after_round(lift_at: 5000) == 9000
  expect ceiling.after_round(is_busy: false, lift_at: 5000) == 9000
  expect ceiling.after_round(lift_at: 10_001) == 10_000
  expect ceiling.after_round(lift_at: 12_000) is none
  expect ceiling.after_round(lift_at: 50_000) is none
}

test "it can grow for any number of rounds without being lifted" {
  var ceiling = lowered_to(9000)
  for _ in 0..100 { _ = ceiling.after_round() }
  expect ceiling.bytes == Int.max_value()
  expect ceiling.after_round(lift_at: Int.max_value()) is none
}
