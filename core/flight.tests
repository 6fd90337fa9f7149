import /tests/helpers/times { time }

fn Flight.ack(edit self, id: Int, at: MonotonicTime) -> Sample? {
  require @sent_at(id) is not some(sent_at) or sent_at <= at

  @acknowledge(id, at, longest_round: 1s)
}

const ids_in_flight = List.filled_by(10, n => 20 + n)

// Sends messages 0 to 29, of 1000 bytes, 10 ms apart. The first 20 are acknowledged after 100 ms,
// and the last 10 are left in flight.
fn steady_flight() -> Flight {
  var flight = Flight()
  for id in 0..30 {
    if id >= 10 { _ = flight.ack(id - 10, time(id * 10)) }
    flight.send(id, 1000, time(id * 10))
  }

  flight
}

test "evenly spaced acknowledgments give the rate that the data was sent at" {
  var flight = steady_flight()
  expect flight.bytes == 10_000
  sample = flight.ack(20, time(300)) else panic("it's in flight")
  expect sample.rate == 100_000 and sample.sent_at == time(200) and not sample.is_limited
}

test "slow acknowledgments give their own rate" {
  var flight = steady_flight()
  expect flight.ack(20, time(400))?.rate == 50_000
}

test "bunched acknowledgments give no more than the send rate, in any order" {
  var flight = steady_flight()
  is_reversed = each(false, true)
  ids = if is_reversed { ids_in_flight.reversed() } else { ids_in_flight }
  rates = ids.filter_map(id => flight.ack(id, time(291))?.rate)
  expect rates.max() == 100_000
}

test "there's no rate from the first message, or from no time at all" {
  var flight = Flight()
  for id in 0..3 { flight.send(id, 1000, time(0)) }
  expect flight.ack(1, time(0)) is some(Sample { rate: none, .. })
  expect flight.ack(0, time(100)) is some(Sample { rate: none, .. })
  expect flight.ack(2, time(100))?.rate == 30_000
}

test "a pause limits samples until they begin after it" {
  var flight = steady_flight()
  flight.pause()
  flight.send(30, 1000, time(300))
  expect flight.ack(29, time(390))?.is_limited == true
  flight.send(31, 1000, time(390))
  expect flight.ack(30, time(400))?.is_limited == true
  flight.send(32, 1000, time(400))
  expect flight.ack(31, time(490))?.is_limited == true
  expect flight.ack(32, time(500))?.is_limited == false
}

test "a round ends once in each round trip" {
  var flight = steady_flight()
  ends = ids_in_flight.filter(id => flight.ack(id, time(400))?.ends_round == true)
  expect ends == [20]
}

test "a round that a long queue holds up ends anyway" {
  var flight = steady_flight()
  ends = ids_in_flight.filter(id => flight.ack(id, time(id * 250))?.ends_round == true)
  expect ends == [20, 24, 28]
}

test "a message that's sent in a quiet spell limits only its own sample" {
  var flight = steady_flight()
  flight.send(30, 1000, time(300), is_quiet: true)
  flight.send(31, 1000, time(310))
  expect [29, 30, 31].map(id => flight.ack(id, time(410))?.is_limited == true)
    == [false, true, false]
}

test "a message leaves the flight only once" {
  var flight = steady_flight()
  expect flight.lose(25) is not none and flight.lose(25) is none and flight.lose(0) is none
  expect flight.ack(each(0, 25, 30), time(400)) is none
  expect flight.bytes == 9000
}

test "a message is alone only if nothing else was in flight when it left" {
  var flight = Flight()
  for id in 0..2 { flight.send(id, 1000, time(0)) }
  expect [0, 1].map(id => flight.ack(id, time(100))?.was_alone == true) == [true, false]
  flight.send(2, 1000, time(100))
  expect flight.ack(2, time(200))?.was_alone == true
}

test "a loss gives the flight that its message left with, and all that's been lost since" {
  var flight = Flight()
  for id in 1..=3 { flight.send(id, id * 100, time(0)) }
  expect flight.lose(2) == Loss { flight: 300, toll: 200, traffic: 300 }
  flight.send(4, 400, time(0))
  _ = flight.ack(3, time(100))
  expect flight.lose(4) == Loss { flight: 800, toll: 400, traffic: 800 }
  expect flight.lose(4) is none
  expect flight.lose(1) == Loss { flight: 100, toll: 700, traffic: 1000 }
}

test "a message is overtaken once a later one has been acknowledged" {
  var flight = Flight()
  for id in 1..=4 { flight.send(id, id * 100, time(0)) }
  expect flight.overtaken() == 0
  _ = flight.ack(3, time(100))
  expect flight.overtaken() == 300
  _ = flight.lose(1)
  expect flight.overtaken() == 200
}
