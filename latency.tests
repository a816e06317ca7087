fn warmed_up(latency: Duration) -> Baseline {
  var baseline = Baseline.new()
  for _ in 0..50 { expect baseline.observe(latency) is none }
  baseline
}

test "a baseline doesn't rise, however long latency stays high" {
  var baseline = warmed_up(10ms)
  for _ in 0..5000 { expect baseline.observe(30ms) == 3.0 }
}

test "a baseline follows a service that gets faster, but not one quick request" {
  var baseline = warmed_up(10ms)
  _ = baseline.observe(0ms)
  expect baseline.observe(10ms) is some(after_one) and after_one < 1.02
  for _ in 0..5000 { _ = baseline.observe(5ms) }
  expect baseline.observe(10ms) is some(after_many) and 1.99 < after_many <= 2.0
}

test "requests that take no time have a slowdown of 1" {
  var baseline = warmed_up(0s)
  expect baseline.observe(0s) == 1.0
}

test "a round has 30 requests, or as many as were in flight" {
  (in_flight, size) = each((1, 30), (30, 30), (80, 80))
  var round = Round.new()
  for _ in 0..2 {
    for _ in 1..size { expect round.add(2.0, in_flight) is none }
    expect round.add(2.0, 1) is some(reading) and reading.slowdown == 2.0 and reading.error == 0.0
  }
}

test "one straggler adds as much to a reading's error as to its slowdown" {
  var round = Round.new()
  for _ in 0..29 { _ = round.add(1.0, 1) }
  expect round.add(301.0, 1) is some(reading) and reading.slowdown == 11.0 and reading.error == 10.0
}
