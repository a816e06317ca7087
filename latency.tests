const start = MonotonicTime.distant_past()

fn Baseline.observe_alone(edit self, latency: Duration, unevenness: F64 = 0.0) -> F64? {
  @observe(latency, start, unevenness, peers: 0)
}

fn warmed_up(latency: Duration) -> Baseline {
  var baseline = Baseline.new()
  for _ in 0..50 { expect baseline.observe_alone(latency) is none }
  baseline
}

test "a baseline doesn't rise, however long latency stays high" {
  var baseline = warmed_up(10ms)
  for _ in 0..5000 { expect baseline.observe_alone(30ms) == 3.0 }
}

test "a baseline follows a service that gets faster, but not one quick request" {
  var baseline = warmed_up(10ms)
  _ = baseline.observe_alone(0ms)
  expect baseline.observe_alone(10ms) is some(after_one) and after_one < 1.02
  for _ in 0..5000 { _ = baseline.observe_alone(5ms) }
  expect baseline.observe_alone(10ms) is some(after_many) and 1.99 < after_many <= 2.0
}

test "requests that take no time have a slowdown of 1" {
  var baseline = warmed_up(0s)
  expect baseline.observe_alone(0s) == 1.0
}

test "a round has 30 requests, or as many as were in flight" {
  (in_flight, size) = each((1, 30), (30, 30), (80, 80))
  (slowdown, last_in_flight) = each((1.0, 1), (2.0, in_flight / 2 + 1))
  var round = Round.new()
  for _ in 0..2 {
    for _ in 1..size {
      expect round.add(slowdown, in_flight, unevenness: 0.0) is none
    }

    reading =
      round.add(slowdown, last_in_flight, unevenness: 0.0) else panic("the round is complete")
    expect reading.slowdown == slowdown and reading.error == 0.0
  }
}

test "one straggler adds as much to a reading's error as to its slowdown" {
  var round = Round.new()
  for _ in 0..29 { _ = round.add(1.0, 1, unevenness: 0.0) }
  expect round.add(301.0, 1, unevenness: 0.0) is some(reading)
    and reading.slowdown == 11.0
    and reading.error == 10.0
}

test "one straggler isn't unevenness, but one slow request in ten is" {
  (one_in, least, most) = each((100, 0.0, 0.0), (10, 6.0, 7.5))
  var round = Round.new()
  for at in 1..100 {
    _ = round.add(if at % one_in == 0 { 100.0 } else { 1.0 }, 100, unevenness: 0.0)
  }

  expect round.add(100.0, 100, unevenness: 0.0) is some(reading)
    and least <= reading.unevenness <= most
}

test "with uneven latency, a round is longer unless it's brief or the climb is steep" {
  (fresh, slowdown, size) = each(
    (Round.new(), 1.0, 300),
    (Round.brief(), 1.0, 30),
    (Round.new(), 2.0, 541),
    (Round.brief(), 2.0, 541),
    (Round.new(), 20.0, 30),
  )

  var round = copy fresh
  for _ in 1..size { expect round.add(slowdown, 1, unevenness: 9.0) is none }
  expect round.add(slowdown, 1, unevenness: 9.0) is not none
}

test "a baseline for uneven latency is measured over more requests" {
  var baseline = Baseline.new()
  for _ in 0..1500 {
    expect baseline.observe_alone(10ms, unevenness: 10.0) is none
  }

  expect baseline.observe_alone(10ms, unevenness: 20.0) == 1.0
}

test "refining a baseline corrects it, but doesn't accept an overload" {
  // An overload ends the warm-up once it has taken as long as 50 requests of 15 ms.
  (latency, warm_up, slowdown) = each((5ms, 50, 1.0), (14ms, 50, 1.0), (60ms, 13, 4.0))
  var baseline = warmed_up(10ms)
  baseline.refine()
  for _ in 0..warm_up { expect baseline.observe_alone(latency) is none }
  expect baseline.observe_alone(latency) == slowdown
}

test "one straggler confirms an unevenness that was expected, and adds nothing to it" {
  var round = Round.new()
  for _ in 1..90 { _ = round.add(1.0, 1, unevenness: 2.0) }
  expect round.add(9000.0, 1, unevenness: 2.0) is some(reading) and reading.unevenness == 2.0
}

test "a baseline for uneven latency doesn't follow a lucky stretch far" {
  var baseline = Baseline.new()
  for _ in 0..10_000 { _ = baseline.observe_alone(10ms, unevenness: 10.0) }
  for _ in 0..300 { _ = baseline.observe_alone(1ms, unevenness: 10.0) }
  expect baseline.observe_alone(10ms, unevenness: 10.0) is some(slowdown) and slowdown < 1.05
}

test "a fall in load takes more evidence to pass for a climb in uneven latency" {
  // The load falls by 15, which doubles the 540 requests that it would otherwise take.
  var round = Round.new()
  expect round.add(2.0, 16, unevenness: 9.0) is none
  for _ in 1..1080 { expect round.add(2.0, 1, unevenness: 9.0) is none }
  expect round.add(2.0, 1, unevenness: 9.0) is not none
}

test "a baseline is measured over three batches, and doesn't follow the quick start of another" {
  var baseline = Baseline.new()
  for batch in 0..20 {
    for left in reverse 0..1000 {
      latency = if left >= 500 { 5ms } else { 15ms }
      slowdown = baseline.observe(latency, start, unevenness: 0.0, peers: left + 1)
      expect (slowdown is none) == (batch < 3)
      if left == 0 and slowdown is some(slowest) { expect 1.49 < slowest < 1.65 }
    }
  }
}

test "a baseline doesn't follow the quick start of a batch that's larger than any before" {
  var baseline = warmed_up(10ms)
  for left in reverse 500..1000 {
    _ = baseline.observe(5ms, start, unevenness: 0.0, peers: left)
  }

  expect baseline.observe_alone(10ms) == 1.0
}

test "the slow end of a batch isn't a round by itself" {
  var round = Round.new()
  for left in reverse 1..=50 { expect round.add(4.0, left, unevenness: 0.0) is none }
  for _ in 51..98 { expect round.add(4.0, 50, unevenness: 0.0) is none }
  expect round.add(4.0, 50, unevenness: 0.0) is not none
}

test "a round can allow for a fall in load from before it began" {
  var round = Round.new()
  round.allow_for_fall_from(16)
  for _ in 0..1080 { expect round.add(2.0, 1, unevenness: 9.0) is none }
  expect round.add(2.0, 1, unevenness: 9.0) is not none
}
