fn halving_from(limit: Size, latency: Duration) -> Probe<Int> {
  var before = Sample<Int>.new()
  for _ in 0..1000 { before.add(0, latency) }
  long = LongRequests { count: 0, later_grants: 0.0 }
  Probe.new(before, old_in_flight: limit, old_limit: limit, new_limit: limit / 2, long: long)
}

test "a halving has helped if it takes a quarter off latency, but not a sixth" {
  (latency, has_helped) = each((30ms, true), (45ms, true), (50ms, false), (60ms, false))
  var probe = halving_from(100, 60ms)
  while not probe.add(0, latency, in_flight: 50) {}
  expect probe.has_helped() == has_helped
}

test "the quick start of a batch doesn't pass for a fall" {
  var probe = halving_from(1000, 10ms)
  for left in reverse 1..=500 {
    expect not probe.add(0, if left > 250 { 7ms } else { 13ms }, in_flight: left)
  }

  expect probe.add(0, 7ms, in_flight: 500)
  expect not probe.has_helped()
}

test "a probe withholds half of the permits that aren't held for long" {
  (count, limit) = each((0, 50), (70, 85), (98, 99), (99, 100), (150, 100))
  expect LongRequests { count, later_grants: 0.0 }.limit_to_try(100) == limit
}

test "a probe waits for the long requests only if latency has fallen a little" {
  (latency, size) = each((60ms, 150.0), (51ms, 1200.0), (30ms, 150.0))
  var before = Sample<Int>.new()
  for _ in 0..1000 { before.add(0, 60ms) }
  long = LongRequests { count: 70, later_grants: 70.0 * 1000.0 }
  var probe = Probe.new(before, old_in_flight: 100, old_limit: 100, new_limit: 85, long: long)
  while not probe.add(0, latency, in_flight: 85) {}
  expect probe.after.size() == size
}
