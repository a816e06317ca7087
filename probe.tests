fn halving_from(limit: Size, latency: Duration) -> Probe<Int> {
  var before = Sample<Int>.new()
  for _ in 0..1000 { before.add(0, latency) }
  Probe.new(before, old_load: limit, old_limit: limit, new_limit: limit / 2)
}

test "a halving has helped if it takes a quarter off latency, but not a sixth" {
  (latency, has_helped) = each((30ms, true), (45ms, true), (50ms, false), (60ms, false))
  var probe = halving_from(100, 60ms)
  while not probe.add(0, latency, in_flight: 50) {}
  expect probe.has_helped() == has_helped
}

test "the quick start of a batch doesn't pass for a fall" {
  var probe = halving_from(1000, 10ms)
  for left in reverse 1..=500 {
    expect not probe.add(0, if left > 250 { 7ms } else { 13ms }, in_flight: left)
  }

  expect probe.add(0, 7ms, in_flight: 500)
  expect not probe.has_helped()
}
