// Each part is a kind, a number of requests and their latency.
fn sample_of(parts: [(Int, Int, Duration)]) -> Sample<Int> {
  var sample = Sample<Int>.new()
  for (kind, count, latency) in parts {
    for _ in 0..count { sample.add(kind, latency) }
  }

  sample
}

test "a fall in even latency is seen in a few requests" {
  before = sample_of([(0, 1000, 10ms)])
  expect sample_of([(0, 5, 7ms)]).is_below(before, 0.8)
  expect not sample_of([(0, 5, 9ms)]).is_below(before, 0.8)
}

test "a fall in uneven latency takes more requests, since a few may just have been lucky" {
  before = sample_of([(0, 9900, 2ms), (0, 100, 2s)])
  expect not sample_of([(0, 200, 2ms)]).is_below(before, 0.8)
  expect sample_of([(0, 2000, 2ms)]).is_below(before, 0.8)
}

test "a change in the mix of kinds isn't a fall, and nor is a new kind" {
  before = sample_of([(0, 500, 10ms), (1, 500, 1s)])
  expect not sample_of([(0, 990, 10ms), (1, 10, 1s)]).is_below(before, 0.8)
  expect not sample_of([(2, 1000, 1ms)]).is_below(before, 0.8)
}

test "requests that take no time are even, and never fall" {
  instant = sample_of([(0, 100, 0s)])
  expect instant.unevenness() == 0.0 and not instant.is_below(instant, 0.8)
}

test "jitter of up to half the mean doesn't count as unevenness, but a few slow requests do" {
  expect sample_of(List.filled_by(101, at => (0, 1, 5ms + at * 100us))).unevenness() == 0.0
  expect sample_of([(0, 99, 2ms), (0, 1, 10ms)]).unevenness() > 0.0
}

test "unevenness between kinds counts, and a slow kind doesn't hide that of a quick one" {
  between = sample_of([(0, 990, 2ms), (1, 10, 2s)])
  expect between.unevenness_within_kinds() == 0.0 and 81.0 < between.unevenness() < 82.0
  expect 40.0 < sample_of([(0, 990, 2ms), (0, 10, 2s), (1, 1000, 1m)]).unevenness() < 41.0
}

test "a request is long if it or its kind takes over four times the mean, or its kind is unknown" {
  var sample = Sample<Int>.new()
  for _ in 0..99 { sample.add(0, 10ms) }
  sample.add(1, 1010ms)
  expect not sample.is_long(0, 80ms) and sample.is_long(0, 81ms)
  expect sample.is_long(each(1, 2), 0s)
}
