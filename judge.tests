const start = MonotonicTime.distant_past()

pub fn reading(slowdown: F64, in_flight: F64 = 10.0, unevenness: F64 = 0.0) -> Reading {
  Reading {
    slowdown,
    error: 0.0,
    mean_in_flight: in_flight,
    unevenness,
    size: 0.0,
    is_rough: false,
  }
}

test "a cut is futile only if the load fell, and latency neither followed it nor climbed" {
  before = reading(4.0, in_flight: 100.0)
  expect was_futile(before, reading(each(2.1, 4.0, 4.9), in_flight: 25.0))
  expect was_futile(before, reading(4.0, in_flight: 80.0))
  expect not was_futile(before, reading(4.0, in_flight: 81.0))
  expect not was_futile(before, reading(1.9, in_flight: 25.0))
  expect not was_futile(before, reading(5.1, in_flight: 25.0))
}

test "each climb is cut twice before it's accepted" {
  var judge = Judge<Int>.new(), limit = Limit.new(1, 1000, 1000)
  for limits in [[400, 160, 160], [64, 26, 26]] {
    for expected in limits {
      judge.follow(reading(4.0, in_flight: F64(limit.value)), start, edit limit)
      expect limit.value == expected
    }
  }
}

test "unevenness outlasts a few even rounds, and is forgotten after many" {
  var judge = Judge<Int>.new(), limit = Limit.new(1, 1000, 100)
  judge.follow(reading(1.0, unevenness: 10.0), start, edit limit)
  for _ in 0..5 { judge.follow(reading(1.0), start, edit limit) }
  expect judge.unevenness > 7.0
  for _ in 0..60 { judge.follow(reading(1.0), start, edit limit) }
  expect judge.unevenness == 0.0
}
