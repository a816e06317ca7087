const start = MonotonicTime.distant_past()

fn reading(slowdown: F64, load: F64 = 10.0, unevenness: F64 = 0.0) -> Reading {
  Reading { slowdown, error: 0.0, load, unevenness }
}

fn none_long(_recent: Sample<Int>) -> LongRequests { LongRequests {} }

fn starting_at(limit: Int) -> Estimate<Int> { Estimate.new(1, 1000, limit) }

test "a cut is futile only if the load fell, and latency neither followed it nor climbed" {
  before = reading(4.0, load: 100.0)
  expect was_futile(before, reading(each(2.1, 4.0, 4.9), load: 25.0))
  expect was_futile(before, reading(4.0, load: 80.0))
  expect not was_futile(before, reading(4.0, load: 81.0))
  expect not was_futile(before, reading(1.9, load: 25.0))
  expect not was_futile(before, reading(5.1, load: 25.0))
}

test "each climb is cut twice before it's accepted" {
  var estimate = starting_at(1000)
  for limits in [[400, 160, 160], [64, 26, 26]] {
    for limit in limits {
      estimate.judge(reading(4.0, load: F64(estimate.limit)), start)
      expect estimate.limit == limit
    }
  }
}

type Setback = nothing | failure | climb

test "a rise that's waiting for a busy moment is lost to a failure or a climb" {
  (setback, limit) = each((Setback.nothing, 110), (Setback.failure, 100), (Setback.climb, 40))
  var estimate = starting_at(100)
  estimate.judge(reading(1.0), start)
  match setback {
    :nothing => {}
    :failure => estimate.note_failure()
    :climb => estimate.judge(reading(4.0), start)
  }

  estimate.note_success(0, 10ms, start, Load { in_flight: 100, peers: 99 }, none_long)
  expect estimate.limit == limit
}

test "unevenness outlasts a few even rounds, and is forgotten after many" {
  var estimate = starting_at(100)
  estimate.judge(reading(1.0, unevenness: 10.0), start)
  for _ in 0..5 { estimate.judge(reading(1.0), start) }
  expect estimate.unevenness > 7.0
  for _ in 0..60 { estimate.judge(reading(1.0), start) }
  expect estimate.unevenness == 0.0
}

type Unevenness = Int where 0 <= it <= 1000
type InFlight = Int where 1 <= it <= 100

test "once latency has been even for a while, a climb is cut at once, however uneven it was" (
  unevenness: Unevenness,
  load: InFlight,
) {
  var estimate = starting_at(1000)
  estimate.judge(reading(1.0, unevenness: F64(unevenness)), start)

  // This allows for a baseline and a few rounds of the old length.
  for _ in 0..50_000 + 500 * unevenness {
    estimate.note_success(0, 10ms, start, Load { in_flight: load, peers: load - 1 }, none_long)
  }

  for _ in 0..200 {
    estimate.note_success(0, 20ms, start, Load { in_flight: load, peers: load - 1 }, none_long)
  }

  expect estimate.limit < 1000
}

test "a permit that a probe gives back is withheld again, and never undoes a failure's cut" {
  (failures, raised, lowest) = each((0, 71, 50), (4, 64, 50))
  var estimate = starting_at(100)
  estimate.start_probe(Sample.new(), 100, LongRequests {})
  for _ in 0..failures { estimate.back_off() }
  estimate.keep_share_going(Load { in_flight: 71, peers: 0, is_last_of_share: true })
  expect estimate.limit == raised

  for _ in 0..100 { estimate.keep_share_going(Load { in_flight: 70, peers: 69 }) }
  expect estimate.limit == lowest
}
