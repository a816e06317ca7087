const start = MonotonicTime.distant_past()

const no_long_requests = LongRequests { count: 0, later_grants: 0.0 }

fn reading(slowdown: F64, in_flight: F64 = 10.0, unevenness: F64 = 0.0) -> Reading {
  Reading {
    slowdown,
    error: 0.0,
    mean_in_flight: in_flight,
    unevenness,
    size: 0.0,
    is_rough: false,
  }
}

fn success_among(in_flight: Size, latency: Duration = 10ms) -> Success<Int> {
  Success {
    kind: 0,
    latency,
    now: start,
    in_flight,
    peers: in_flight - 1,
    was_full: false,
    is_last_of_share: false,
  }
}

fn starting_at(limit: Int) -> Estimate<Int> { Estimate.new(1, 1000, limit) }

test "a cut is futile only if the load fell, and latency neither followed it nor climbed" {
  before = reading(4.0, in_flight: 100.0)
  expect was_futile(before, reading(each(2.1, 4.0, 4.9), in_flight: 25.0))
  expect was_futile(before, reading(4.0, in_flight: 80.0))
  expect not was_futile(before, reading(4.0, in_flight: 81.0))
  expect not was_futile(before, reading(1.9, in_flight: 25.0))
  expect not was_futile(before, reading(5.1, in_flight: 25.0))
}

test "each climb is cut twice before it's accepted" {
  var estimate = starting_at(1000)
  for limits in [[400, 160, 160], [64, 26, 26]] {
    for limit in limits {
      estimate.judge(reading(4.0, in_flight: F64(estimate.limit)), start)
      expect estimate.limit == limit
    }
  }
}

type Setback = nothing | failure | climb

test "a rise that's waiting for a busy moment is lost to a failure or a climb" {
  (setback, limit) = each((Setback.nothing, 110), (Setback.failure, 100), (Setback.climb, 40))
  var estimate = starting_at(100)
  estimate.judge(reading(1.0), start)
  match setback {
    :nothing => {}
    :failure => estimate.note_failure()
    :climb => estimate.judge(reading(4.0), start)
  }

  estimate.note_success(success_among(100), _ => no_long_requests)
  expect estimate.limit == limit
}

test "unevenness outlasts a few even rounds, and is forgotten after many" {
  var estimate = starting_at(100)
  estimate.judge(reading(1.0, unevenness: 10.0), start)
  for _ in 0..5 { estimate.judge(reading(1.0), start) }
  expect estimate.unevenness > 7.0
  for _ in 0..60 { estimate.judge(reading(1.0), start) }
  expect estimate.unevenness == 0.0
}

type Unevenness = Int where 0 <= it <= 1000
type InFlight = Int where 1 <= it <= 100

test "once latency has been even for a while, a climb is cut at once, however uneven it was" (
  unevenness: Unevenness,
  in_flight: InFlight,
) {
  var estimate = starting_at(1000)
  estimate.judge(reading(1.0, unevenness: F64(unevenness)), start)

  // This allows for a baseline and a few rounds of the old length.
  for _ in 0..50_000 + 500 * unevenness {
    estimate.note_success(success_among(in_flight, 10ms), _ => no_long_requests)
  }

  for _ in 0..200 {
    estimate.note_success(success_among(in_flight, 20ms), _ => no_long_requests)
  }

  expect estimate.limit < 1000
}

test "a permit that a probe gives back is withheld again, and never undoes a failure's cut" {
  (failures, raised, lowest) = each((0, 71, 50), (4, 64, 50))
  var estimate = starting_at(100)
  estimate.start_probe(Sample.new(), 100, no_long_requests)
  for _ in 0..failures { estimate.back_off() }
  estimate.keep_share_going(Success { ..success_among(71), peers: 0, is_last_of_share: true })
  expect estimate.limit == raised

  for _ in 0..100 { estimate.keep_share_going(success_among(70)) }
  expect estimate.limit == lowest
}
