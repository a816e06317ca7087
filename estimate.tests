import ./judge { reading }
import ./latency { Reading }

const start = MonotonicTime.distant_past()

const no_long_requests = LongRequests { count: 0, later_grants: 0.0 }

fn success_among(in_flight: Size, latency: Duration = 10ms) -> Success<Int> {
  Success {
    kind: 0,
    latency,
    now: start,
    in_flight,
    peers: in_flight - 1,
    was_full: false,
    is_last_of_share: false,
  }
}

fn starting_at(limit: Int) -> Estimate<Int> { Estimate.new(Limit.new(1, 1000, limit)) }

fn Estimate.follow(edit self, reading: Reading) { @judge.follow(reading, start, edit @limit) }

fn Estimate.succeed(edit self, success: Success<Kind>) {
  @note_success(success, _ => no_long_requests)
}

type Setback = nothing | failure | climb

test "a rise that's waiting for a busy moment is lost to a failure or a climb" {
  (setback, limit) = each((Setback.nothing, 110), (Setback.failure, 100), (Setback.climb, 40))
  var estimate = starting_at(100)
  estimate.follow(reading(1.0))
  match setback {
    :nothing => {}
    :failure => estimate.note_failure()
    :climb => estimate.follow(reading(4.0))
  }

  estimate.succeed(success_among(100))
  expect estimate.limit.value == limit
}

type Unevenness = Int where 0 <= it <= 1000
type InFlight = Int where 1 <= it <= 100

test "once latency has been even for a while, a climb is cut at once, however uneven it was" (
  unevenness: Unevenness,
  in_flight: InFlight,
) {
  var estimate = starting_at(1000)
  estimate.follow(reading(1.0, unevenness: F64(unevenness)))

  // This allows for a baseline and a few rounds of the old length.
  for _ in 0..50_000 + 500 * unevenness { estimate.succeed(success_among(in_flight, 10ms)) }

  for _ in 0..200 { estimate.succeed(success_among(in_flight, 20ms)) }

  expect estimate.limit.value < 1000
}

test "a permit that a probe gives back is withheld again, and never undoes a failure's cut" {
  (failures, raised, lowest) = each((0, 71, 50), (4, 64, 50))
  var estimate = starting_at(100)
  estimate.prober.halve(
    Sample.new(),
    no_long_requests,
    100,
    edit estimate.limit,
    edit estimate.judge,
  )
  for _ in 0..failures { estimate.back_off() }
  estimate.succeed(Success { ..success_among(71), peers: 0, is_last_of_share: true })
  expect estimate.limit.value == raised

  for _ in 0..100 { estimate.succeed(success_among(70)) }

  expect estimate.limit.value == lowest
}
