// Tries the heuristic on simulated services whose limit is at its maximum. Some are overloaded and
// some are healthy, and only a probe can tell which.

import adaptive { Bounds, Share }
import ./dice { Dice, LehmerSeed }
import ./world { Report, Request, Traffic, World, is_picked, start }

// How long a worker takes. `uniform` is from half of its mean to 1.5 times it, and `steady` is
// within 20% of it. With `cached`, one request in so many takes the time that's given, and the
// others take 2 ms.
type Work =
  | constant(Duration)
  | uniform(Duration)
  | steady(Duration)
  | exponential(Duration)
  | cached(Int, Duration)

fn Work.draw(self, edit dice: Dice) -> Duration {
  match self {
    :constant(work) => {
      _ = dice.fraction()  // The seeds were found with one draw for every request.
      work
    }
    :uniform(mean) => mean * (5000 + dice.below(10_001)) / 10_000
    :steady(mean) => dice.steady(mean)
    :exponential(mean) => dice.exponential(mean)
    :cached(one_in, miss) => if dice.is_one_in(one_in) { miss } else { 2ms }
  }
}

// `greedy` callers take every permit that they can, and `batched` ones do when none is in flight.
// `periodic` ones send a request at each multiple of their gap, and drop it if it's refused.
type Callers = greedy | batched | periodic(Duration)

data Service {
  workers: Int,
  work: Work = :uniform(10ms),
  callers: Callers = :greedy,
  exports_one_in: Int? = none,  // An export is 1,000 times the work.
  failing_one_in: Int? = none,
  invalid_percent: Int = 0,  // These need no worker, and are released as ignored after 1 ms.
}

fn World.at_max(seed: Int, min_limit: Int = 10, max_limit: Int = 100) -> World {
  bounds = Bounds { min: min_limit, max: max_limit, initial: max_limit }
  World.new(bounds, [Share { class: :export, percent: 0 }], :lehmer(seed), :oldest_first)
}

// Sends one request, and returns whether it was admitted.
fn World.offer(edit self, service: Service) -> ignorable Bool {
  class: Traffic = if is_picked(@granted, service.exports_one_in) { :export } else { :lookup }
  request = @ask(class) else return false
  if service.invalid_percent > 0 and @dice.below(100) < service.invalid_percent {
    @start(Request { ..request, outcome: :ignored }, 1ms)
  } else if is_picked(request.number, service.failing_one_in) {
    @queue.push_back(Request { ..request, outcome: :failed })
  } else {
    @queue.push_back(request)
  }

  true
}

// Goes on to the next arrival or release, or to the deadline if that's sooner.
fn World.step(edit self, service: Service, deadline: MonotonicTime) {
  if service.callers is :greedy or (service.callers is :batched and @limiter.in_flight() == 0) {
    while @offer(service) {}
  }

  @fill_workers(service.workers, (edit dice, class) => {
    service.work.draw(edit dice) * if class is :export { 1000 } else { 1 }
  })

  if service.callers is :periodic(gap) and start + gap * @asked < deadline {
    if not @finish_by(start + gap * @asked) { @offer(service) }
  } else {
    @finish_by(deadline)
  }
}

fn World.run_for(edit self, service: Service, span: Duration) -> Report {
  @begin_report()
  deadline = @now + span
  while @now < deadline { @step(service, deadline) }
  @report
}

fn World.run(edit self, service: Service, requests: Int) -> Report {
  @begin_report()
  while @report.all.ended < requests { @step(service, @now + 1h) }
  @report
}

test "a service that's overloaded from the start is relieved" {
  (work, too_many) = each((Work.uniform(10ms), 40.0), (Work.constant(10ms), 50.0))
  service = Service { workers: 20, work }
  var world = World.at_max(each(1, 2, 3))
  _ = world.run_for(service, 30s)
  report = world.run_for(service, 30s)
  expect report.in_flight() < too_many
  expect report.busy_workers() > 17.0
}

test "a service that's sent twice what it can serve from the start comes to answer quickly" {
  service = Service { workers: 20, callers: :periodic(250us) }
  var world = World.at_max(each(1, 2, 3))
  _ = world.run_for(service, 30s)
  report = world.run_for(service, 30s)
  expect report.all.ended > 51_000
  expect report.all.mean_latency() < 20ms
}

test "a healthy service whose callers take every permit keeps nearly all of them" {
  service = Service { workers: 1000 }
  var world = World.at_max(each(1, 2, 3))
  expect world.run_for(service, 60s).in_flight() > 97.0
}

test "callers who never take every permit meet no probe" {
  service = Service { workers: 1000, callers: :periodic(125us) }
  var world = World.at_max(each(1, 2, 3))
  report = world.run_for(service, 60s)
  expect world.granted == 480_000 and report.all.refused == 0 and report.lowest_limit == 100
}

test "a limit with no room to move isn't probed" {
  service = Service { workers: 20 }
  var world = World.at_max(each(1, 2, 3), min_limit: 100)
  expect world.run_for(service, 60s).lowest_limit == 100
}

type MaxLimit = Int where 3 <= it <= 1000
type WorkMs = Int where 1 <= it <= 10_000
type Percent = Int where 1 <= it <= 100
type Requests = Int where 0 <= it <= 90_000

// A load that's a percentage of the way to just under half of the maximum.
fn under_half(max_limit: Int, percent: Percent) -> Int {
  max((max_limit - 1) / 2 * percent / 100, 1)
}

fn even_work(mean: Duration, has_jitter: Bool) -> Work {
  if has_jitter { :uniform(mean) } else { :constant(mean) }
}

// No limit within the bounds could halve the latency, and the workers are mostly busy.
fn World.expect_relief(edit self, service: Service, requests: Int = 30_000) {
  report = @run(service, requests)
  expect report.in_flight() < 2.0 * F64(max(service.workers, @limiter.min_limit()))
  expect report.busy_workers() > 0.7 * F64(service.workers)
}

// The service is healthy at first, with just the latency that the overload will have. So the
// overload can begin at any moment, and latency doesn't give it away.
test "an overload at the maximum is relieved within 50,000 successes, whenever it begins" (
  max_limit: MaxLimit,
  min_percent: Percent,
  workers_percent: Percent,
  work_ms: WorkMs,
  has_jitter: Bool,
  healthy_for: Requests,
  seed: LehmerSeed,
) {
  set_time_limit(120s)
  workers = under_half(max_limit, workers_percent)
  latency = work_ms * 1ms * max_limit / workers
  healthy = Service { workers: max_limit, work: even_work(latency, has_jitter) }
  var world = World.at_max(seed, under_half(max_limit, min_percent), max_limit)
  _ = world.run(healthy, healthy_for)

  service = Service { workers, work: even_work(work_ms * 1ms, has_jitter) }
  _ = world.run(service, 50_000)
  world.expect_relief(service)
}

test "an overloaded start is relieved within 50,000 successes with a larger maximum too" {
  max_limit = each(1001, 2000, 5000)
  workers = under_half(max_limit, each(1, 40, 100))
  service = Service { workers, work: even_work(10ms, each(true, false)) }
  var world = World.at_max(1, 1, max_limit)
  _ = world.run(service, 50_000)
  world.expect_relief(service)
}

// The baselines wait for the old latency to pass, which here takes a great many requests.
test "an overload that's far quicker than the spell before it is relieved within 50,000 successes" {
  var world = World.at_max(each(1, 2, 3))
  _ = world.run(Service { workers: 100, work: :constant(10s) }, each(5000, 19_000, 20_200))
  service = Service { workers: 20, work: :uniform(1ms) }
  _ = world.run(service, 50_000)
  world.expect_relief(service)
}

test "a failure now and then doesn't put off the probe" {
  service = Service { workers: 20, failing_one_in: each(300, 5000) }
  var world = World.at_max(each(1, 2, 3))
  _ = world.run(service, 50_000)
  world.expect_relief(service)
}

test "an overload from batches is relieved" {
  service = Service { workers: 10, callers: :batched }
  var world = World.at_max(each(1, 2, 3))
  _ = world.run(service, 50_000)
  report = world.run(service, 30_000)
  expect report.all.mean_latency() < 20ms and report.busy_workers() > 7.0
}

test "an overload from batches is relieved if one request in 20 is invalid" {
  service = Service { workers: 10, work: :steady(10ms), callers: :batched, invalid_percent: 5 }
  var world = World.at_max(each(1, 2, 3), max_limit: 200)
  expect world.run(service, 150_000).lowest_limit < 200
  _ = world.run(service, 100_000)
  report = world.run(service, 50_000)
  expect report.all.mean_latency() < 30ms
}

type UpToHalf = Int where 0 <= it <= 50
type BatchLimit = Int where 150 <= it <= 300
type FewWorkers = Int where 2 <= it <= 10

test "an overload is relieved with up to half of the requests invalid, however they're sent" (
  invalid_percent: UpToHalf,
  is_batched: Bool,
  max_limit: BatchLimit,
  workers: FewWorkers,
  seed: LehmerSeed,
) {
  set_time_limit(120s)
  callers: Callers = if is_batched { :batched } else { :greedy }
  service = Service { workers, work: :steady(10ms), callers, invalid_percent }
  var world = World.at_max(seed, min_limit: 1, max_limit: max_limit)
  _ = world.run(service, 150_000)
  report = world.run(service, 10_000)
  expect report.all.mean_latency() < 30ms
}

// With most of a batch invalid, no success finds half of the permits in use, so a limit that was
// lowered could never rise again.
test "a healthy service keeps its limit, however many of a batch are invalid" {
  set_time_limit(120s)
  invalid_percent = each(5, 45, 50, 55, 60, 70, 90)
  service = Service { workers: 200, work: :steady(10ms), callers: :batched, invalid_percent }
  var world = World.at_max(each(1, 2, 3), max_limit: 200)
  expect world.run(service, 100_000).mean_limit() > 0.97 * 200.0
}

test "an overload with uneven latency is relieved in the end" {
  set_time_limit(120s)
  work =
    each(Work.exponential(10ms), Work.cached(2, 10ms), Work.cached(10, 200ms), Work.cached(100, 2s))
  service = Service { workers: each(5, 20, 45), work }
  var world = World.at_max(each(1, 2))
  _ = world.run(service, 400_000)
  world.expect_relief(service, 200_000)
}

// Expects a healthy service to keep over 97% of its permits through so many probes, up to the end
// of the last. That's the moment when they've cost the most.
fn World.expect_cheap_probes(edit self, service: Service, probes: Int) {
  max_limit = @limiter.max_limit()
  @begin_report()
  for _ in 0..probes {
    for is_at_max in [true, false] {
      while (@limiter.limit() == max_limit) == is_at_max {
        expect @report.all.ended < 5_000_000
        @step(service, @now + 1h)
      }
    }
  }

  expect @report.mean_limit() > 0.97 * F64(max_limit)
}

test "probes cost a healthy service with even latency less than 3%" (
  max_limit: MaxLimit,
  min_percent: Percent,
  work_ms: WorkMs,
  has_jitter: Bool,
  is_batched: Bool,
  seed: LehmerSeed,
) {
  set_time_limit(120s)
  callers: Callers = if is_batched { :batched } else { :greedy }
  service = Service { workers: max_limit, work: even_work(work_ms * 1ms, has_jitter), callers }
  var world = World.at_max(seed, max((max_limit - 1) * min_percent / 100, 1), max_limit)
  world.expect_cheap_probes(service, 2)
}

test "an early probe is paid for by the end of the next" {
  service = Service { workers: 5000 }
  var world = World.at_max(1, max_limit: each(1001, 5000))
  world.expect_cheap_probes(service, 2)
}

test "a probe of a very large limit doesn't compare with just part of one wave of requests" {
  set_time_limit(120s)
  service = Service { workers: 200_000 }
  var world = World.at_max(1, max_limit: 200_000)
  expect world.run(service, 1_000_000).lowest_limit == 100_000
  expect world.limiter.limit() == 200_000
}

// Misses that all take the same time keep in step, so a sudden change of the limit starts waves.
test "probes cost a healthy service with uneven latency less than 3%" {
  set_time_limit(120s)
  service = each(
    Service { workers: 100, work: :exponential(10ms) },
    Service { workers: 100, work: :cached(10, 200ms) },
    Service { workers: 100, work: :cached(10, 200ms), callers: :batched },
    Service { workers: 100, work: :cached(10, 200ms), callers: :periodic(150us) },
    Service { workers: 100, work: :cached(100, 200ms) },
    Service { workers: 40, work: :cached(100, 2s) },
    Service { workers: 40, exports_one_in: 100 },
    Service { workers: 400, work: :cached(10, 200ms) },
    Service { workers: 1000, work: :cached(2, 10ms) },
    Service { workers: 1000, work: :cached(100, 8ms) },
  )

  // Learning has a cost of its own.
  var world = World.at_max(each(1, 2), max_limit: service.workers)
  _ = world.run(service, 150_000)
  expect world.limiter.limit() == service.workers
  world.expect_cheap_probes(service, 2)
}
