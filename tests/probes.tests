// Tries the heuristic on simulated services whose limit is at its maximum. Some are overloaded and
// some are healthy, and only a probe can tell which.

import adaptive { Bounds, Limiter, Permit, Share }

// How long a worker takes. `uniform` is from half of its mean to 1.5 times it, and `steady` is
// within 20% of it. With `cached`, one request in so many takes the time that's given, and the
// others take 2 ms.
type Work =
  | constant(Duration)
  | uniform(Duration)
  | steady(Duration)
  | exponential(Duration)
  | cached(Int, Duration)

// `greedy` callers take every permit that they can, and `batched` ones do when none is in flight.
// `paced` ones drop a request that's refused.
type Callers = greedy | batched | paced(Duration)

// An export is 1,000 times the work.
type Traffic = lookup | export

data Service {
  workers: Int,
  work: Work = :uniform(10ms),
  callers: Callers = :greedy,
  exports_one_in: Int? = none,
  failing_one_in: Int? = none,
  invalid_percent: Int = 0,  // These need no worker, and are released as ignored after 1 ms.
}

data Job { permit: Permit, class: Traffic, number: Int, granted: MonotonicTime }
data Running { job: Job, ends: MonotonicTime }

// What happened in a run. `offered`, `held` and `worked` add up the time of every permit within the
// limit, every permit in use and every busy worker.
type Report {
  lowest_limit: Int,
  span: Duration = 0s,
  offered: Duration = 0s,
  held: Duration = 0s,
  worked: Duration = 0s,
  total_latency: Duration = 0s,
  ended: Int = 0,
  refused: Int = 0,
}

fn Report.mean_limit(self) -> F64 { @offered.float_seconds() / @span.float_seconds() }

fn Report.in_flight(self) -> F64 { @held.float_seconds() / @span.float_seconds() }

fn Report.busy_workers(self) -> F64 { @worked.float_seconds() / @span.float_seconds() }

type World {
  limiter: Limiter<Traffic>,
  service: Service,
  draw: Int,
  now: MonotonicTime = MonotonicTime.distant_past(),
  next_arrival: MonotonicTime = MonotonicTime.distant_past(),
  queue: Deque<Job> = Deque(),
  running: Heap<Running> = Heap(),
  invalid: Deque<Running> = Deque(),
  granted: Int = 0,
}

fn World.new(service: Service, seed: Int, min_limit: Int = 10, max_limit: Int = 100) -> World {
  bounds = Bounds { min: min_limit, max: max_limit, initial: max_limit }
  World {
    limiter: Limiter.new(bounds, [Share { class: Traffic.export, percent: 0 }]),
    service,
    draw: seed,
  }
}

fn ends_first(a: Running, b: Running) -> Bool { (a.ends, a.job.number) < (b.ends, b.job.number) }

fn World.next_draw(edit self) -> ignorable Int {
  @draw = @draw * 48271 % 2147483647
  @draw
}

fn World.draw_work(edit self) -> Duration {
  @next_draw()
  match @service.work {
    :constant(work) => work
    :uniform(mean) => mean * (5000 + @draw % 10_001) / 10_000
    :steady(mean) => mean * (8000 + @draw % 4001) / 10_000
    :exponential(mean) => {
      factor = -(F64(@draw) / 2147483647.0).ln()
      Duration.from_float_seconds(mean.float_seconds() * factor) else panic("the work is finite")
    }
    :cached(one_in, miss) => if @draw % one_in == 0 { miss } else { 2ms }
  }
}

fn is_picked(number: Int, one_in: Int?) -> Bool { one_in is some(period) and number % period == 0 }

// Queues one request, and returns whether it was admitted.
fn World.offer(edit self) -> Bool {
  class: Traffic = if is_picked(@granted, @service.exports_one_in) { :export } else { :lookup }
  permit = @limiter.acquire(class, @now) catch _ { return false }
  job = Job { permit, class, number: @granted, granted: @now }
  if @service.invalid_percent > 0 and @next_draw() % 100 < @service.invalid_percent {
    @invalid.push_back(Running { job, ends: @now + 1ms })
  } else {
    @queue.push_back(job)
  }

  @granted += 1
  true
}

fn World.wait_until(edit self, time: MonotonicTime, edit report: Report) {
  report.span += time - @now
  report.offered += (time - @now) * @limiter.limit()
  report.held += (time - @now) * @limiter.in_flight()
  report.worked += (time - @now) * @running.size
  @now = time
}

// Goes on to the next arrival or release, or to the deadline if that's no later.
fn World.step(edit self, deadline: MonotonicTime, edit report: Report) {
  if @service.callers is :greedy or (@service.callers is :batched and @limiter.in_flight() == 0) {
    while @offer() {}
  }

  while @running.size < @service.workers and @queue.pop_front() is some(job) {
    work = @draw_work() * if job.class is :export { 1000 } else { 1 }
    @running.push(Running { job, ends: @now + work }, ends_first)
  }

  next = min(@running.peek()?.ends else deadline, deadline)
  if @invalid.first()?.ends is some(ends) and ends < next and @invalid.pop_front() is some(done) {
    @wait_until(ends, edit report)
    @limiter.release(done.job.permit, @now, :ignored)
    return
  }

  if @service.callers is :paced(gap) and @next_arrival < next {
    @wait_until(@next_arrival, edit report)
    @next_arrival += gap
    if not @offer() { report.refused += 1 }
    return
  }

  @wait_until(next, edit report)
  if next < deadline and @running.pop(ends_first) is some(done) {
    has_failed = is_picked(done.job.number, @service.failing_one_in)
    @limiter.release(done.job.permit, @now, if has_failed { :failed } else { :succeeded })
    report.ended += 1
    report.total_latency += @now - done.job.granted
    report.lowest_limit = min(report.lowest_limit, @limiter.limit())
  }
}

fn World.run_for(edit self, span: Duration) -> Report {
  var report = Report { lowest_limit: @limiter.limit() }
  deadline = @now + span
  while @now < deadline { @step(deadline, edit report) }
  report
}

fn World.run(edit self, requests: Int) -> Report {
  var report = Report { lowest_limit: @limiter.limit() }
  while report.ended < requests { @step(@now + 1h, edit report) }
  report
}

test "a service that's overloaded from the start is relieved" {
  (work, too_many) = each((Work.uniform(10ms), 40.0), (Work.constant(10ms), 50.0))
  var world = World.new(Service { workers: 20, work }, each(1, 2, 3))
  _ = world.run_for(30s)
  report = world.run_for(30s)
  expect report.in_flight() < too_many
  expect report.busy_workers() > 17.0
}

test "a service that's sent twice what it can serve from the start comes to answer quickly" {
  var world = World.new(Service { workers: 20, callers: :paced(250us) }, each(1, 2, 3))
  _ = world.run_for(30s)
  report = world.run_for(30s)
  expect report.ended > 51_000
  expect report.total_latency / report.ended < 20ms
}

test "a healthy service whose callers take every permit keeps nearly all of them" {
  var world = World.new(Service { workers: 1000 }, each(1, 2, 3))
  expect world.run_for(60s).in_flight() > 97.0
}

test "callers who never take every permit meet no probe" {
  var world = World.new(Service { workers: 1000, callers: :paced(125us) }, each(1, 2, 3))
  report = world.run_for(60s)
  expect world.granted == 480_000 and report.refused == 0 and report.lowest_limit == 100
}

test "a limit with no room to move isn't probed" {
  var world = World.new(Service { workers: 20 }, each(1, 2, 3), min_limit: 100)
  expect world.run_for(60s).lowest_limit == 100
}

type Seed = Int where 1 <= it < 2147483647
type MaxLimit = Int where 3 <= it <= 1000
type WorkMs = Int where 1 <= it <= 10_000
type Percent = Int where 1 <= it <= 100
type Requests = Int where 0 <= it <= 90_000

// A load that's a percentage of the way to just under half of the maximum.
fn under_half(max_limit: Int, percent: Percent) -> Int {
  max((max_limit - 1) / 2 * percent / 100, 1)
}

fn even_work(mean: Duration, has_jitter: Bool) -> Work {
  if has_jitter { :uniform(mean) } else { :constant(mean) }
}

// No limit within the bounds could halve the latency, and the workers are mostly busy.
fn World.expect_relief(edit self, requests: Int = 30_000) {
  report = @run(requests)
  expect report.in_flight() < 2.0 * F64(max(@service.workers, @limiter.min_limit()))
  expect report.busy_workers() > 0.7 * F64(@service.workers)
}

// The service is healthy at first, with just the latency that the overload will have. So the
// overload can begin at any moment, and latency doesn't give it away.
test "an overload at the maximum is relieved within 50,000 successes, whenever it begins" (
  max_limit: MaxLimit,
  min_percent: Percent,
  workers_percent: Percent,
  work_ms: WorkMs,
  has_jitter: Bool,
  healthy_for: Requests,
  seed: Seed,
) {
  set_time_limit(120s)
  workers = under_half(max_limit, workers_percent)
  latency = work_ms * 1ms * max_limit / workers
  healthy = Service { workers: max_limit, work: even_work(latency, has_jitter) }
  var world = World.new(healthy, seed, under_half(max_limit, min_percent), max_limit)
  _ = world.run(healthy_for)

  world.service = Service { workers, work: even_work(work_ms * 1ms, has_jitter) }
  _ = world.run(50_000)
  world.expect_relief()
}

test "an overloaded start is relieved within 50,000 successes with a larger maximum too" {
  max_limit = each(1001, 2000, 5000)
  workers = under_half(max_limit, each(1, 40, 100))
  var world =
    World.new(Service { workers, work: even_work(10ms, each(true, false)) }, 1, 1, max_limit)
  _ = world.run(50_000)
  world.expect_relief()
}

// The baselines wait for the old latency to pass, which here takes a great many requests.
test "an overload that's far quicker than the spell before it is relieved within 50,000 successes" {
  var world = World.new(Service { workers: 100, work: :constant(10s) }, each(1, 2, 3))
  _ = world.run(each(5000, 19_000, 20_200))
  world.service = Service { workers: 20, work: :uniform(1ms) }
  _ = world.run(50_000)
  world.expect_relief()
}

test "a failure now and then doesn't put off the probe" {
  var world = World.new(Service { workers: 20, failing_one_in: each(300, 5000) }, each(1, 2, 3))
  _ = world.run(50_000)
  world.expect_relief()
}

test "an overload from batches is relieved" {
  var world = World.new(Service { workers: 10, callers: :batched }, each(1, 2, 3))
  _ = world.run(50_000)
  report = world.run(30_000)
  expect report.total_latency / report.ended < 20ms and report.busy_workers() > 7.0
}

test "an overload from batches is relieved if one request in 20 is invalid" {
  service = Service { workers: 10, work: :steady(10ms), callers: :batched, invalid_percent: 5 }
  var world = World.new(service, each(1, 2, 3), max_limit: 200)
  expect world.run(150_000).lowest_limit < 200
  _ = world.run(100_000)
  report = world.run(50_000)
  expect report.total_latency / report.ended < 30ms
}

type UpToHalf = Int where 0 <= it <= 50
type BatchLimit = Int where 150 <= it <= 300
type FewWorkers = Int where 2 <= it <= 10

test "an overload is relieved with up to half of the requests invalid, however they're sent" (
  invalid_percent: UpToHalf,
  is_batched: Bool,
  max_limit: BatchLimit,
  workers: FewWorkers,
  seed: Seed,
) {
  set_time_limit(120s)
  callers: Callers = if is_batched { :batched } else { :greedy }
  service = Service { workers, work: :steady(10ms), callers, invalid_percent }
  var world = World.new(service, seed, min_limit: 1, max_limit: max_limit)
  _ = world.run(150_000)
  report = world.run(10_000)
  expect report.total_latency / report.ended < 30ms
}

// With most of a batch invalid, no success finds half of the permits in use, so a limit that was
// lowered could never rise again.
test "a healthy service keeps its limit, however many of a batch are invalid" {
  set_time_limit(120s)
  invalid_percent = each(5, 45, 50, 55, 60, 70, 90)
  service = Service { workers: 200, work: :steady(10ms), callers: :batched, invalid_percent }
  var world = World.new(service, each(1, 2, 3), max_limit: 200)
  expect world.run(100_000).mean_limit() > 0.97 * 200.0
}

test "an overload with uneven latency is relieved in the end" {
  set_time_limit(120s)
  work =
    each(Work.exponential(10ms), Work.cached(2, 10ms), Work.cached(10, 200ms), Work.cached(100, 2s))
  var world = World.new(Service { workers: each(5, 20, 45), work }, each(1, 2))
  _ = world.run(400_000)
  world.expect_relief(200_000)
}

// Expects a healthy service to keep over 97% of its permits through so many probes, up to the end
// of the last. That's the moment when they've cost the most.
fn World.expect_cheap_probes(edit self, probes: Int) {
  max_limit = @limiter.max_limit()
  var report = Report { lowest_limit: @limiter.limit() }
  for _ in 0..probes {
    for is_at_max in [true, false] {
      while (@limiter.limit() == max_limit) == is_at_max {
        expect report.ended < 5_000_000
        @step(@now + 1h, edit report)
      }
    }
  }

  expect report.mean_limit() > 0.97 * F64(max_limit)
}

test "probes cost a healthy service with even latency less than 3%" (
  max_limit: MaxLimit,
  min_percent: Percent,
  work_ms: WorkMs,
  has_jitter: Bool,
  is_batched: Bool,
  seed: Seed,
) {
  set_time_limit(120s)
  callers: Callers = if is_batched { :batched } else { :greedy }
  service = Service { workers: max_limit, work: even_work(work_ms * 1ms, has_jitter), callers }
  var world = World.new(service, seed, max((max_limit - 1) * min_percent / 100, 1), max_limit)
  world.expect_cheap_probes(2)
}

test "an early probe is paid for by the end of the next" {
  var world = World.new(Service { workers: 5000 }, 1, max_limit: each(1001, 5000))
  world.expect_cheap_probes(2)
}

test "a probe of a very large limit doesn't compare with just part of one wave of requests" {
  set_time_limit(120s)
  var world = World.new(Service { workers: 200_000 }, 1, max_limit: 200_000)
  expect world.run(1_000_000).lowest_limit == 100_000
  expect world.limiter.limit() == 200_000
}

// Misses that all take the same time keep in step, so a sudden change of the limit starts waves.
test "probes cost a healthy service with uneven latency less than 3%" {
  set_time_limit(120s)
  service = each(
    Service { workers: 100, work: :exponential(10ms) },
    Service { workers: 100, work: :cached(10, 200ms) },
    Service { workers: 100, work: :cached(10, 200ms), callers: :batched },
    Service { workers: 100, work: :cached(10, 200ms), callers: :paced(150us) },
    Service { workers: 100, work: :cached(100, 200ms) },
    Service { workers: 40, work: :cached(100, 2s) },
    Service { workers: 40, exports_one_in: 100 },
    Service { workers: 400, work: :cached(10, 200ms) },
    Service { workers: 1000, work: :cached(2, 10ms) },
    Service { workers: 1000, work: :cached(100, 8ms) },
  )

  // Learning has a cost of its own.
  var world = World.new(service, each(1, 2), max_limit: service.workers)
  _ = world.run(150_000)
  expect world.limiter.limit() == service.workers
  world.expect_cheap_probes(2)
}
