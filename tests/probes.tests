// Tries the heuristic on simulated services whose limit is at its maximum. Some are overloaded and
// some are healthy, and only a probe can tell which.

import adaptive { Bounds, Limiter, Permit }

// How long a worker takes. `uniform` is from half of its mean to 1.5 times it.
type Work = constant(Duration) | uniform(Duration)

// `greedy` callers take every permit that they can. `paced` ones drop a request that's refused.
type Callers = greedy | paced(Duration)

data Service { workers: Int, work: Work = :uniform(10ms), callers: Callers = :greedy }
data Job { permit: Permit, number: Int, granted: MonotonicTime }
data Running { job: Job, ends: MonotonicTime }

// What happened in a run. `held` and `worked` add up the time of every permit and every worker.
type Report {
  lowest_limit: Int,
  span: Duration = 0s,
  held: Duration = 0s,
  worked: Duration = 0s,
  total_latency: Duration = 0s,
  ended: Int = 0,
  refused: Int = 0,
}

fn Report.in_flight(self) -> F64 { @held.float_seconds() / @span.float_seconds() }

fn Report.busy_workers(self) -> F64 { @worked.float_seconds() / @span.float_seconds() }

type World {
  limiter: Limiter<Int>,
  service: Service,
  draw: Int,
  now: MonotonicTime = MonotonicTime.distant_past(),
  next_arrival: MonotonicTime = MonotonicTime.distant_past(),
  queue: Deque<Job> = Deque(),
  running: Heap<Running> = Heap(),
  granted: Int = 0,
}

fn World.new(service: Service, seed: Int, min_limit: Int = 10, max_limit: Int = 100) -> World {
  bounds = Bounds { min: min_limit, max: max_limit, initial: max_limit }
  World { limiter: Limiter.new(bounds), service, draw: seed }
}

fn ends_first(a: Running, b: Running) -> Bool { (a.ends, a.job.number) < (b.ends, b.job.number) }

fn World.draw_work(edit self) -> Duration {
  @draw = @draw * 48271 % 2147483647
  match @service.work {
    :constant(work) => work
    :uniform(mean) => mean * (5000 + @draw % 10_001) / 10_000
  }
}

// Queues one request, and returns whether it was admitted.
fn World.offer(edit self) -> Bool {
  permit = @limiter.acquire(0, @now) catch _ { return false }
  @queue.push_back(Job { permit, number: @granted, granted: @now })
  @granted += 1
  true
}

fn World.wait_until(edit self, time: MonotonicTime, edit report: Report) {
  report.span += time - @now
  report.held += (time - @now) * @limiter.in_flight()
  report.worked += (time - @now) * @running.size
  @now = time
}

// Goes on to the next arrival or release, or to the deadline if that's no later.
fn World.step(edit self, deadline: MonotonicTime, edit report: Report) {
  if @service.callers is :greedy {
    while @offer() {}
  }

  while @running.size < @service.workers and @queue.pop_front() is some(job) {
    @running.push(Running { job, ends: @now + @draw_work() }, ends_first)
  }

  next = min(@running.peek()?.ends else deadline, deadline)
  if @service.callers is :paced(gap) and @next_arrival < next {
    @wait_until(@next_arrival, edit report)
    @next_arrival += gap
    if not @offer() { report.refused += 1 }
    return
  }

  @wait_until(next, edit report)
  if next < deadline and @running.pop(ends_first) is some(done) {
    @limiter.release(done.job.permit, @now, :succeeded)
    report.ended += 1
    report.total_latency += @now - done.job.granted
    report.lowest_limit = min(report.lowest_limit, @limiter.limit())
  }
}

fn World.run_for(edit self, span: Duration) -> Report {
  var report = Report { lowest_limit: @limiter.limit() }
  deadline = @now + span
  while @now < deadline { @step(deadline, edit report) }
  report
}

fn World.run(edit self, requests: Int) -> Report {
  var report = Report { lowest_limit: @limiter.limit() }
  while report.ended < requests { @step(@now + 1h, edit report) }
  report
}

test "a service that's overloaded from the start is relieved" {
  (work, too_many) = each((Work.uniform(10ms), 40.0), (Work.constant(10ms), 50.0))
  var world = World.new(Service { workers: 20, work }, each(1, 2, 3))
  _ = world.run_for(30s)
  report = world.run_for(30s)
  expect report.in_flight() < too_many
  expect report.busy_workers() > 17.0
}

test "a service that's sent twice what it can serve from the start comes to answer quickly" {
  var world = World.new(Service { workers: 20, callers: :paced(250us) }, each(1, 2, 3))
  _ = world.run_for(30s)
  report = world.run_for(30s)
  expect report.ended > 51_000
  expect report.total_latency / report.ended < 20ms
}

test "a healthy service whose callers take every permit keeps nearly all of them" {
  var world = World.new(Service { workers: 1000 }, each(1, 2, 3))
  expect world.run_for(60s).in_flight() > 97.0
}

test "callers who never take every permit meet no probe" {
  var world = World.new(Service { workers: 1000, callers: :paced(125us) }, each(1, 2, 3))
  report = world.run_for(60s)
  expect world.granted == 480_000 and report.refused == 0 and report.lowest_limit == 100
}

test "a limit with no room to move isn't probed" {
  var world = World.new(Service { workers: 20 }, each(1, 2, 3), min_limit: 100)
  expect world.run_for(60s).lowest_limit == 100
}

type Seed = Int where 1 <= it < 2147483647
type MaxLimit = Int where 3 <= it <= 1000
type WorkMs = Int where 1 <= it <= 10_000
type Percent = Int where 1 <= it <= 100
type Requests = Int where 0 <= it <= 90_000

// A load that's a percentage of the way to just under half of the maximum.
fn under_half(max_limit: Int, percent: Percent) -> Int {
  max((max_limit - 1) / 2 * percent / 100, 1)
}

fn even_work(mean: Duration, has_jitter: Bool) -> Work {
  if has_jitter { :uniform(mean) } else { :constant(mean) }
}

// No limit within the bounds could halve the latency, and the workers are mostly busy.
fn World.expect_relief(edit self, requests: Int = 30_000) {
  report = @run(requests)
  expect report.in_flight() < 2.0 * F64(max(@service.workers, @limiter.min_limit()))
  expect report.busy_workers() > 0.7 * F64(@service.workers)
}

// The service is healthy at first, with just the latency that the overload will have. So the
// overload can begin at any moment, and latency doesn't give it away.
test "an overload at the maximum is relieved within 50,000 successes, whenever it begins" (
  max_limit: MaxLimit,
  min_percent: Percent,
  workers_percent: Percent,
  work_ms: WorkMs,
  has_jitter: Bool,
  healthy_for: Requests,
  seed: Seed,
) {
  set_time_limit(120s)
  workers = under_half(max_limit, workers_percent)
  latency = work_ms * 1ms * max_limit / workers
  healthy = Service { workers: max_limit, work: even_work(latency, has_jitter) }
  var world = World.new(healthy, seed, under_half(max_limit, min_percent), max_limit)
  _ = world.run(healthy_for)

  world.service = Service { workers, work: even_work(work_ms * 1ms, has_jitter) }
  _ = world.run(50_000)
  world.expect_relief()
}
