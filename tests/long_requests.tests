// Tries probes on simulated services where long requests hold many of the permits, so that only
// the rest come back while a probe lasts.

import adaptive { Bounds, Limiter, Outcome, Permit, Share }
import random

type Traffic = checkout | export

// After each release, exports are topped up, and then checkouts take every permit that they can.
// One checkout in `misses_one_in` takes as long as an export, and is released as ignored. Neither
// needs a worker. Work varies by up to 20% either way.
data Service {
  quick: Duration,
  long: Duration,
  exports: Int = 0,
  misses_one_in: Int? = none,
  workers: Int = 1_000_000,
  cores: Int = 1_000_000,  // Checkouts slow down in proportion once more than this are in flight.
}

data Job { permit: Permit, granted: MonotonicTime, class: Traffic, is_miss: Bool = false }
data Running { job: Job, ends: MonotonicTime }

// What happened to the checkouts in a run. A stop is a time in which none was admitted.
type Report {
  lowest_limit: Int,
  span: Duration = 0s,
  served: Int = 0,
  total_latency: Duration = 0s,
  longest_stop: Duration = 0s,
}

fn Report.mean_latency(self) -> Duration { @total_latency / @served }

fn Report.rate(self) -> F64 { F64(@served) / @span.float_seconds() }

type World {
  limiter: Limiter<Traffic>,
  service: Service,
  rng: random.Rng,
  now: MonotonicTime = MonotonicTime.distant_past(),
  last_admission: MonotonicTime = MonotonicTime.distant_past(),
  queue: Deque<Job> = Deque(),
  running: Heap<Running> = Heap(),
  working: Int = 0,
  exports: Int = 0,
}

fn World.new(
  service: Service,
  shares: [Share<Traffic>],
  seed: Int,
  min_limit: Int = 10,
  max_limit: Int = 100,
) -> World {
  bounds = Bounds { min: min_limit, max: max_limit, initial: max_limit }
  World { limiter: Limiter.new(bounds, shares), service, rng: random.new(seed) }
}

fn shares(checkouts: Int, is_paced: Bool = false) -> List<Share<Traffic>> {
  [Share { class: :checkout, percent: checkouts }, Share { class: :export, percent: 0, is_paced }]
}

fn ends_first(a: Running, b: Running) -> Bool { a.ends < b.ends }

fn World.start(edit self, job: Job, mean: Duration) {
  ends = @now + mean * @rng.between(8000, 12_000) / 10_000
  @running.push(Running { job, ends }, ends_first)
}

fn World.send(edit self) {
  while @exports < @service.exports {
    permit = @limiter.acquire(:export, @now) catch _ { break }
    @start(Job { permit, granted: @now, class: :export }, @service.long)
    @exports += 1
  }

  loop {
    permit = @limiter.acquire(:checkout, @now) catch _ { break }
    is_miss = @service.misses_one_in is some(one_in) and @rng.below(one_in) == 0
    job = Job { permit, granted: @now, class: :checkout, is_miss }
    if is_miss { @start(job, @service.long) } else { @queue.push_back(job) }
    @last_admission = @now
  }

  while @working < @service.workers and @queue.pop_front() is some(job) {
    @start(job, @service.quick * max(@limiter.in_flight(), @service.cores) / @service.cores)
    @working += 1
  }
}

// Goes on to the next release.
fn World.step(edit self, edit report: Report) {
  @send()
  Running { job, ends } = @running.pop(ends_first) else panic("an idle limiter admits something")
  report.span += ends - @now
  @now = ends
  outcome: Outcome = if job.is_miss { :ignored } else { :succeeded }
  @limiter.release(job.permit, @now, outcome)
  report.lowest_limit = min(report.lowest_limit, @limiter.limit())
  report.longest_stop = max(report.longest_stop, @now - @last_admission)
  if job.class is :export {
    @exports -= 1
  } else if not job.is_miss {
    @working -= 1
    report.served += 1
    report.total_latency += @now - job.granted
  }
}

fn World.run(edit self, span: Duration) -> ignorable Report {
  var report = Report { lowest_limit: @limiter.limit() }
  deadline = @now + span
  while @now < deadline { @step(edit report) }
  report
}

fn World.serve(edit self, checkouts: Int) -> ignorable Report {
  var report = Report { lowest_limit: @limiter.limit() }
  while report.served < checkouts { @step(edit report) }
  report
}

test "checkouts go on being served beside paced exports of two minutes" {
  set_time_limit(600s)
  service = Service { quick: 20ms, long: 120s, exports: 70 }
  var world = World.new(service, shares(30, is_paced: true), each(1, 2, 3))
  world.run(1h)
  report = world.run(1h)
  expect report.served > 5_400_000 * 97 / 100 and report.longest_stop < 1s
}

test "checkouts go on being served beside exports that aren't paced" {
  set_time_limit(120s)
  service = Service { quick: 20ms, long: 120s, exports: 60 }
  var world = World.new(service, shares(30), each(1, 2, 3))
  report = world.run(15m)
  expect report.served > 1_800_000 * 97 / 100 and report.longest_stop < 1s
}

test "slow misses that are released as ignored don't make probes costly" {
  set_time_limit(120s)
  (service, seed) = (Service { quick: 5ms, long: 10s, misses_one_in: 1000 }, each(1, 2, 3))
  var world = World.new(service, [], seed), unprobed = World.new(service, [], seed, min_limit: 100)
  report = world.run(300s)
  expect report.served > unprobed.run(300s).served * 97 / 100 and report.longest_stop < 2s
}

test "an overload is relieved while slow misses hold permits" {
  set_time_limit(120s)
  service = Service { quick: 10ms, long: 10s, misses_one_in: 1000, workers: 10 }
  var world =
    World.new(service, [Share { class: :checkout, percent: 30 }], each(1, 2, 3), max_limit: 200)
  world.run(5m)
  expect world.run(5m).mean_latency() < 30ms
}

type MaxLimit = Int where 40 <= it <= 1000
type LongPercent = Int where 10 <= it <= 95
type Times = Int where 2 <= it <= 50_000

test "probes cost a healthy service less than 3%, whatever part its long requests hold" (
  max_limit: MaxLimit,
  long_percent: LongPercent,
  times: Times,
  is_ignored: Bool,
  seed: u32,
) {
  set_time_limit(120s)
  var service = Service { quick: 10ms, long: 10ms * times }
  if is_ignored {
    service.misses_one_in = max(times * (100 - long_percent) / long_percent, 2)
  } else {
    service.exports = max_limit * long_percent / 100
  }

  checkouts = shares(100 - long_percent)
  var world = World.new(service, checkouts, seed, min_limit: 1, max_limit: max_limit)
  var unprobed = World.new(service, checkouts, seed, min_limit: max_limit, max_limit: max_limit)
  (report, best) = (world.serve(100_000), unprobed.serve(100_000))
  expect report.rate() > 0.97 * best.rate()
  expect report.longest_stop < best.longest_stop + 100ms
}

// Withholding checkouts alone hardly lowers the load, so the probe has to outlast some exports.
test "an overload that the long requests cause is relieved" {
  set_time_limit(120s)
  exports = each(30, 70)
  service = Service { quick: 20ms, long: 120s, exports, cores: 20 }
  var world = World.new(service, shares(100 - exports), each(1, 2, 3))
  world.run(40m)
  expect world.run(5m).mean_latency() < 35ms
}

test "a probe that a short queue prolongs is paid for before the next" {
  set_time_limit(120s)
  service = Service { quick: 20ms, long: 120s, exports: 70, cores: 80 }
  var world = World.new(service, shares(30), each(1, 2, 3))
  expect world.run(10m).lowest_limit < 100
  expect world.run(20m).lowest_limit == 100
}

test "exports that take hardly more than the mean don't stop checkouts either" {
  service = Service { quick: 10ms, long: 170ms, exports: 37 }
  var world = World.new(service, shares(7), 931, min_limit: 1, max_limit: 40)
  expect world.serve(100_000).longest_stop < 30ms
}

type Lead = Int where 0 <= it <= 500
type Reserved = Int where 5 <= it <= 45

// The first probe comes after 20,100 successes. Exports that aren't listed look like any request
// that has just begun.
test "a class with a share is served through a probe, whenever a flood of long requests begins" (
  lead: Lead,
  reserved: Reserved,
  is_listed: Bool,
  seed: u32,
) {
  set_time_limit(120s)
  var listed = shares(reserved)
  if not is_listed { _ = listed.pop() }
  var world = World.new(Service { quick: 20ms, long: 20ms, exports: 100 - reserved }, listed, seed)
  var report = Report { lowest_limit: 100 }
  for _ in 0..20_200 - lead { world.step(edit report) }
  world.service.long = 120s
  expect world.run(30s).longest_stop < 50ms
  expect world.run(60s).rate() > 0.97 * F64(reserved * 50)
}
