// Tries pacing on a simulated service, whose workers take requests from one queue.

import adaptive { Bounds, Limiter, Permit, Share }

type Traffic = checkout | export | report

data Job { permit: Permit, class: Traffic, number: Int }
data Running { job: Job, ends: MonotonicTime }

// What happened in a run. `held` adds up the time of every permit in use.
type Report {
  lowest_limit: Int,
  checkouts: Int = 0,
  refused_checkouts: Int = 0,
  exports_ended: Int = 0,
  held: Duration = 0s,
}

fn Report.refused_percent(self) -> F64 { 100.0 * F64(@refused_checkouts) / F64(@checkouts) }

const start = MonotonicTime.distant_past()
const checkout_work = 20ms
const checkout_gap = 5ms

type World {
  limiter: Limiter<Traffic>,
  workers: Int,
  export_work: Duration,
  draw: Int,
  now: MonotonicTime = start,
  queue: Deque<Job> = Deque(),
  running: Heap<Running> = Heap(),
  granted: Int = 0,
}

fn ends_first(a: Running, b: Running) -> Bool { (a.ends, a.job.number) < (b.ends, b.job.number) }

fn World.start_work(edit self) {
  while @running.size < @workers and @queue.pop_front() is some(job) {
    mean = if job.class is :checkout { checkout_work } else { @export_work }
    @draw = @draw * 48271 % 2147483647
    work = mean / 2 + 1us * (@draw % (mean.micros() + 1))
    @running.push(Running { job, ends: @now + work }, ends_first)
  }
}

// Sends one request, and returns whether it was admitted.
fn World.offer(edit self, class: Traffic) -> ignorable Bool {
  permit = @limiter.acquire(class, @now) catch _ { return false }
  @queue.push_back(Job { permit, class, number: @granted })
  @granted += 1
  @start_work()
  true
}

// Releases the request that ends first, or else waits for the deadline and returns false.
fn World.finish_one(edit self, deadline: MonotonicTime, edit report: Report) -> Bool {
  is_due = @running.peek() is some(first) and first.ends <= deadline
  done: Running? = if is_due { @running.pop(ends_first) } else { none }
  next = done?.ends else deadline
  report.held += (next - @now) * @limiter.in_flight()
  @now = next

  job = done?.job else return false
  @limiter.release(job.permit, @now, :succeeded)
  if job.class is not :checkout { report.exports_ended += 1 }
  report.lowest_limit = min(report.lowest_limit, @limiter.limit())
  @start_work()
  true
}

// Exports take every permit that they can, and their allowance has to be `allowance` if it's given.
fn World.flood(edit self, span: Duration, allowance: Int? = none) -> Report {
  var report = Report { lowest_limit: @limiter.limit() }
  deadline = @now + span
  loop {
    while @offer(:export) {}
    if not @finish_one(deadline, edit report) { return report }
    if allowance is not none { expect @limiter.allowance_for(:export) == allowance }
  }
}

// Checkouts arrive steadily, and an export with every so many, from each of `classes` in turn.
fn World.arrive(edit self, span: Duration, one_in: Int, classes: [Traffic]) -> Report {
  var report = Report { lowest_limit: @limiter.limit() }
  deadline = @now + span
  while @now < deadline {
    tick = (@now - start).micros() / checkout_gap.micros()
    report.checkouts += 1
    if not @offer(:checkout) { report.refused_checkouts += 1 }
    if tick % one_in == 0 { @offer(classes[tick / one_in % classes.size]) }
    next = @now + checkout_gap
    while @finish_one(next, edit report) {}
  }

  report
}

fn World.exports_only(workers: Int) -> World {
  shares = [Share { class: Traffic.export, percent: 0, is_paced: true }]
  limiter = Limiter<Traffic>.new(Bounds { min: 10, max: 100, initial: 100 }, shares)
  World { limiter, workers, export_work: 10ms, draw: each(1, 2, 3) }
}

fn World.gateway(export_work: Duration, classes: [Traffic], is_paced: Bool = true) -> World {
  var shares = classes.map(class => Share { class, percent: 0, is_paced })
  shares.push(Share { class: :checkout, percent: 30 })
  limiter = Limiter<Traffic>.new(Bounds { min: 10, max: 500 }, shares)
  World { limiter, workers: 50, export_work, draw: each(1, 2, 3) }
}

test "a healthy service keeps a paced class's allowance through its probes" {
  set_time_limit(120s)
  var world = World.exports_only(workers: 1000)
  _ = world.flood(10s)
  report = world.flood(50s, allowance: 100)
  expect report.lowest_limit == 50 and report.held > 50s * 97
}

test "a paced class alone doesn't leave its service overloaded" {
  var world = World.exports_only(workers: each(10, 20))
  _ = world.flood(60s)
  report = world.flood(30s)
  expect 30s * world.workers * 8 / 10 < report.held < 30s * world.workers * 2
}

test "paced exports of a second get few checkouts refused, and still use most of the service" {
  var world = World.gateway(1s, [:export])
  _ = world.arrive(100s, one_in: 1, [:export])
  report = world.arrive(200s, one_in: 1, [:export])
  expect report.refused_percent() < 6.0 and report.exports_ended > 7500
}

test "so do exports of 30 seconds, whether they're in one paced class or two" {
  set_time_limit(120s)
  classes: List<Traffic> = each([Traffic.export].list(), [Traffic.export, :report].list())
  var world = World.gateway(30s, classes)
  _ = world.arrive(600s, one_in: 20, classes)
  report = world.arrive(1200s, one_in: 20, classes)
  expect report.refused_percent() < 10.0 and report.exports_ended > 1200
}

test "the same exports get most checkouts refused if they aren't paced" {
  set_time_limit(120s)
  var world = World.gateway(30s, [:export], is_paced: false)
  _ = world.arrive(600s, one_in: 20, [:export])
  report = world.arrive(1200s, one_in: 20, [:export])
  expect report.refused_percent() > 50.0
}
