// Tries probes on simulated services where long requests hold many of the permits, so that only
// the rest come back while a probe lasts.

import adaptive { Bounds, Share }
import ./dice { Dice }
import ./world { Report, Request, Traffic, World, plenty }

// After each release, exports are topped up, and then checkouts take every permit that they can.
// One checkout in `misses_one_in` takes as long as an export, and is released as ignored. Neither
// needs a worker. Work varies by up to 20% either way.
data Service {
  quick: Duration,
  long: Duration,
  exports: Int = 0,
  misses_one_in: Int? = none,
  workers: Int = plenty,
  cores: Int = plenty,  // Checkouts slow down in proportion once more than this are in flight.
}

// Checkouts served in a second.
fn Report.rate(self) -> F64 { F64(@checkouts.ended) / @span.float_seconds() }

fn World.at_max(
  shares: [Share<Traffic>],
  seed: Int,
  min_limit: Int = 10,
  max_limit: Int = 100,
) -> World {
  bounds = Bounds { min: min_limit, max: max_limit, initial: max_limit }
  World.new(bounds, shares, Dice.new(seed), :heap_order)
}

fn shares(checkouts: Int, is_paced: Bool = false) -> List<Share<Traffic>> {
  [Share { class: :checkout, percent: checkouts }, Share { class: :export, percent: 0, is_paced }]
}

// Goes on to the next release.
fn World.step(edit self, service: Service) {
  while @exports < service.exports and @ask(:export) is some(request) {
    @start(request, @dice.steady(service.long))
  }

  while @ask(:checkout) is some(request) {
    if service.misses_one_in is some(one_in) and @dice.is_one_in(one_in) {
      @start(Request { ..request, outcome: :ignored }, @dice.steady(service.long))
    } else {
      @queue.push_back(request)
    }
  }

  work = service.quick * max(@limiter.in_flight(), service.cores) / service.cores
  @fill_workers(service.workers, (edit dice, _) => dice.steady(work))
  @finish_next()
}

fn World.run(edit self, service: Service, span: Duration) -> ignorable Report {
  @begin_report()
  deadline = @now + span
  while @now < deadline { @step(service) }
  @report
}

fn World.serve(edit self, service: Service, checkouts: Int) -> Report {
  @begin_report()
  while @report.checkouts.ended < checkouts { @step(service) }
  @report
}

test "checkouts go on being served beside paced exports of two minutes" {
  set_time_limit(600s)
  service = Service { quick: 20ms, long: 120s, exports: 70 }
  var world = World.at_max(shares(30, is_paced: true), each(1, 2, 3))
  world.run(service, 1h)
  report = world.run(service, 1h)
  expect report.checkouts.ended > 5_400_000 * 97 / 100 and report.longest_stop < 1s
}

test "checkouts go on being served beside exports that aren't paced" {
  set_time_limit(120s)
  service = Service { quick: 20ms, long: 120s, exports: 60 }
  var world = World.at_max(shares(30), each(1, 2, 3))
  report = world.run(service, 15m)
  expect report.checkouts.ended > 1_800_000 * 97 / 100 and report.longest_stop < 1s
}

test "slow misses that are released as ignored don't make probes costly" {
  set_time_limit(120s)
  (service, seed) = (Service { quick: 5ms, long: 10s, misses_one_in: 1000 }, each(1, 2, 3))
  var world = World.at_max([], seed), unprobed = World.at_max([], seed, min_limit: 100)
  report = world.run(service, 300s)
  expect report.checkouts.ended > unprobed.run(service, 300s).checkouts.ended * 97 / 100
    and report.longest_stop < 2s
}

test "an overload is relieved while slow misses hold permits" {
  set_time_limit(120s)
  service = Service { quick: 10ms, long: 10s, misses_one_in: 1000, workers: 10 }
  var world = World.at_max([Share { class: :checkout, percent: 30 }], each(1, 2, 3), max_limit: 200)
  world.run(service, 5m)
  expect world.run(service, 5m).checkouts.mean_latency() < 30ms
}

type MaxLimit = Int where 40 <= it <= 1000
type LongPercent = Int where 10 <= it <= 95
type Times = Int where 2 <= it <= 50_000

test "probes cost a healthy service less than 3%, whatever part its long requests hold" (
  max_limit: MaxLimit,
  long_percent: LongPercent,
  times: Times,
  is_ignored: Bool,
  seed: u32,
) {
  set_time_limit(120s)
  var service = Service { quick: 10ms, long: 10ms * times }
  if is_ignored {
    service.misses_one_in = max(times * (100 - long_percent) / long_percent, 2)
  } else {
    service.exports = max_limit * long_percent / 100
  }

  checkouts = shares(100 - long_percent)
  var world = World.at_max(checkouts, seed, min_limit: 1, max_limit: max_limit)
  var unprobed = World.at_max(checkouts, seed, min_limit: max_limit, max_limit: max_limit)
  (report, best) = (world.serve(service, 100_000), unprobed.serve(service, 100_000))
  expect report.rate() > 0.97 * best.rate()
  expect report.longest_stop < best.longest_stop + 100ms
}

// Withholding checkouts alone hardly lowers the load, so the probe has to outlast some exports.
test "an overload that the long requests cause is relieved" {
  set_time_limit(120s)
  exports = each(30, 70)
  service = Service { quick: 20ms, long: 120s, exports, cores: 20 }
  var world = World.at_max(shares(100 - exports), each(1, 2, 3))
  world.run(service, 40m)
  expect world.run(service, 5m).checkouts.mean_latency() < 35ms
}

test "a probe that a short queue prolongs is paid for before the next" {
  set_time_limit(120s)
  service = Service { quick: 20ms, long: 120s, exports: 70, cores: 80 }
  var world = World.at_max(shares(30), each(1, 2, 3))
  expect world.run(service, 10m).lowest_limit < 100
  expect world.run(service, 20m).lowest_limit == 100
}

test "exports that take hardly more than the mean don't stop checkouts either" {
  service = Service { quick: 10ms, long: 170ms, exports: 37 }
  var world = World.at_max(shares(7), 931, min_limit: 1, max_limit: 40)
  expect world.serve(service, 100_000).longest_stop < 30ms
}

type Lead = Int where 0 <= it <= 500
type Reserved = Int where 5 <= it <= 45

// The first probe comes after 20,100 successes. Exports that aren't listed look like any request
// that has just begun.
test "a class with a share is served through a probe, whenever a flood of long requests begins" (
  lead: Lead,
  reserved: Reserved,
  is_listed: Bool,
  seed: u32,
) {
  set_time_limit(120s)
  var listed = shares(reserved)
  if not is_listed { _ = listed.pop() }
  var service = Service { quick: 20ms, long: 20ms, exports: 100 - reserved }
  var world = World.at_max(listed, seed)
  for _ in 0..20_200 - lead { world.step(service) }
  service.long = 120s
  expect world.run(service, 30s).longest_stop < 50ms
  expect world.run(service, 60s).rate() > 0.97 * F64(reserved * 50)
}
