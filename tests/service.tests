// Tries the heuristic on a simulated service, which has a number of workers and a queue. Its
// callers always have more work, so the best limit is close to the number of workers.

import adaptive { Bounds, Share }
import ./dice { Dice, scaled }
import ./world { Request, Traffic, World }

// How much the work varies from one request to the next.
type Spread = constant | uniform | exponential

data Service {
  workers: Int,
  work: Duration = 10ms,
  spread: Spread,
  slow_percent: Int = 0,   // These are exports, which are 100 times the work.
  has_queue: Bool = true,  // If not, a request fails when every worker is busy.
}

fn Service.work_for(self, edit dice: Dice, class: Traffic) -> Duration {
  mean = if class is :export { @work * 100 } else { @work }
  match @spread {
    :constant => mean
    :uniform => scaled(mean, 1.5 - dice.fraction())
    :exponential => dice.exponential(mean)
  }
}

fn World.starting_at(initial: Int) -> World {
  World.within(Bounds { min: 1, max: 1000, initial }, seed: each(1, 2, 3))
}

fn World.within(bounds: Bounds, seed: Int) -> World {
  World.new(bounds, [Share { class: :export, percent: 0 }], Dice.new(seed), :heap_order)
}

// Sends all that the limiter admits, and returns how many of those requests failed.
fn World.send(edit self, service: Service) -> Int {
  var failures = 0
  loop {
    class: Traffic = if @dice.below(100) < service.slow_percent { :export } else { :lookup }
    request = @ask(class) else break
    if service.has_queue or @limiter.in_flight() <= service.workers {
      @queue.push_back(request)
    } else {
      @release(Request { ..request, outcome: :failed })
      failures += 1
    }
  }

  @fill_workers(service.workers, (edit dice, class) => service.work_for(edit dice, class))
  failures
}

// Means over the successes of a run, and not over its time. `load` is requests in flight and `busy`
// is workers at work, both per worker.
data Means { load: F64, busy: F64, failed: F64 }

fn World.run(edit self, service: Service, requests: Int) -> Means {
  var load = 0, busy = 0, failures = 0
  @begin_report()
  for _ in 0..requests {
    failures += @send(service)
    load += @limiter.in_flight()
    busy += @working
    @finish_next()
  }

  scale = F64(requests * service.workers)
  Means { load: F64(load) / scale, busy: F64(busy) / scale, failed: F64(failures) / F64(requests) }
}

// After time to adapt, the workers are mostly busy, and queueing less than doubles latency.
fn World.expect_to_settle(edit self, service: Service, requests: Int = 10_000) {
  _ = @run(service, requests)
  means = @run(service, 10_000)
  expect means.busy > 0.85 and means.load < 2.0
}

test "the limit finds a service's capacity, and doesn't creep up from there" {
  var world = World.starting_at(1)
  service = Service { workers: each(2, 10, 100), spread: each(Spread.all) }
  for _ in 0..3 { world.expect_to_settle(service) }
}

test "the limit follows capacity down and up again" {
  var world = World.starting_at(1)
  spread = each(Spread.all)
  for workers in [100, 10, 100] { world.expect_to_settle(Service { workers, spread }) }
}

test "a service that gets slower for good, or faster, keeps its concurrency" {
  var world = World.starting_at(1)
  spread = each(Spread.all)
  for work in [10ms, 40ms, 10ms] {
    world.expect_to_settle(Service { workers: 50, work, spread })
  }
}

test "a slowdown that load didn't cause is accepted well above the minimum" {
  var world = World.starting_at(1)
  world.expect_to_settle(Service { workers: 100, spread: :uniform })
  _ = world.run(Service { workers: 100, work: 40ms, spread: :uniform }, 10_000)
  expect world.report.lowest_limit > 10
}

test "a baseline that was measured under overload is corrected" {
  var world = World.starting_at(100)
  world.expect_to_settle(Service { workers: 10, spread: each(Spread.all) }, 30_000)
}

test "a few very slow requests among quick ones don't collapse the limit" {
  var world = World.starting_at(1)
  service = Service { workers: 50, spread: each(Spread.all), slow_percent: 2 }
  _ = world.run(service, 10_000)
  means = world.run(service, 20_000)
  expect means.busy > 0.7 and means.load < 2.0
}

test "a service that sheds its excess is kept busy, with few failures" {
  var world = World.starting_at(each(1, 500))
  service = Service { workers: 50, spread: each(Spread.all), has_queue: false }
  world.expect_to_settle(service)
  expect world.run(service, 10_000).failed < 0.03
}

test "a service that recovers from a slow spell isn't left with a queue" {
  var world = World.within(Bounds { min: 10, max: 100 }, seed: each(1, 2, 3))
  spread = each(Spread.all)
  world.expect_to_settle(Service { workers: 20, spread })
  _ = world.run(Service { workers: 20, work: 1s, spread }, 3000)
  world.expect_to_settle(Service { workers: 20, spread })
}

// Each spell is the milliseconds that a request's work takes, and a number of requests.
fn expect_to_settle_after(
  spells: [(SpellMs, SpellSize)],
  workers: Int,
  headroom: Int,
  spread: Spread,
  seed: Int,
) {
  var world = World.within(Bounds { min: 1, max: workers * headroom }, seed)
  for (work_ms, requests) in spells {
    _ = world.run(Service { workers, work: work_ms * 1ms, spread }, requests)
  }

  // The last slow requests have to finish first, so allow five times as long as they took.
  slowest_ms = spells.map(spell => spell.0).max() else 0
  _ = world.run(Service { workers, spread }, 50_000 + 5 * slowest_ms * workers / 10)

  // They can pass for uneven latency, which lengthens the rounds, so a fair mean needs a long run.
  means = world.run(Service { workers, spread }, 100_000)
  expect world.report.lowest_limit < workers * headroom

  // A probe that led to nothing would pass that, so the limit has to stay down too.
  expect means.load < 0.9 * F64(headroom)

  // With no jitter at all, the limit can repeat one cycle whose cuts never quite beat the baseline.
  if spread is not :constant { expect means.load < 2.0 }

  // A service that's up to 1.5 times slower than it was is cut by half as soon as it has a queue.
  expect means.busy > 0.7
}

type Workers = Int where 2 <= it <= 100
type Headroom = Int where 5 <= it <= 20
type SpellMs = Int where 1 <= it <= 10_000
type SpellSize = Int where 1 <= it <= 5000

// With no earlier spells, the service is new. With one, it may have had a cold start.
test "however fast or slow a service has been, the limit settles on its capacity" (
  workers: Workers,
  headroom: Headroom,
  spread: Spread,
  spells: List<(SpellMs, SpellSize)>,
  seed: u32,
) {
  set_time_limit(120s)
  expect_to_settle_after(spells, workers, headroom, spread, seed)
}

test "spells that take the limit to its maximum with a queue in the baseline don't leave it there" {
  spells: List<(SpellMs, SpellSize)> = [
    (4238, 87),
    (4948, 45),
    (136, 96),
    (1, 48),
    (496, 3156),
    (1, 379),
    (2055, 9),
    (17, 940),
  ]
  expect_to_settle_after(spells, workers: 21, headroom: 5, spread: :uniform, seed: 30)
}

test "the stragglers of a slow spell don't leave a queue long after they've finished" {
  set_time_limit(120s)
  spells: List<(SpellMs, SpellSize)> = [(1, 1), (4394, 1000), (8083, 2477), (8989, 990)]
  expect_to_settle_after(spells, workers: 98, headroom: 5, spread: :exponential, seed: 50_000)
}
