// Tries the heuristic on a simulated service with a cache, whose latency is very uneven.

import adaptive { Bounds, Outcome, Share }
import ./dice { Dice, LehmerSeed }
import ./world { Report, Request, Traffic, World, is_picked }

// One request in `one_in` misses, at random. Only callers who arrive at a fixed pace report a
// failure or ignore a miss.
data Cache {
  one_in: Int,
  miss: Duration,
  hit: Duration = 2ms,
  failing_one_in: Int? = none,
  ignores_misses: Bool = false,
}

const usual_cache = Cache { one_in: 10, miss: 200ms }

fn Cache.draw_work(self, edit dice: Dice) -> Duration {
  if dice.is_one_in(@one_in) { @miss } else { @hit }
}

fn Cache.outcome_of(self, request: Request, now: MonotonicTime) -> Outcome {
  if is_picked(request.number + 1, @failing_one_in) { return :failed }
  if @ignores_misses and now - request.granted > @hit { :ignored } else { :succeeded }
}

fn World.seeded(seed: Int, min_limit: Int = 10, shares: [Share<Traffic>] = []) -> World {
  World.new(Bounds { min: min_limit, max: 500 }, shares, :lehmer(seed), :oldest_first)
}

// Sends one request, and lets `gap` pass.
fn World.offer(edit self, class: Traffic, cache: Cache, gap: Duration) {
  work = cache.draw_work(edit @dice)
  if @ask(class) is some(request) { @start(request, work) }
  next = @now + gap
  while @has_end_by(next) {
    request = @end_next()
    @release(Request { ..request, outcome: cache.outcome_of(request, @now) })
  }

  @wait_until(next)
}

// Requests arrive at a fixed pace, and nothing queues. This returns how many were refused.
fn World.arrive(edit self, cache: Cache, span: Duration, gap: Duration = 1ms) -> Int {
  @begin_report()
  end = @now + span
  while @now < end { @offer(:lookup, cache, gap) }
  @report.all.refused
}

// The callers take every permit that they can, and their requests queue for the workers.
fn World.saturate(edit self, cache: Cache, workers: Int, span: Duration) -> Report {
  @begin_report()
  end = @now + span
  while @now < end {
    while @enqueue(:lookup) {}
    @fill_workers(workers, (edit dice, _) => cache.draw_work(edit dice))
    @finish_by(end)
  }

  @report
}

test "a healthy service with a cache has hardly any requests refused" {
  (cache, too_many) = each(
    (usual_cache, 1000),
    (Cache { one_in: 20, miss: 400ms }, 1000),
    (Cache { one_in: 5, miss: 100ms }, 500),
  )

  var world = World.seeded(each(1, 2, 3))
  _ = world.arrive(cache, 20s)
  expect world.arrive(cache, 100s) < too_many
}

test "constant latency is never cut" {
  var world = World.seeded(each(1, 2, 3))
  constant = Cache { one_in: 1, miss: 20ms }
  _ = world.arrive(constant, 20s)
  expect world.report.cuts == 0
  expect world.arrive(constant, 100s) == 0 and world.report.cuts == 0
}

test "the workers behind a cache are kept busy, with a short queue" {
  var world = World.seeded(each(1, 2, 3))
  _ = world.saturate(usual_cache, 50, 20s)
  report = world.saturate(usual_cache, 50, 100s)
  expect report.busy_workers() > 0.8 * 50.0 and report.in_flight() < 100.0
}

test "the limit comes down when a service with a cache loses workers" {
  var world = World.seeded(each(1, 2, 3))
  _ = world.saturate(usual_cache, 50, 60s)
  _ = world.saturate(usual_cache, 15, 10s)
  report = world.saturate(usual_cache, 15, 50s)
  expect report.busy_workers() > 0.8 * 15.0 and report.in_flight() < 30.0
}

// The range that README.md gives: at least one request in 100 misses, however slow a miss is.
type OneIn = Int where 1 <= it <= 100
type MissMs = Int where 2 <= it <= 2000
type Load = Int where 10 <= it <= 40

// The time between arrivals that keeps `load` requests in flight, on average.
fn Cache.gap_for(self, load: Int) -> Duration { (@hit + (@miss - @hit) / @one_in) / load }

fn Cache.slowed(self, times: Int) -> Cache {
  Cache { ..self, miss: @miss * times, hit: @hit * times }
}

test "unchanging latency is hardly ever refused, and a climb is still cut" (
  one_in: OneIn,
  miss_ms: MissMs,
  load: Load,
  seed: LehmerSeed,
) {
  set_time_limit(120s)
  cache = Cache { one_in, miss: miss_ms * 1ms }
  gap = cache.gap_for(load)
  var world = World.seeded(seed)
  _ = world.arrive(cache, max(cache.miss * 150, gap * 20_000), gap)
  expect world.arrive(cache, gap * 100_000, gap) < 1000

  _ = world.arrive(cache.slowed(4), max(cache.miss * 40, gap * 5000), gap)
  expect world.report.cuts > 0
}

test "the time that learning takes is in inverse proportion to a low minimum" {
  set_time_limit(120s)
  min_limit = each(1, 2, 5)
  (cache, misses) = each((usual_cache, 800), (Cache { one_in: 100, miss: 2s }, 400))
  gap = cache.gap_for(20)
  var world = World.seeded(each(1, 2, 3), min_limit)
  _ = world.arrive(cache, cache.miss * misses / min_limit, gap)
  expect world.arrive(cache, gap * 100_000, gap) < 100
}

type LowMin = Int where 1 <= it <= 10

// How many misses each permit may have to serve before a service has been learned.
fn misses_to_learn(min_limit: Int) -> Int { 150 + 1000 / min_limit }

test "unchanging latency is learned from any minimum" (
  one_in: OneIn,
  miss_ms: MissMs,
  min_limit: LowMin,
  seed: LehmerSeed,
) {
  set_time_limit(120s)
  cache = Cache { one_in, miss: miss_ms * 1ms }
  gap = cache.gap_for(20)
  var world = World.seeded(seed, min_limit)
  _ = world.arrive(cache, cache.miss * misses_to_learn(min_limit), gap)
  expect world.arrive(cache, gap * 100_000, gap) < 1000
}

// Lookups and searches arrive in turn. This returns how many of both were refused.
fn World.arrive_in_pairs(
  edit self,
  lookups: Cache,
  searches: Cache,
  count: Int,
  gap: Duration,
) -> Int {
  @begin_report()
  for _ in 0..count {
    @offer(:lookup, lookups, gap)
    @offer(:search, searches, gap)
  }

  @report.all.refused
}

// Each class is half of the traffic, so one miss in 50 is one request in 100.
type OneInHalf = Int where 1 <= it <= 50
type Quarter = Int where 0 <= it <= 25

test "classes with shares and caches of their own are hardly ever refused" (
  lookup: (OneInHalf, MissMs, Quarter),
  search: (OneInHalf, MissMs, Quarter?),
  min_limit: LowMin,
  seed: LehmerSeed,
) {
  set_time_limit(120s)
  lookups = Cache { one_in: lookup.0, miss: lookup.1 * 1ms }
  searches = Cache { one_in: search.0, miss: search.1 * 1ms }
  var shares: List<Share<Traffic>> = [Share { class: :lookup, percent: lookup.2 }]
  if search.2 is some(percent) { shares.push(Share { class: :search, percent }) }

  gap = (lookups.gap_for(20) + searches.gap_for(20)) / 2
  var world = World.seeded(seed, min_limit, shares)

  // A slower class holds permits too, so what counts is how often the rarest miss is seen.
  pairs = 20 * max(lookups.one_in, searches.one_in) * misses_to_learn(min_limit)
  _ = world.arrive_in_pairs(lookups, searches, pairs, gap)
  expect world.arrive_in_pairs(lookups, searches, 50_000, gap) < 1000
}

test "an idle class holds the limit down only if it reserves more than half" {
  (percent, is_held_down) = each((30, false), (50, false), (60, true))
  var world = World.seeded(each(1, 2, 3), shares: [Share { class: :idle, percent }])
  _ = world.arrive(usual_cache, 30s)
  refused = world.arrive(usual_cache, 30s)
  expect if is_held_down { world.limiter.limit() <= 10 } else { refused < 300 }
}

// Runs 50 workers until the limiter has found them, and then for `delay` more.
fn World.with_50_workers(seed: Int, delay: Duration) -> World {
  var world = World.seeded(seed, min_limit: 2)
  deadline = world.now + 2m
  while world.saturate(usual_cache, 50, 5s).busy_workers() < 0.8 * 50.0 {
    expect world.now < deadline
  }

  _ = world.saturate(usual_cache, 50, delay)
  world
}

// Leaves 5 workers. The limit has to be down to 20 within 3 seconds.
fn World.expect_to_meet_overload(edit self) {
  deadline = @now + 3s
  while @limiter.limit() > 20 {
    expect @now < deadline
    _ = @saturate(usual_cache, 5, 10ms)
  }
}

// Noise can make a cut look futile, and some of the queue is then taken for normal for a while.
fn World.expect_to_settle_on_5(edit self) {
  expect @saturate(usual_cache, 5, 30s).in_flight() < 30.0
  _ = @saturate(usual_cache, 5, 60s)

  // Workers idle for up to 15 seconds after a cut, so it takes several cuts to get a fair mean.
  report = @saturate(usual_cache, 5, 100s)
  expect report.busy_workers() > 0.7 * 5.0 and report.in_flight() < 15.0
}

type DelayMs = Int where 1 <= it <= 3000

test "a tenfold loss of workers is met within three seconds" (seed: LehmerSeed, delay_ms: DelayMs) {
  set_time_limit(120s)
  var world = World.with_50_workers(seed, delay_ms * 1ms)
  world.expect_to_meet_overload()
  world.expect_to_settle_on_5()
}

test "a queue that noise let into the baseline is worked off" {
  var world = World.with_50_workers(610829911, 1501ms)
  world.expect_to_meet_overload()
  world.expect_to_settle_on_5()
}

test "an overload is met at any moment between one cut and the next, and stays met" {
  set_time_limit(120s)
  var world = World.with_50_workers(each(1, 2, 3), 1ms)
  for _ in 0..100 {
    var overloaded = copy world
    overloaded.expect_to_meet_overload()
    report = overloaded.saturate(usual_cache, 5, 30s)
    expect report.busy_workers() > 0.7 * 5.0 and report.in_flight() < 20.0
    _ = world.saturate(usual_cache, 50, 30ms)
  }
}

test "misses that most rounds hold at most one of aren't forgotten" {
  cache = Cache { one_in: 96, miss: 64ms }
  gap = cache.gap_for(18)
  var world = World.seeded(445554940)
  _ = world.arrive(cache, cache.miss * 150, gap)
  expect world.arrive(cache, gap * 100_000, gap) < 100
}

test "the misses that are left when traffic stops aren't mistaken for a climb" {
  var world = World.seeded(each(1, 2, 3))
  gap = usual_cache.gap_for(150)
  _ = world.arrive(usual_cache, 20s, gap)
  for _ in 0..10 {
    _ = world.arrive(usual_cache, 1s, gap: 10ms)
    expect world.arrive(usual_cache, 1s, gap) == 0
  }
}

test "a few failures each cut the limit, but don't wear it down" {
  var world = World.seeded(each(1, 2, 3))
  cache = Cache { one_in: 20, miss: 400ms }
  _ = world.arrive(cache, 30s)
  expect world.arrive(Cache { ..cache, failing_one_in: 200 }, 50s) < 500

  // Of the 250 failures, about one in 20 is a miss, which shares the cut of an earlier one.
  expect world.report.cuts > 225
}

test "a climb is cut within five seconds, whether it's in the hits, the misses or their rate" {
  var world = World.seeded(each(1, 2, 3))
  _ = world.arrive(usual_cache, 30s)
  overloaded = each(
    Cache { one_in: 10, miss: 240ms, hit: 42ms },
    Cache { one_in: 10, miss: 600ms },
    Cache { one_in: 3, miss: 200ms },
  )

  _ = world.arrive(overloaded, 5s)
  expect world.report.cuts > 0
}

test "misses that are too rare to learn cost nothing if they're released as ignored" {
  var world = World.seeded(each(1, 2, 3))
  cache = Cache { one_in: 1000, miss: 20s, ignores_misses: true }
  _ = world.arrive(cache, 20s)
  expect world.report.cuts == 0
  expect world.arrive(cache, 100s) == 0 and world.report.cuts == 0
}

test "a paced class with a cache has hardly any requests refused, once it has earned its allowance" {
  shares = [Share { class: Traffic.lookup, percent: 0, is_paced: true }]
  var world = World.seeded(each(1, 2, 3), shares: shares)
  _ = world.arrive(usual_cache, 20s)
  expect world.arrive(usual_cache, 100s) < 1000
}
