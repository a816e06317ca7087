// Tries the heuristic on a simulated service with a cache, whose latency is very uneven.

import adaptive { Bounds, Limiter, Outcome, Permit, Share }

type Traffic = lookup | search | idle

// One request in `one_in` misses, at random.
data Cache { one_in: Int, miss: Duration, hit: Duration = 2ms }

const usual_cache = Cache { one_in: 10, miss: 200ms }

data Running { permit: Permit, number: Int, work: Duration, ends: MonotonicTime }

// Means over time: the fraction of the workers that are busy, and the requests in flight.
data Report { busy: F64, in_flight: F64 }

type World {
  limiter: Limiter<Traffic>,
  draw: Int,
  now: MonotonicTime = MonotonicTime.distant_past(),
  queue: Deque<Permit> = Deque(),
  running: Heap<Running> = Heap(),
  started: Int = 0,
  cuts: Int = 0,
  failing_one_in: Int? = none,
  ignores_misses: Bool = false,
}

fn World.new(seed: Int, min_limit: Int = 10, shares: [Share<Traffic>] = []) -> World {
  World { limiter: Limiter.new(Bounds { min: min_limit, max: 500 }, shares), draw: seed }
}

fn ends_first(a: Running, b: Running) -> Bool { (a.ends, a.number) < (b.ends, b.number) }

fn World.draw_work(edit self, cache: Cache) -> Duration {
  @draw = @draw * 48271 % 2147483647
  if @draw % cache.one_in == 0 { cache.miss } else { cache.hit }
}

fn World.start(edit self, permit: Permit, work: Duration) {
  @started += 1
  @running.push(Running { permit, number: @started, work, ends: @now + work }, ends_first)
}

// Releases the request that ends first, unless it ends after the deadline.
fn World.finish_one(edit self, deadline: MonotonicTime) -> Bool {
  if not (@running.peek() is some(first) and first.ends <= deadline) { return false }
  done = @running.pop(ends_first) else panic("a request is running")
  limit = @limiter.limit()
  @now = done.ends
  has_failed = @failing_one_in is some(one_in) and done.number % one_in == 0
  is_ignored = @ignores_misses and done.work > usual_cache.hit
  outcome: Outcome = if has_failed { :failed } else if is_ignored { :ignored } else { :succeeded }
  @limiter.release(done.permit, @now, outcome)
  if @limiter.limit() < limit { @cuts += 1 }
  true
}

// Sends one request, and lets `gap` pass. This returns whether the request was admitted.
fn World.offer(edit self, class: Traffic, cache: Cache, gap: Duration) -> Bool {
  work = @draw_work(cache)
  permit: Permit? = @limiter.acquire(class, @now) catch _ { none }
  if permit is some(granted) { @start(granted, work) }
  next = @now + gap
  while @finish_one(next) {}
  @now = next
  permit is not none
}

// Requests arrive at a fixed pace, and nothing queues. This returns how many were refused.
fn World.arrive(edit self, cache: Cache, span: Duration, gap: Duration = 1ms) -> Int {
  var refused = 0
  end = @now + span
  while @now < end {
    if not @offer(:lookup, cache, gap) { refused += 1 }
  }

  refused
}

// The callers take every permit that they can, and their requests queue for the workers.
fn World.saturate(edit self, cache: Cache, workers: Int, span: Duration) -> Report {
  var busy = 0s, in_flight = 0s
  end = @now + span
  while @now < end {
    loop {
      @queue.push_back(@limiter.acquire(:lookup, @now) catch _ { break })
    }

    while @running.size < workers and @queue.pop_front() is some(permit) {
      @start(permit, @draw_work(cache))
    }

    (since, working, held) = (@now, min(@running.size, workers), @limiter.in_flight())
    if not @finish_one(end) { @now = end }
    busy += (@now - since) * working
    in_flight += (@now - since) * held
  }

  seconds = span.float_seconds()
  Report {
    busy: busy.float_seconds() / seconds / F64(workers),
    in_flight: in_flight.float_seconds() / seconds,
  }
}

test "a healthy service with a cache has hardly any requests refused" {
  (cache, too_many) = each(
    (usual_cache, 1000),
    (Cache { one_in: 20, miss: 400ms }, 1000),
    (Cache { one_in: 5, miss: 100ms }, 500),
  )

  var world = World.new(each(1, 2, 3))
  _ = world.arrive(cache, 20s)
  expect world.arrive(cache, 100s) < too_many
}

test "constant latency is never cut" {
  var world = World.new(each(1, 2, 3))
  constant = Cache { one_in: 1, miss: 20ms }
  _ = world.arrive(constant, 20s)
  expect world.arrive(constant, 100s) == 0 and world.cuts == 0
}

test "the workers behind a cache are kept busy, with a short queue" {
  var world = World.new(each(1, 2, 3))
  _ = world.saturate(usual_cache, 50, 20s)
  report = world.saturate(usual_cache, 50, 100s)
  expect report.busy > 0.8 and report.in_flight < 100.0
}

test "the limit comes down when a service with a cache loses workers" {
  var world = World.new(each(1, 2, 3))
  _ = world.saturate(usual_cache, 50, 60s)
  _ = world.saturate(usual_cache, 15, 10s)
  report = world.saturate(usual_cache, 15, 50s)
  expect report.busy > 0.8 and report.in_flight < 30.0
}

// The range that README.md gives: at least one request in 100 misses, however slow a miss is.
type OneIn = Int where 1 <= it <= 100
type MissMs = Int where 2 <= it <= 2000
type Seed = Int where 1 <= it < 2147483647
type Load = Int where 10 <= it <= 40

// The time between arrivals that keeps `load` requests in flight, on average.
fn Cache.gap_for(self, load: Int) -> Duration { (@hit + (@miss - @hit) / @one_in) / load }

fn Cache.slowed(self, times: Int) -> Cache {
  Cache { ..self, miss: @miss * times, hit: @hit * times }
}

test "unchanging latency is hardly ever refused, and a climb is still cut" (
  one_in: OneIn,
  miss_ms: MissMs,
  load: Load,
  seed: Seed,
) {
  set_time_limit(120s)
  cache = Cache { one_in, miss: miss_ms * 1ms }
  gap = cache.gap_for(load)
  var world = World.new(seed)
  _ = world.arrive(cache, max(cache.miss * 150, gap * 20_000), gap)
  expect world.arrive(cache, gap * 100_000, gap) < 1000

  cuts = world.cuts
  _ = world.arrive(cache.slowed(4), max(cache.miss * 40, gap * 5000), gap)
  expect world.cuts > cuts
}

test "the time that learning takes is in inverse proportion to a low minimum" {
  set_time_limit(120s)
  min_limit = each(1, 2, 5)
  (cache, misses) = each((usual_cache, 800), (Cache { one_in: 100, miss: 2s }, 400))
  gap = cache.gap_for(20)
  var world = World.new(each(1, 2, 3), min_limit)
  _ = world.arrive(cache, cache.miss * misses / min_limit, gap)
  expect world.arrive(cache, gap * 100_000, gap) < 100
}

type LowMin = Int where 1 <= it <= 10

// How many misses each permit may have to serve before a service has been learned.
fn misses_to_learn(min_limit: Int) -> Int { 150 + 1000 / min_limit }

test "unchanging latency is learned from any minimum" (
  one_in: OneIn,
  miss_ms: MissMs,
  min_limit: LowMin,
  seed: Seed,
) {
  set_time_limit(120s)
  cache = Cache { one_in, miss: miss_ms * 1ms }
  gap = cache.gap_for(20)
  var world = World.new(seed, min_limit)
  _ = world.arrive(cache, cache.miss * misses_to_learn(min_limit), gap)
  expect world.arrive(cache, gap * 100_000, gap) < 1000
}

// Lookups and searches arrive in turn. This returns how many of both were refused.
fn World.arrive_in_pairs(
  edit self,
  lookups: Cache,
  searches: Cache,
  count: Int,
  gap: Duration,
) -> Int {
  var refused = 0
  for _ in 0..count {
    if not @offer(:lookup, lookups, gap) { refused += 1 }
    if not @offer(:search, searches, gap) { refused += 1 }
  }

  refused
}

// Each class is half of the traffic, so one miss in 50 is one request in 100.
type OneInHalf = Int where 1 <= it <= 50
type Quarter = Int where 0 <= it <= 25

test "classes with shares and caches of their own are hardly ever refused" (
  lookup: (OneInHalf, MissMs, Quarter),
  search: (OneInHalf, MissMs, Quarter?),
  min_limit: LowMin,
  seed: Seed,
) {
  set_time_limit(120s)
  lookups = Cache { one_in: lookup.0, miss: lookup.1 * 1ms }
  searches = Cache { one_in: search.0, miss: search.1 * 1ms }
  var shares: List<Share<Traffic>> = [Share { class: :lookup, percent: lookup.2 }]
  if search.2 is some(percent) { shares.push(Share { class: :search, percent }) }

  gap = (lookups.gap_for(20) + searches.gap_for(20)) / 2
  var world = World.new(seed, min_limit, shares)

  // A slower class holds permits too, so what counts is how often the rarest miss is seen.
  pairs = 20 * max(lookups.one_in, searches.one_in) * misses_to_learn(min_limit)
  _ = world.arrive_in_pairs(lookups, searches, pairs, gap)
  expect world.arrive_in_pairs(lookups, searches, 50_000, gap) < 1000
}

test "an idle class holds the limit down only if it reserves more than half" {
  (percent, is_held_down) = each((30, false), (50, false), (60, true))
  var world = World.new(each(1, 2, 3), shares: [Share { class: :idle, percent }])
  _ = world.arrive(usual_cache, 30s)
  refused = world.arrive(usual_cache, 30s)
  expect if is_held_down { world.limiter.limit() <= 10 } else { refused < 300 }
}

// Runs 50 workers until the limiter has found them, and then for `delay` more.
fn World.with_50_workers(seed: Int, delay: Duration) -> World {
  var world = World.new(seed, min_limit: 2)
  deadline = world.now + 2m
  while world.saturate(usual_cache, 50, 5s).busy < 0.8 { expect world.now < deadline }
  _ = world.saturate(usual_cache, 50, delay)
  world
}

// Leaves 5 workers. The limit has to be down to 20 within 3 seconds.
fn World.expect_to_meet_overload(edit self) {
  deadline = @now + 3s
  while @limiter.limit() > 20 {
    expect @now < deadline
    _ = @saturate(usual_cache, 5, 10ms)
  }
}

// Noise can make a cut look futile, and some of the queue is then taken for normal for a while.
fn World.expect_to_settle_on_5(edit self) {
  expect @saturate(usual_cache, 5, 30s).in_flight < 30.0
  _ = @saturate(usual_cache, 5, 60s)

  // Workers idle for up to 15 seconds after a cut, so it takes several cuts to get a fair mean.
  report = @saturate(usual_cache, 5, 100s)
  expect report.busy > 0.7 and report.in_flight < 15.0
}

type DelayMs = Int where 1 <= it <= 3000

test "a tenfold loss of workers is met within three seconds" (seed: Seed, delay_ms: DelayMs) {
  set_time_limit(120s)
  var world = World.with_50_workers(seed, delay_ms * 1ms)
  world.expect_to_meet_overload()
  world.expect_to_settle_on_5()
}

test "a queue that noise let into the baseline is worked off" {
  var world = World.with_50_workers(610829911, 1501ms)
  world.expect_to_meet_overload()
  world.expect_to_settle_on_5()
}

test "an overload is met at any moment between one cut and the next, and stays met" {
  set_time_limit(120s)
  var world = World.with_50_workers(each(1, 2, 3), 1ms)
  for _ in 0..100 {
    var overloaded = copy world
    overloaded.expect_to_meet_overload()
    report = overloaded.saturate(usual_cache, 5, 30s)
    expect report.busy > 0.7 and report.in_flight < 20.0
    _ = world.saturate(usual_cache, 50, 30ms)
  }
}

test "misses that most rounds hold at most one of aren't forgotten" {
  cache = Cache { one_in: 96, miss: 64ms }
  gap = cache.gap_for(18)
  var world = World.new(445554940)
  _ = world.arrive(cache, cache.miss * 150, gap)
  expect world.arrive(cache, gap * 100_000, gap) < 100
}

test "the misses that are left when traffic stops aren't mistaken for a climb" {
  var world = World.new(each(1, 2, 3))
  gap = usual_cache.gap_for(150)
  _ = world.arrive(usual_cache, 20s, gap)
  for _ in 0..10 {
    _ = world.arrive(usual_cache, 1s, gap: 10ms)
    expect world.arrive(usual_cache, 1s, gap) == 0
  }
}

test "a few failures each cut the limit, but don't wear it down" {
  var world = World.new(each(1, 2, 3))
  cache = Cache { one_in: 20, miss: 400ms }
  _ = world.arrive(cache, 30s)
  cuts = world.cuts
  world.failing_one_in = 200
  expect world.arrive(cache, 50s) < 500

  // Of the 250 failures, about one in 20 is a miss, which shares the cut of an earlier one.
  expect world.cuts - cuts > 225
}

test "a climb is cut within five seconds, whether it's in the hits, the misses or their rate" {
  var world = World.new(each(1, 2, 3))
  _ = world.arrive(usual_cache, 30s)
  cuts = world.cuts
  overloaded = each(
    Cache { one_in: 10, miss: 240ms, hit: 42ms },
    Cache { one_in: 10, miss: 600ms },
    Cache { one_in: 3, miss: 200ms },
  )

  _ = world.arrive(overloaded, 5s)
  expect world.cuts > cuts
}

test "misses that are too rare to learn cost nothing if they're released as ignored" {
  var world = World { ..World.new(each(1, 2, 3)), ignores_misses: true }
  cache = Cache { one_in: 1000, miss: 20s }
  _ = world.arrive(cache, 20s)
  expect world.arrive(cache, 100s) == 0 and world.cuts == 0
}

test "a paced class with a cache has hardly any requests refused, once it has earned its allowance" {
  shares = [Share { class: Traffic.lookup, percent: 0, is_paced: true }]
  var world = World.new(each(1, 2, 3), shares: shares)
  _ = world.arrive(usual_cache, 20s)
  expect world.arrive(usual_cache, 100s) < 1000
}
