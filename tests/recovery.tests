// Tries the heuristic on a simulated service that gets quicker after a slow spell.

import adaptive { Bounds, Limiter, Outcome, Permit }
import random

// Each caller asks again when its request ends, or after the next release if it's refused. Work
// varies by up to 20% either way.
data Spell { callers: Int, work: Duration, workers: Int = 1_000_000 }

data Job { permit: Permit, granted: MonotonicTime }
data Running { job: Job, ends: MonotonicTime }

type World {
  limiter: Limiter<Int>,
  rng: random.Rng,
  now: MonotonicTime = MonotonicTime.distant_past(),
  queue: Deque<Job> = Deque(),
  running: Heap<Running> = Heap(),
}

fn World.new(bounds: Bounds, seed: Int = 1) -> World {
  World { limiter: Limiter.new(bounds), rng: random.new(seed) }
}

fn ends_first(a: Running, b: Running) -> Bool { a.ends < b.ends }

// Goes on to the next release, and returns that request's latency.
fn World.step(edit self, spell: Spell, outcome: Outcome = :succeeded) -> ignorable Duration {
  while @limiter.in_flight() < spell.callers {
    permit = @limiter.acquire(0, @now) catch _ { break }
    @queue.push_back(Job { permit, granted: @now })
  }

  while @running.size < spell.workers and @queue.pop_front() is some(job) {
    ends = @now + spell.work * @rng.between(8000, 12_000) / 10_000
    @running.push(Running { job, ends }, ends_first)
  }

  done = @running.pop(ends_first) else panic("an idle limiter always admits something")
  @now = done.ends
  @limiter.release(done.job.permit, @now, outcome)
  @now - done.job.granted
}

// Returns the mean latency.
fn World.run(edit self, spell: Spell, span: Duration) -> ignorable Duration {
  var total = 0s, count = 0
  deadline = @now + span
  while @now < deadline {
    total += @step(spell)
    count += 1
  }

  total / count
}

// Callers take up to 1,000 permits, and release them together after exactly `work`.
fn World.wave(edit self, work: Duration, outcome: Outcome) {
  permits = List.filled_by(min(@limiter.limit(), 1000), _ => @limiter.acquire(0, @now))
  @now += work
  for permit in permits { @limiter.release(permit, @now, outcome) }
}

fn World.after_outage(min_limit: Int) -> World {
  var world = World.new(Bounds { min: min_limit, max: 2000, initial: 1000 })
  for _ in 0..20 { world.wave(1s, :succeeded) }
  while world.limiter.limit() > min_limit { world.wave(1s, :failed) }
  world
}

test "a service that comes back from an outage far quicker gets its limit back in seconds" {
  min_limit = each(10, 1)
  var world = World.after_outage(min_limit)
  last_failure = world.now
  while world.limiter.limit() == min_limit { world.wave(10ms, :succeeded) }
  expect world.now - last_failure <= 5s
  while world.limiter.limit() < 1000 { world.wave(10ms, :succeeded) }
  expect world.now - last_failure <= 10s
}

test "a service that comes back from an outage twice as quick isn't held at the minimum" {
  var world = World.after_outage(10)
  last_failure = world.now
  while world.limiter.limit() == 10 { world.wave(500ms, :succeeded) }
  expect world.now - last_failure <= 15s
}

test "an overload that comes a quiet minute after a slow spell is cut" {
  var world = World.new(Bounds { min: 10, max: 2000 }, each(1, 2, 3))
  world.run(Spell { callers: 1000, work: 1s }, 300s)
  world.run(Spell { callers: 10, work: 10ms }, 60s)

  overload = Spell { callers: 500, work: 10ms, workers: 10 }
  began = world.now
  while world.limiter.limit() > 20 {
    expect world.now - began < 10s
    world.step(overload)
  }

  world.run(overload, began + 60s - world.now)
  expect world.run(overload, 60s) < 30ms
}
