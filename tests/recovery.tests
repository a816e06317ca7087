// Tries the heuristic on a simulated service that gets quicker after a slow spell.

import adaptive { Bounds, Outcome }
import ./dice { Dice }
import ./world { Request, World, plenty }

// Each caller asks again when its request ends, or after the next release if it's refused. Work
// varies by up to 20% either way.
data Spell { callers: Int, work: Duration, workers: Int = plenty }

fn World.within(bounds: Bounds, seed: Int = 1) -> World {
  World.new(bounds, [], Dice.new(seed), :heap_order)
}

// Goes on to the next release.
fn World.step(edit self, spell: Spell, outcome: Outcome = :succeeded) {
  while @limiter.in_flight() < spell.callers and @enqueue(:lookup) {}
  @fill_workers(spell.workers, (edit dice, _) => dice.steady(spell.work))
  @release(Request { ..@end_next(), outcome })
}

// Returns the mean latency.
fn World.run(edit self, spell: Spell, span: Duration) -> ignorable Duration {
  @begin_report()
  deadline = @now + span
  while @now < deadline { @step(spell) }
  @report.all.mean_latency()
}

// Callers take up to 1,000 permits, and release them together after exactly `work`.
fn World.wave(edit self, work: Duration, outcome: Outcome) {
  permits = List.filled_by(min(@limiter.limit(), 1000), _ => @limiter.acquire(:lookup, @now))
  @now += work
  for permit in permits { @limiter.release(permit, @now, outcome) }
}

fn World.after_outage(min_limit: Int) -> World {
  var world = World.within(Bounds { min: min_limit, max: 2000, initial: 1000 })
  for _ in 0..20 { world.wave(1s, :succeeded) }
  while world.limiter.limit() > min_limit { world.wave(1s, :failed) }
  world
}

test "a service that comes back from an outage far quicker gets its limit back in seconds" {
  min_limit = each(10, 1)
  var world = World.after_outage(min_limit)
  last_failure = world.now
  while world.limiter.limit() == min_limit { world.wave(10ms, :succeeded) }
  expect world.now - last_failure <= 5s
  while world.limiter.limit() < 1000 { world.wave(10ms, :succeeded) }
  expect world.now - last_failure <= 10s
}

test "a service that comes back from an outage twice as quick isn't held at the minimum" {
  var world = World.after_outage(10)
  last_failure = world.now
  while world.limiter.limit() == 10 { world.wave(500ms, :succeeded) }
  expect world.now - last_failure <= 15s
}

test "an overload that comes a quiet minute after a slow spell is cut" {
  var world = World.within(Bounds { min: 10, max: 2000 }, each(1, 2, 3))
  world.run(Spell { callers: 1000, work: 1s }, 300s)
  world.run(Spell { callers: 10, work: 10ms }, 60s)

  overload = Spell { callers: 500, work: 10ms, workers: 10 }
  began = world.now
  while world.limiter.limit() > 20 {
    expect world.now - began < 10s
    world.step(overload)
  }

  world.run(overload, began + 60s - world.now)
  expect world.run(overload, 60s) < 30ms
}

type Callers = Int where 1 <= it <= 1000
type SlowMs = Int where 100 <= it <= 10_000
type Latencies = Int where 1 <= it <= 40
type Speedup = Int where 5 <= it <= 50
type LowMin = Int where 1 <= it <= 10

// How a slow spell ends. In a `collapse`, latency climbs until it's cut, and then requests fail.
type Ending = smooth | outage | collapse

// Returns the slowest latency that the spell had.
fn World.end_spell(edit self, slow: Spell, ending: Ending) -> Duration {
  if ending is :smooth { return slow.work }
  worse = Spell { ..slow, work: slow.work * 3 }
  if ending is :collapse {
    (limit, deadline) = (@limiter.limit(), @now + slow.work * 50)
    while @limiter.limit() >= limit and @now < deadline { @step(worse) }
    @step(worse)
  }

  while @limiter.limit() > @limiter.min_limit() { @step(slow, :failed) }
  while @limiter.in_flight() > 0 { @step(Spell { ..slow, callers: 0 }, :failed) }
  if ending is :collapse { worse.work } else { slow.work }
}

// Gives the limiter as many requests as it would need to learn a new service.
fn World.learn(edit self, spell: Spell) {
  for _ in 0..200 { @step(spell) }
  @run(spell, spell.work * 10)
}

fn World.expect_to_recover(edit self, slow: Spell, ending: Ending, quick: Spell) {
  old_latency = @end_spell(slow, ending)
  @run(quick, old_latency * 5)
  @learn(quick)

  // Latency is still well below the slow spell's, but it has climbed.
  var overloaded = copy self, is_cut = false
  for _ in 0..3000 {
    limit = overloaded.limiter.limit()
    overloaded.step(Spell { ..quick, work: quick.work * 3 })
    if overloaded.limiter.limit() < limit { is_cut = true }
  }

  // Too few callers leave the limit at its minimum, with nothing to cut.
  if 2 * quick.callers >= @limiter.min_limit() { expect is_cut }

  limit = @limiter.limit()
  @learn(Spell { ..quick, callers: limit })
  expect @limiter.limit() > limit
}

test "a few of the old latencies after a fall, the limit can move, however the load has changed" (
  before: (Callers, SlowMs, Latencies),
  ending: Ending,
  callers: Callers,
  speedup: Speedup,
  min_limit: LowMin,
  seed: u32,
) {
  set_time_limit(120s)
  slow = Spell { callers: before.0, work: before.1 * 1ms }
  quick = Spell { callers, work: slow.work / speedup }
  var world = World.within(Bounds { min: min_limit, max: 1_000_000, initial: 1000 }, seed)
  world.run(slow, slow.work * before.2)
  world.expect_to_recover(slow, ending, quick)
}

test "a lone caller doesn't have to finish what was being measured for a crowd" {
  (ending, span) = each((Ending.collapse, 200ms), (Ending.smooth, 200ms), (Ending.smooth, 4s))
  slow = Spell { callers: each(166, 1000), work: 100ms }
  var world = World.within(Bounds { min: 1, max: 1_000_000, initial: 1000 }, 0)
  world.run(slow, span)
  world.expect_to_recover(slow, ending, Spell { callers: 1, work: 20ms })
}
