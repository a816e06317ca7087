// Tries the heuristic on a healthy service whose caller works in batches, as a crawler or an export
// does. The requests of a batch start together, so they finish in order from quickest to slowest.

import adaptive { Bounds, Share }
import ./dice { Dice }
import ./world { Traffic, World }

// One request in `one_in` takes `miss`, and the others 5 ms. If it's spread, those are the means of
// exponential times.
data Service { one_in: Int = 1, miss: Duration = 5ms, is_spread: Bool = false }

fn Service.draw_work(self, edit dice: Dice) -> Duration {
  mean = if dice.is_one_in(@one_in) { @miss } else { 5ms }
  if @is_spread { dice.exponential(mean) } else { mean }
}

fn World.seeded(seed: Int, min_limit: Int, shares: [Share<Traffic>] = []) -> World {
  World.new(Bounds { min: min_limit, max: 2000 }, shares, Dice.new(seed), :oldest_first)
}

// Starts a batch, and returns how many of its requests were refused. `class_at` gives the class of
// each by its place in the batch.
fn World.start_batch(edit self, service: Service, size: Int, class_at: fn(Int) -> Traffic) -> Int {
  for at in 0..size {
    request = @ask(class_at(at)) else return size - at
    @start(request, service.draw_work(edit @dice))
  }

  0
}

// Sends a batch, waits for all of it, and returns how many of its requests were refused.
fn World.send(edit self, service: Service, size: Int) -> Int {
  refused = @start_batch(service, size, _ => :lookup)
  while @running.size > 0 { @finish_next() }
  refused
}

test "a healthy service admits whole batches of 1,000" {
  service = each(Service { one_in: 2, miss: 15ms }, Service { is_spread: true })
  var world = World.seeded(each(1, 2, 3), min_limit: each(10, 200))
  for _ in 0..400 { _ = world.send(service, 1000) }
  for _ in 0..200 { expect world.send(service, 1000) == 0 }
}

// The number of batches before 200 in a row are admitted whole.
fn batches_to_learn(service: Service, size: Int, seed: Int, most: Int) -> Int {
  var world = World.seeded(seed, min_limit: 10), sent = 0, learning = 0
  while sent < learning + 200 {
    sent += 1
    if world.send(service, size) > 0 { learning = sent }
    expect learning <= most
  }

  learning
}

const cached = Service { one_in: 10, miss: 500ms }
const cached_and_spread = Service { ..cached, is_spread: true }

// A row of the table in README.md, and the seed of its worst run.
data Times { usual: Int, one_in_ten: Int, worst: Int, worst_seed: Int }

test "batches are admitted whole within the times that README.md gives" {
  set_time_limit(120s)
  (service, size, times) = each(
    (Service {}, 600, Times { usual: 60, one_in_ten: 60, worst: 60, worst_seed: 1 }),
    (
      Service { is_spread: true },
      600,
      Times { usual: 110, one_in_ten: 110, worst: 350, worst_seed: 1744 },
    ),
    (cached, 100, Times { usual: 180, one_in_ten: 480, worst: 1700, worst_seed: 6100 }),
    (cached, 600, Times { usual: 450, one_in_ten: 750, worst: 2800, worst_seed: 2838 }),
    (cached_and_spread, 100, Times { usual: 320, one_in_ten: 770, worst: 3000, worst_seed: 5698 }),
    (cached_and_spread, 600, Times { usual: 820, one_in_ten: 1350, worst: 4600, worst_seed: 7206 }),
  )

  // These are only 20 of the 10,000 runs, so the counts allow for luck.
  runs = List.filled_by(20, at => batches_to_learn(service, size, at + 1, times.worst))
  expect runs.count(batches => batches <= times.usual) >= 6
  expect runs.count(batches => batches <= times.one_in_ten) >= 15
  _ = batches_to_learn(service, size, times.worst_seed, times.worst)
}

test "after the worst time that README.md gives, hardly any of an uneven batch is refused" {
  set_time_limit(120s)
  var world = World.seeded(each(1..=12), min_limit: 10), refused = 0
  for _ in 0..4600 { _ = world.send(cached_and_spread, 600) }
  for _ in 0..200 { refused += world.send(cached_and_spread, 600) }
  expect refused < 200 * 600 / 100
}

type OneIn = Int where 1 <= it <= 10
type MissMs = Int where 5 <= it <= 500
type BatchSize = Int where 10 <= it <= 600
type MinPercent = Int where 1 <= it <= 100

// Lets the limit grow to twice the largest batch, and returns how many of the next 100,000 requests
// are refused. Ragged batches are of any size up to the largest.
fn World.refusals_once_grown(edit self, service: Service, largest: Int, is_ragged: Bool) -> Int {
  // The limit grows by its square root each round, and uneven latency makes the rounds longer.
  var batches = 0
  while @limiter.limit() < 2 * largest {
    expect batches < 5000
    _ = @send(service, largest)
    batches += 1
  }

  var sent = 0, refused = 0
  while sent < 100_000 {
    size = if is_ragged { 1 + @dice.below(largest) } else { largest }
    refused += @send(service, size)
    sent += size
  }

  refused
}

test "a healthy service has hardly any requests refused, however they're batched" (
  shape: (OneIn, MissMs, Bool),
  largest: BatchSize,
  is_ragged: Bool,
  min_percent: MinPercent,
  seed: u32,
) {
  set_time_limit(120s)
  service = Service { one_in: shape.0, miss: shape.1 * 1ms, is_spread: shape.2 }
  var world = World.seeded(seed, min_limit: max(largest * min_percent / 100, 10))
  expect world.refusals_once_grown(service, largest, is_ragged) < 1000
}

// The test above can draw this input, and fails if it does. The unevenness is too slight to
// lengthen a round, so the slow end of a large batch and a small batch after it can pass for a
// climb.
test "known fault: ragged batches with slightly uneven latency can have over 1% refused" {
  var world = World.seeded(3646144948, min_limit: 56)
  service = Service { one_in: 9, miss: 17ms }
  expect world.refusals_once_grown(service, largest: 165, is_ragged: true) == 1297
}

// Sends a batch of 1,000 reports, and returns how many were refused. One in `late_one_in` asks as
// an unlisted class, and is moved only as it ends. With a trickle, a report of its own follows
// every tenth release.
fn World.send_reports(edit self, service: Service, late_one_in: Int, has_trickle: Bool) -> Int {
  refused = @start_batch(service, 1000, at => if at % late_one_in == 0 { :lookup } else { :report })
  for at in 0..1000 - refused {
    request = @end_next()
    expect @limiter.move(request.permit, :report)
    @release(request)
    if has_trickle and at % 10 == 0 {
      extra = @limiter.acquire(:report, @now - service.draw_work(edit @dice)) catch _ { continue }
      @limiter.release(extra, @now, :succeeded)
    }
  }

  refused
}

test "a healthy service admits whole batches whose requests are moved as they end" {
  set_time_limit(120s)
  service = Service { one_in: 2, miss: 15ms }
  (late_one_in, has_trickle) = each((1, false), (2, false), (1, true))
  shares = [Share { class: Traffic.report, percent: 0 }]
  var world = World.seeded(each(1, 2, 3), each(10, 200), shares)
  for _ in 0..400 { _ = world.send_reports(service, late_one_in, has_trickle) }
  for _ in 0..200 {
    expect world.send_reports(service, late_one_in, has_trickle) == 0
  }
}
