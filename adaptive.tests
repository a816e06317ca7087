import ./tests/calls { start, take_all }

type Traffic = checkout | browse | bulk

fn fixed(limit: Int) -> Bounds { Bounds { min: limit, max: limit } }

test "permits are granted up to the limit, and a release makes room" {
  var limiter = Limiter<Traffic>.new(fixed(2))
  first = limiter.acquire(:browse, start)
  _ = limiter.acquire(:bulk, start)
  expect limiter.acquire(:checkout, start) fails :at_limit
  expect limiter.release(first, start, :succeeded)
  _ = limiter.acquire(:checkout, start)
  expect limiter.in_flight() == 2
}

test "a repeated release doesn't free the permit that took its place" {
  var limiter = Limiter<Traffic>.new(fixed(1))
  first = limiter.acquire(:browse, start)
  expect limiter.release(first, start, :succeeded)
  second = limiter.acquire(:browse, start)
  expect not limiter.release(first, start, :succeeded)
  expect limiter.is_held(second) and limiter.in_flight() == 1
}

test "a permit that another limiter granted at another time is ignored" {
  var ours = Limiter<Traffic>.new(fixed(1)), theirs = Limiter<Traffic>.new(fixed(1))
  _ = ours.acquire(:browse, start)
  expect not ours.release(theirs.acquire(:browse, start + 1us), start, :succeeded)
  expect ours.in_flight() == 1
}

fn share(class: Traffic, percent: Int) -> Share<Traffic> { Share { class, percent } }

test "a flood of one class leaves the others their reservations" {
  var limiter = Limiter<Traffic>.new(fixed(10), [share(:checkout, 30), share(:browse, 20)])
  expect take_all(edit limiter, :bulk).size == 5
  expect limiter.acquire(:bulk, start) fails :reserved_for_others
  expect take_all(edit limiter, :browse).size == 2
  expect take_all(edit limiter, :checkout).size == 3
  expect limiter.acquire(:checkout, start) fails :at_limit
}

test "a class can go beyond its share, into the permits that nobody reserved" {
  var limiter = Limiter<Traffic>.new(fixed(10), [share(:checkout, 30), share(:browse, 20)])
  expect take_all(edit limiter, :checkout).size == 8
}

test "a reserved permit that's released goes back to its class" {
  var limiter = Limiter<Traffic>.new(fixed(4), [share(:checkout, 50)])
  _ = take_all(edit limiter, :bulk)
  limiter.release(take_all(edit limiter, :checkout)[0], start, :succeeded)
  expect limiter.acquire(:bulk, start) fails :reserved_for_others
  expect take_all(edit limiter, :checkout).size == 1
}

test "shares are rounded down, and any class can have what's left over" {
  var limiter = Limiter<Traffic>.new(fixed(5), [share(:checkout, 90), share(:browse, 10)])
  expect Traffic.all.map(class => limiter.reserved_for(class)) == [4, 0, 0]
  expect take_all(edit limiter, :browse).size == 1
}

test "shares that can't be honored are refused" {
  expect Limiter<Traffic>.new(fixed(9), [share(:bulk, -1)]) fails :negative_share
  expect Limiter<Traffic>.new(fixed(9), [share(:bulk, 1), share(:bulk, 1)]) fails :repeated_class
  expect Limiter<Traffic>.new(fixed(9), [
    share(:bulk, 1),
    share(:browse, each(100, Int.max_value())),
  ]) fails :shares_over_100
}

test "bounds that contradict each other are refused" {
  expect Limiter<Traffic>.new(Bounds { min: each(-1, 0, 6), max: 5 }) fails :bad_bounds
  expect Limiter<Traffic>.new(Bounds { min: 2, max: 5, initial: each(1, 6) }) fails :bad_bounds
}

test "a refusal is shown as its reason" {
  expect "{Refusal.at_limit}" == "the concurrency limit has been reached"
  expect "{Refusal.reserved_for_others}" == "the remaining permits are reserved for other classes"
  expect "{Refusal.at_allowance}" == "the class is paced, and already holds its allowance"
}

test "a setup error is shown as the fault in the settings" {
  expect "{SetupError.bad_bounds}" == "the bounds must have 1 <= min <= initial <= max"
  expect "{SetupError.negative_share}" == "a share can't be negative"
  expect "{SetupError.repeated_class}" == "a class can have only one share"
  expect "{SetupError.shares_over_100}" == "the shares add up to more than 100 percent"
}

test "failures cut the limit by a tenth each, down to its minimum" {
  var limiter = Limiter<Traffic>.new(Bounds { min: 8, max: 20, initial: 14 })
  for expected in [12, 10, 9, 8, 8] {
    limiter.release(limiter.acquire(:browse, start), start, :failed)
    expect limiter.limit() == expected
  }
}

test "requests that fail together cut the limit once" {
  var limiter = Limiter<Traffic>.new(Bounds { min: 1, max: 100, initial: 100 })
  for permit in take_all(edit limiter, :bulk) { limiter.release(permit, start, :failed) }
  expect limiter.limit() == 90
}

test "a cut revokes nothing, and nobody is admitted until enough work finishes" {
  var limiter =
    Limiter<Traffic>.new(Bounds { min: 1, max: 30, initial: 30 }, [share(:checkout, 50)])
  permits = take_all(edit limiter, :bulk) + take_all(edit limiter, :checkout)
  limiter.release(permits[29], start, :failed)
  expect limiter.limit() == 27 and limiter.in_flight() == 29
  expect permits[..29].all(permit => limiter.is_held(permit))
  for permit in permits[26..29] {
    expect limiter.acquire(:checkout, start) fails :at_limit
    limiter.release(permit, start, :ignored)
  }

  expect limiter.acquire(:bulk, start) fails :reserved_for_others
  expect take_all(edit limiter, :checkout).size == 1
}

test "the largest limit can be shared and cut" {
  most = Int.max_value()
  var limiter =
    Limiter<Traffic>.new(Bounds { min: 1, max: most, initial: most }, [share(:bulk, 100)])
  expect limiter.reserved_for(:bulk) == most
  limiter.release(limiter.acquire(:bulk, start), start, :failed)
  expect limiter.limit() == 8_301_034_833_169_298_226
}

fn starting_at(initial: Int, shares: [Share<Traffic>] = []) -> Limiter<Traffic> {
  Limiter.new(Bounds { min: 1, max: 100, initial }, shares)
}

// Finishes `count` requests that each take `latency`, with as many at once as the limiter and
// `callers` allow. It returns every limit that it sees, in order.
fn serve(
  edit limiter: Limiter<Traffic>,
  count: Int,
  latency: Duration,
  callers: Int = 1000,
  class: Traffic = :browse,
) -> List<Int> {
  var running = List<Permit>(), limits: List<Int> = [limiter.limit()]
  for _ in 0..count {
    while running.size < callers {
      running.push(limiter.acquire(class, start) catch _ { break })
    }

    limiter.release(running.remove(0), start + latency, :succeeded)
    limits.push(limiter.limit())
  }

  for permit in running { limiter.release(permit, start, :ignored) }
  limits.dedup()
  limits
}

// With 100 in flight, that many are skipped, 297 set the baseline, and 100 make the first round.
const learning_at_100 = 497

test "steady latency grows the limit by its square root each round, up to its maximum" {
  var limiter = Limiter<Traffic>.new(Bounds { min: 1, max: 20 })
  expect serve(edit limiter, 1000, 10ms) == [1, 2, 3, 4, 6, 8, 10, 13, 16, 20]
}

test "the limit stops growing once most permits are unused" {
  var limiter = starting_at(8)
  expect serve(edit limiter, 1000, 10ms, callers: 5) == [8, 10, 13]
  expect serve(edit limiter, 1000, 10ms, callers: 6) == [13]
}

test "a caller that works in batches reaches the maximum" {
  var limiter = starting_at(each(1, 10, 30))
  for _ in 0..200 {
    for permit in take_all(edit limiter, :bulk) {
      limiter.release(permit, start + 10ms, :succeeded)
    }
  }

  expect limiter.limit() == 100
}

test "latency that climbs by more than half cuts the limit, and more deeply the higher it is" {
  (latency, limits) = each((15ms, [100].list()), (16ms, [100, 50].list()), (5s, [100, 40].list()))
  var limiter = starting_at(100)
  _ = serve(edit limiter, learning_at_100, 10ms)
  expect serve(edit limiter, 100, latency) == limits
}

test "an overload that begins in the middle of a round isn't accepted as normal" {
  var limiter = starting_at(100)
  _ = serve(edit limiter, learning_at_100 + 60, 10ms)

  // With 10 workers left, each permit adds 1 ms. The first round averages only 46 ms.
  expect serve(edit limiter, 40, 100ms) == [100, 40]
  expect serve(edit limiter, 80, 40ms) == [40, 16]
}

test "a service that stays slower is accepted after two cuts" {
  var limiter = starting_at(100)
  _ = serve(edit limiter, learning_at_100, 10ms)
  expect serve(edit limiter, 450, 40ms) == [100, 40, 16, 20, 24, 28]
}

test "one straggler doesn't cut the limit" {
  var limiter = starting_at(100)
  _ = serve(edit limiter, learning_at_100, 10ms)
  _ = serve(edit limiter, 1, 1h)
  expect serve(edit limiter, 500, 10ms) == [100]
}

test "a listed class that's always slow isn't mistaken for overload" {
  var limiter = starting_at(100, [share(:bulk, 0)])
  expect serve(edit limiter, 500, 10ms) == [100]
  expect serve(edit limiter, 500, 5s, class: :bulk) == [100]
}

test "unlisted classes share one baseline, so one that's new isn't learned from nothing" {
  var limiter = starting_at(100)
  _ = serve(edit limiter, learning_at_100, 10ms)
  expect serve(edit limiter, 100, 5s, class: :bulk) == [100, 40]
}

test "successes that take no time still grow the limit" {
  var limiter = starting_at(1)
  expect serve(edit limiter, 81, 0s) == [1, 2]
}

test "the limit doesn't grow between failures that keep coming" {
  var limiter = starting_at(20)
  _ = serve(edit limiter, 70, 10ms)
  doomed = List.filled_by(10, _ => limiter.acquire(:bulk, start))
  for permit in doomed {
    limiter.release(permit, start, :failed)
    _ = serve(edit limiter, 20, 10ms)
  }

  expect limiter.limit() == 18
}

test "a release that's timed before its grant frees the permit, and teaches nothing" {
  var limiter = starting_at(1)
  for _ in 0..500 {
    expect limiter.release(limiter.acquire(:bulk, start + 1s), start, :succeeded)
  }

  expect limiter.limit() == 1
}

test "a failure that's timed before its grant still cuts the limit" {
  var limiter = Limiter<Traffic>.new(Bounds { min: 10, max: 100, initial: 100 })
  expect limiter.release(limiter.acquire(:bulk, start), start - 1s, :failed)
  expect limiter.in_flight() == 0 and limiter.limit() == 90
}

// Finishes requests one at a time until the limit moves, and returns how many that took.
fn count_until_move(edit limiter: Limiter<Traffic>, latency_of: fn(Int) -> Duration) -> Int {
  limit = limiter.limit()
  var count = 0
  while limiter.limit() == limit {
    limiter.release(limiter.acquire(:browse, start), start + latency_of(count), :succeeded)
    count += 1
  }

  count
}

test "latency that hardly varies is learned in 81 requests, and protected within a round" {
  jitter = each(0ms, 1ms, 5ms)
  (one_in, slow) = each((1, 17ms), (1, 5s), (10, 1s))
  var limiter = starting_at(1)
  expect count_until_move(edit limiter, at => 10ms + jitter * (at % 3 - 1)) == 81
  expect count_until_move(edit limiter, at => 10ms + jitter * (at % 3 - 1)) == 30
  expect count_until_move(edit limiter, at => if at % one_in == 0 { slow } else { 10ms }) == 30
  expect limiter.limit() < 3
}

test "a listed class that's none doesn't share the baseline of the unlisted ones" {
  var limiter =
    Limiter<Text?>.new(Bounds { min: 1, max: 9, initial: 9 }, [Share { class: none, percent: 0 }])
  phases: List<(Text?, Duration)> = [("unlisted", 10ms), (none, 5s)]
  for (class, latency) in phases {
    for _ in 0..200 {
      limiter.release(limiter.acquire(class, start), start + latency, :succeeded)
    }
  }

  expect limiter.limit() == 9
}

test "a listed class is learned at the pace of its own load, and not of everyone's" {
  var limiter = starting_at(100, [share(:browse, 0)])
  _ = serve(edit limiter, 1, 10ms, callers: 1)
  _ = List.filled_by(99, _ => limiter.acquire(:bulk, start))

  // 50 requests set its baseline, and a round has 100.
  expect count_until_move(edit limiter, at => if at < 50 { 10ms } else { 1s }) == 150
}

// Fills the limiter, and finishes its oldest request, until the limit moves or `most` have
// finished. Each takes 10 ms, or longer if it had to queue for the workers. This returns how many
// finished.
fn flood_until_move(
  edit limiter: Limiter<Traffic>,
  workers: Int = 10_000,
  most: Int = 1_000_000,
) -> Int {
  limit = limiter.limit()
  latency = 10ms * max(limit, workers) / workers
  var running = Deque<Permit>(), count = 0
  while limiter.limit() == limit and count < most {
    for class in Traffic.all {
      for permit in take_all(edit limiter, class) { running.push_back(permit) }
    }

    oldest = running.pop_front() else panic("the limiter is full")
    limiter.release(oldest, start + latency, :succeeded)
    count += 1
  }

  for permit in running { expect limiter.release(permit, start, :ignored) }
  count
}

// A limiter whose first probe has just begun.
fn probing(shares: [Share<Traffic>] = []) -> Limiter<Traffic> {
  var limiter = starting_at(100, shares)
  expect flood_until_move(edit limiter) == 20_100 and limiter.limit() == 50
  limiter
}

test "a probe that finds no queue is brief, and is repeated" {
  var limiter = probing()
  for _ in 0..3 {
    expect flood_until_move(edit limiter) == 200 and limiter.limit() == 100
    expect flood_until_move(edit limiter) == 20_000 and limiter.limit() == 50
  }
}

test "a probe halves the limit while that helps, within the bounds, and undoes a halving too many" {
  (min_limit, workers, limits) = each((1, 21, [50, 25, 13, 25]), (20, 5, [50, 25, 20, 24]))
  var limiter = Limiter<Traffic>.new(Bounds { min: min_limit, max: 100, initial: 100 })
  for limit in limits {
    _ = flood_until_move(edit limiter, workers)
    expect limiter.limit() == limit
  }
}

test "with a large maximum, the first probe comes early, and the second makes up for that" {
  var limiter = Limiter<Traffic>.new(Bounds { min: 1, max: 2000, initial: 2000 })
  for count in [12_000, 1500, 150_000, 1500, 80_000] {
    expect flood_until_move(edit limiter) == count
  }
}

test "a lull starts the wait for a probe again, but a short dip doesn't" {
  (quiet, left) = each((2000, 3100), (4000, 20_000))
  var limiter = starting_at(100)
  _ = flood_until_move(edit limiter, most: 15_000)
  _ = serve(edit limiter, quiet, 10ms, callers: 99)
  expect flood_until_move(edit limiter) == left
}

test "a probe respects the shares" {
  var limiter = probing([share(:checkout, 30)])
  expect take_all(edit limiter, :bulk).size == 35
  expect take_all(edit limiter, :checkout).size == 15
}

test "there's no probe while a reservation is idle" {
  var limiter = starting_at(100, [share(:checkout, 1)])
  expect serve(edit limiter, 50_000, 10ms) == [100]
}

test "the limit doesn't come back from a probe while most permits are unused" {
  var limiter = probing()
  expect serve(edit limiter, 5000, 10ms, callers: 24) == [50]
  expect serve(edit limiter, 1, 10ms, callers: 25) == [50, 100]
}

test "a failure during a probe cuts the limit, and the probe's end doesn't undo that" {
  var limiter = probing()
  limiter.release(limiter.acquire(:bulk, start), start, :failed)
  expect serve(edit limiter, 1000, 10ms) == [45, 90, 99, 100]
}

test "a climb during a probe cuts the limit, which then has to grow back" {
  var limiter = probing()
  expect serve(edit limiter, 150, 20ms) == [50, 20]
  expect serve(edit limiter, 100, 10ms) == [20, 24, 28]
}

test "a straggler doesn't prolong a probe" {
  var limiter = probing()
  _ = flood_until_move(edit limiter, most: 100)
  _ = serve(edit limiter, 1, 1h)
  expect flood_until_move(edit limiter) == 99 and limiter.limit() == 100
}
