// Follows the allowances of paced classes, one call at a time.

import adaptive { Bounds, Limiter, Outcome, Permit, Share }

type Traffic = checkout | export | report | unlisted

const start = MonotonicTime.distant_past() + 1h
const usual_bounds = Bounds { min: 10, max: 100, initial: 100 }

// Every request is granted at the start, and each class's permits are kept oldest first.
type Gateway { limiter: Limiter<Traffic>, held: Map<Traffic, Deque<Permit>> = Map() }

// Exports are paced, and checkouts aren't.
fn Gateway.new(bounds: Bounds = usual_bounds, checkouts: Int = 30, exports: Int = 0) -> Gateway {
  shares: List<Share<Traffic>> = [
    Share { class: :checkout, percent: checkouts },
    Share { class: :export, percent: exports, is_paced: true },
  ]

  Gateway { limiter: Limiter.new(bounds, shares) }
}

fn Gateway.allowance(self, class: Traffic = :export) -> Int {
  @limiter.allowance_for(class) else panic("the class is paced")
}

// Takes permits until the class holds `most` or is refused, and returns how many it holds.
fn Gateway.top_up(edit self, class: Traffic, most: Int = 1000) -> ignorable Int {
  edit held = @held.get_or_insert(class, Deque())
  while held.size < most {
    held.push_back(@limiter.acquire(class, start) catch _ { break })
  }

  held.size
}

fn Gateway.finish(
  edit self,
  class: Traffic,
  outcome: Outcome = :succeeded,
  latency: Duration = 10ms,
) -> ignorable Permit {
  permit = @held[class].pop_front() else panic("the class holds a permit")
  expect @limiter.release(permit, start + latency, outcome)
  permit
}

// Has `count` requests succeed, and tops the class up before each.
fn Gateway.serve(edit self, class: Traffic, count: Int, kept_at: Int = 1000) {
  for _ in 0..count {
    @top_up(class, kept_at)
    @finish(class)
  }
}

test "only a paced class has an allowance, which starts at the minimum" {
  limiter = Gateway.new().limiter
  expect limiter.allowance_for(:export) == 10
  expect limiter.allowance_for(each(Traffic.checkout, Traffic.unlisted)) is none
}

test "the allowance is blamed only for a request that would otherwise be admitted" {
  var gateway = Gateway.new()
  expect gateway.top_up(:export) == 10
  expect gateway.limiter.acquire(:export, start) fails :at_allowance
  expect gateway.top_up(:unlisted) == 60
  expect gateway.limiter.acquire(:export, start) fails :reserved_for_others
  expect gateway.top_up(:checkout) == 30
  expect gateway.limiter.acquire(:export, start) fails :at_limit
}

test "an allowance starts at the reservation if that's larger" {
  var gateway = Gateway.new(exports: 40)
  expect gateway.allowance() == 40 and gateway.top_up(:export) == 40
  expect gateway.limiter.acquire(:export, start) fails :at_allowance
}

test "an allowance rises with the reservation" {
  var gateway = Gateway.new(Bounds { min: 10, max: 100, initial: 10 }, exports: 40)
  expect gateway.allowance() == 10
  gateway.serve(:checkout, 2000)
  expect gateway.limiter.limit() == 100 and gateway.allowance() == 40
}

test "another class's successes earn a paced class nothing" {
  var gateway = Gateway.new()
  gateway.serve(:checkout, 1000)
  expect gateway.allowance() == 10
}

// Expects the allowance to stay as it is until the last of `count` successes, which makes it
// `next`.
fn Gateway.expect_growth(edit self, count: Int, next: Int, kept_at: Int = 1000) {
  allowance = @allowance()
  for _ in 0..count {
    expect @allowance() == allowance
    @serve(:export, 1, kept_at)
  }

  expect @allowance() == next
}

test "only a real success counts, and only with half of the allowance in use" {
  var gateway = Gateway.new()
  gateway.expect_growth(100, next: 10, kept_at: 4)
  gateway.expect_growth(9, next: 10, kept_at: 5)
  gateway.top_up(:export, 5)
  ignored = gateway.finish(:export, :ignored)
  gateway.top_up(:export, 5)
  expect not gateway.limiter.release(ignored, start + 10ms, each(Outcome.all))
  gateway.finish(:export, latency: -1us)
  expect gateway.allowance() == 10
  gateway.expect_growth(1, next: 13, kept_at: 5)
}

test "half of an odd allowance is rounded up" {
  var gateway = Gateway.new(Bounds { ..usual_bounds, min: 13 })
  gateway.expect_growth(100, next: 13, kept_at: 6)
  gateway.expect_growth(13, next: 16, kept_at: 7)
}

test "a class's own failure starts its count again" {
  var gateway = Gateway.new()
  gateway.serve(:export, 9, kept_at: 10)
  gateway.top_up(:export, 10)
  gateway.finish(:export, :failed)
  expect gateway.limiter.limit() == 90
  gateway.expect_growth(10, next: 13, kept_at: 10)
}

test "a failure that shares an earlier cut starts the count again, and another class's doesn't" {
  (class, left) = each((Traffic.export, 10), (Traffic.checkout, 5))
  var gateway = Gateway.new()
  gateway.top_up(:export)
  gateway.top_up(:checkout, 2)
  gateway.finish(:checkout, :failed)
  gateway.serve(:export, 5)
  gateway.finish(class, :failed)
  expect gateway.limiter.limit() == 90
  gateway.expect_growth(left, next: 13)
}

test "an allowance grows by its square root, after as many successes, up to the room" {
  var gateway = Gateway.new()
  for next in [13, 16, 20, 24, 28, 33, 38, 44, 50, 57, 64, 70] {
    gateway.expect_growth(gateway.allowance(), next)
  }

  gateway.expect_growth(1000, next: 70)
}

test "an allowance grows beyond the reservation" {
  var gateway = Gateway.new(exports: 40)
  gateway.expect_growth(40, next: 46, kept_at: 40)
}

// Exports and reports are both paced.
fn Gateway.with_reports(bounds: Bounds) -> Gateway {
  shares: List<Share<Traffic>> = [
    Share { class: :checkout, percent: 30 },
    Share { class: :export, percent: 0, is_paced: true },
    Share { class: :report, percent: 0, is_paced: true },
  ]

  Gateway { limiter: Limiter.new(bounds, shares) }
}

test "growth stops at what other paced classes leave, and leaves alone an allowance above that" {
  (min_limit, reports, allowance) = each((40, 0, 70), (40, 20, 50), (30, 30, 40), (40, 40, 40))
  var gateway = Gateway.with_reports(Bounds { ..usual_bounds, min: min_limit })
  expect gateway.top_up(:report, reports) == reports
  gateway.serve(:export, 1000)
  expect gateway.limiter.limit() == 100 and gateway.allowance() == allowance
  expect gateway.allowance(:report) == min_limit
}

test "a paced class that comes second can still earn an even part" {
  var gateway = Gateway.with_reports(usual_bounds)
  gateway.serve(:report, 1000, kept_at: 40)
  expect gateway.top_up(:report, 40) == 40
  gateway.serve(:export, 1000)
  expect gateway.allowance() == 35
}
