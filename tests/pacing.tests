// Follows the allowances of paced classes, one call at a time.

import adaptive { Bounds, Limiter, Outcome, Share }
import ./calls { Gateway, Traffic, start }

const usual_bounds = Bounds { min: 10, max: 100, initial: 100 }

// Exports are paced, and checkouts aren't.
fn Gateway.new(bounds: Bounds = usual_bounds, checkouts: Int = 30, exports: Int = 0) -> Gateway {
  shares: List<Share<Traffic>> = [
    Share { class: :checkout, percent: checkouts },
    Share { class: :export, percent: exports, is_paced: true },
  ]

  Gateway { limiter: Limiter.new(bounds, shares) }
}

fn Gateway.allowance(self, class: Traffic = :export) -> Int {
  @limiter.allowance_for(class) else panic("the class is paced")
}

test "only a paced class has an allowance, which starts at the minimum" {
  limiter = Gateway.new().limiter
  expect limiter.allowance_for(:export) == 10
  expect limiter.allowance_for(each(Traffic.checkout, Traffic.unlisted)) is none
}

test "the allowance is blamed only for a request that would otherwise be admitted" {
  var gateway = Gateway.new()
  expect gateway.top_up(:export) == 10
  expect gateway.limiter.acquire(:export, start) fails :at_allowance
  expect gateway.top_up(:unlisted) == 60
  expect gateway.limiter.acquire(:export, start) fails :reserved_for_others
  expect gateway.top_up(:checkout) == 30
  expect gateway.limiter.acquire(:export, start) fails :at_limit
}

test "an allowance starts at the reservation if that's larger" {
  var gateway = Gateway.new(exports: 40)
  expect gateway.allowance() == 40 and gateway.top_up(:export) == 40
  expect gateway.limiter.acquire(:export, start) fails :at_allowance
}

test "an allowance rises with the reservation" {
  var gateway = Gateway.new(Bounds { min: 10, max: 100, initial: 10 }, exports: 40)
  expect gateway.allowance() == 10
  gateway.serve(:checkout, 2000)
  expect gateway.limiter.limit() == 100 and gateway.allowance() == 40
}

test "another class's successes earn a paced class nothing" {
  var gateway = Gateway.new()
  gateway.serve(:checkout, 1000)
  expect gateway.allowance() == 10
}

// Expects the allowance to stay as it is until the last of `count` successes, which makes it
// `next`.
fn Gateway.expect_growth(edit self, count: Int, next: Int, kept_at: Int = 1000) {
  allowance = @allowance()
  for _ in 0..count {
    expect @allowance() == allowance
    @serve(:export, 1, kept_at)
  }

  expect @allowance() == next
}

test "only a real success counts, and only with half of the allowance in use" {
  var gateway = Gateway.new()
  gateway.expect_growth(100, next: 10, kept_at: 4)
  gateway.expect_growth(9, next: 10, kept_at: 5)
  gateway.top_up(:export, 5)
  ignored = gateway.finish(:export, :ignored)
  gateway.top_up(:export, 5)
  expect not gateway.limiter.release(ignored, start + 10ms, each(Outcome.all))
  gateway.finish(:export, latency: -1us)
  expect gateway.allowance() == 10
  gateway.expect_growth(1, next: 13, kept_at: 5)
}

test "half of an odd allowance is rounded up" {
  var gateway = Gateway.new(Bounds { ..usual_bounds, min: 13 })
  gateway.expect_growth(100, next: 13, kept_at: 6)
  gateway.expect_growth(13, next: 16, kept_at: 7)
}

test "a class's own failure starts its count again" {
  var gateway = Gateway.new()
  gateway.serve(:export, 9, kept_at: 10)
  gateway.top_up(:export, 10)
  gateway.finish(:export, :failed)
  expect gateway.limiter.limit() == 90
  gateway.expect_growth(10, next: 13, kept_at: 10)
}

test "a failure that shares an earlier cut starts the count again, and another class's doesn't" {
  (class, left) = each((Traffic.export, 10), (Traffic.checkout, 5))
  var gateway = Gateway.new()
  gateway.top_up(:export)
  gateway.top_up(:checkout, 2)
  gateway.finish(:checkout, :failed)
  gateway.serve(:export, 5)
  gateway.finish(class, :failed)
  expect gateway.limiter.limit() == 90
  gateway.expect_growth(left, next: 13)
}

test "an allowance grows by its square root, after as many successes, up to the room" {
  var gateway = Gateway.new()
  for next in [13, 16, 20, 24, 28, 33, 38, 44, 50, 57, 64, 70] {
    gateway.expect_growth(gateway.allowance(), next)
  }

  gateway.expect_growth(1000, next: 70)
}

test "an allowance grows beyond the reservation" {
  var gateway = Gateway.new(exports: 40)
  gateway.expect_growth(40, next: 46, kept_at: 40)
}

// Exports and reports are both paced.
fn Gateway.with_reports(bounds: Bounds) -> Gateway {
  shares: List<Share<Traffic>> = [
    Share { class: :checkout, percent: 30 },
    Share { class: :export, percent: 0, is_paced: true },
    Share { class: :report, percent: 0, is_paced: true },
  ]

  Gateway { limiter: Limiter.new(bounds, shares) }
}

test "growth stops at what other paced classes leave, and leaves alone an allowance above that" {
  (min_limit, reports, allowance) = each((40, 0, 70), (40, 20, 50), (30, 30, 40), (40, 40, 40))
  var gateway = Gateway.with_reports(Bounds { ..usual_bounds, min: min_limit })
  expect gateway.top_up(:report, reports) == reports
  gateway.serve(:export, 1000)
  expect gateway.limiter.limit() == 100 and gateway.allowance() == allowance
  expect gateway.allowance(:report) == min_limit
}

test "a paced class that comes second can still earn an even part" {
  var gateway = Gateway.with_reports(usual_bounds)
  gateway.serve(:report, 1000, kept_at: 40)
  expect gateway.top_up(:report, 40) == 40
  gateway.serve(:export, 1000)
  expect gateway.allowance() == 35
}

// Grants a checkout, which then fails.
fn Gateway.fail_checkout(edit self) {
  expect @top_up(:checkout, 1) == 1
  @finish(:checkout, :failed)
}

test "a cut lowers the allowance to the room, and only the class itself can earn that back" {
  var gateway = Gateway.new()
  gateway.serve(:export, 1000)
  expect gateway.top_up(:export) == 70
  for (limit, allowance) in [(90, 63), (81, 57)] {
    gateway.fail_checkout()
    expect gateway.limiter.limit() == limit and gateway.allowance() == allowance
  }

  expect gateway.limiter.in_flight() == 70
  gateway.serve(:checkout, 1000, kept_at: 1)
  expect gateway.limiter.limit() == 100 and gateway.allowance() == 57
  for _ in 0..13 { gateway.finish(:export) }
  expect gateway.limiter.acquire(:export, start) fails :at_allowance
  gateway.expect_growth(57, next: 64, kept_at: 57)
}

test "a cut leaves an allowance of 1 where there's no room at all" {
  var gateway = Gateway.new(checkouts: 100)
  gateway.fail_checkout()
  expect gateway.allowance() == 1
  expect gateway.limiter.acquire(:export, start) fails :reserved_for_others
}

test "a cut leaves each paced class what the others don't hold, or an even part" {
  var gateway = Gateway.with_reports(Bounds { ..usual_bounds, min: 60 })
  expect gateway.allowance(:export) == 60 and gateway.allowance(:report) == 60
  expect gateway.top_up(:export, 50) == 50 and gateway.top_up(:report, 10) == 10
  gateway.fail_checkout()
  expect gateway.limiter.limit() == 90
  expect gateway.allowance(:export) == 53 and gateway.allowance(:report) == 31
}

test "the permit that causes a cut is freed before the room is worked out" {
  var gateway = Gateway.with_reports(Bounds { ..usual_bounds, min: 60 })
  gateway.top_up(:report, 10)
  gateway.finish(:report, :failed)
  expect gateway.allowance(:export) == 54
}

test "a failure that can't lower the limit lowers no allowance" {
  var gateway = Gateway.new(Bounds { min: 10, max: 100 })
  gateway.fail_checkout()
  expect gateway.allowance() == 10
}

// Has slow exports succeed until that cuts the limit.
fn Gateway.slow_down(edit self, kept_at: Int) {
  limit = @limiter.limit()
  while @limiter.limit() == limit {
    @top_up(:export, kept_at)
    @finish(:export, latency: 1s)
  }
}

test "a success that lowers its own allowance isn't counted" {
  var gateway = Gateway.new(checkouts: 0)
  gateway.serve(:export, 2000)
  gateway.ignore_all(:export)
  gateway.slow_down(kept_at: 30)
  expect gateway.limiter.limit() == 40 and gateway.allowance() == 40

  // Checkouts make room again, which leaves the exports' count alone.
  gateway.serve(:checkout, 2000)
  gateway.ignore_all(:checkout)
  gateway.expect_growth(40, next: 46, kept_at: 30)
}

// Exports alone, which have earned the whole limit and have just met their first probe.
fn Gateway.probing() -> Gateway {
  var gateway = Gateway.new(checkouts: 0)
  while gateway.limiter.limit() == 100 { gateway.serve(:export, 1) }
  expect gateway.limiter.limit() == 50 and gateway.allowance() == 100
  gateway
}

test "a probe lowers no allowance" {
  var gateway = Gateway.probing()

  // The 100 that were in flight go unmeasured, and the probe then measures 150.
  gateway.expect_growth(250, next: 100)
  expect gateway.top_up(:export) == 100
}

test "a failure or a climb during a probe is a cut like any other" {
  var gateway = Gateway.probing()
  gateway.serve(:export, 100)
  if each(true, false) { gateway.finish(:export, :failed) } else { gateway.slow_down(50) }
  expect gateway.allowance() == gateway.limiter.limit() < 50
}

test "the end of a probe doesn't restore an allowance that a failure cut during it" {
  shares = [Share { class: Traffic.export, percent: 0, is_paced: true }]
  var gateway = Gateway { limiter: Limiter.new(usual_bounds, shares) }
  while gateway.limiter.limit() == 100 { gateway.serve(:export, 1) }
  expect gateway.limiter.limit() == 50 and gateway.allowance() == 100
  gateway.finish(:export, :failed)
  expect gateway.limiter.limit() == 45 and gateway.allowance() == 45

  gateway.ignore_all(:export)
  limits = gateway.serve_and_list_changes(:unlisted, 1000).map(((_, limit)) => limit)
  expect limits == [90, 99, 100] and gateway.allowance() == 45
}

test "the largest limit can be paced and cut" {
  most = Int.max_value()
  var gateway = Gateway.with_reports(Bounds { min: most - 1, max: most, initial: most })
  gateway.top_up(:report, 5)
  gateway.fail_checkout()
  expect gateway.allowance() == most - 1 - gateway.limiter.reserved_for(:checkout) - 5
}
