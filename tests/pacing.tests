// Follows the allowances of paced classes, one call at a time.

import adaptive { Bounds, Limiter, Outcome, Permit, Share }

type Traffic = checkout | export | report | unlisted

const start = MonotonicTime.distant_past() + 1h
const usual_bounds = Bounds { min: 10, max: 100, initial: 100 }

// Every request is granted at the start, and each class's permits are kept oldest first.
type Gateway { limiter: Limiter<Traffic>, held: Map<Traffic, Deque<Permit>> = Map() }

// Exports are paced, and checkouts aren't.
fn Gateway.new(bounds: Bounds = usual_bounds, checkouts: Int = 30, exports: Int = 0) -> Gateway {
  shares: List<Share<Traffic>> = [
    Share { class: :checkout, percent: checkouts },
    Share { class: :export, percent: exports, is_paced: true },
  ]

  Gateway { limiter: Limiter.new(bounds, shares) }
}

fn Gateway.allowance(self, class: Traffic = :export) -> Int {
  @limiter.allowance_for(class) else panic("the class is paced")
}

// Takes permits until the class holds `most` or is refused, and returns how many it holds.
fn Gateway.top_up(edit self, class: Traffic, most: Int = 1000) -> ignorable Int {
  edit held = @held.get_or_insert(class, Deque())
  while held.size < most {
    held.push_back(@limiter.acquire(class, start) catch _ { break })
  }

  held.size
}

fn Gateway.finish(
  edit self,
  class: Traffic,
  outcome: Outcome = :succeeded,
  latency: Duration = 10ms,
) -> ignorable Permit {
  permit = @held[class].pop_front() else panic("the class holds a permit")
  expect @limiter.release(permit, start + latency, outcome)
  permit
}

// Has `count` requests succeed, and tops the class up before each.
fn Gateway.serve(edit self, class: Traffic, count: Int, kept_at: Int = 1000) {
  for _ in 0..count {
    @top_up(class, kept_at)
    @finish(class)
  }
}

test "only a paced class has an allowance, which starts at the minimum" {
  limiter = Gateway.new().limiter
  expect limiter.allowance_for(:export) == 10
  expect limiter.allowance_for(each(Traffic.checkout, Traffic.unlisted)) is none
}

test "the allowance is blamed only for a request that would otherwise be admitted" {
  var gateway = Gateway.new()
  expect gateway.top_up(:export) == 10
  expect gateway.limiter.acquire(:export, start) fails :at_allowance
  expect gateway.top_up(:unlisted) == 60
  expect gateway.limiter.acquire(:export, start) fails :reserved_for_others
  expect gateway.top_up(:checkout) == 30
  expect gateway.limiter.acquire(:export, start) fails :at_limit
}

test "an allowance starts at the reservation if that's larger" {
  var gateway = Gateway.new(exports: 40)
  expect gateway.allowance() == 40 and gateway.top_up(:export) == 40
  expect gateway.limiter.acquire(:export, start) fails :at_allowance
}

test "an allowance rises with the reservation" {
  var gateway = Gateway.new(Bounds { min: 10, max: 100, initial: 10 }, exports: 40)
  expect gateway.allowance() == 10
  gateway.serve(:checkout, 2000)
  expect gateway.limiter.limit() == 100 and gateway.allowance() == 40
}

test "another class's successes earn a paced class nothing" {
  var gateway = Gateway.new()
  gateway.serve(:checkout, 1000)
  expect gateway.allowance() == 10
}
