// Compares the limiter with a plain list of permits, over generated calls. The model takes the
// limit as given, and checks only how it may move.

import adaptive { Bounds, Limiter, Outcome, Permit, Share }

type Traffic = checkout | browse | unlisted
type Half = Int where 0 <= it <= 50

// `release` picks any permit that was ever granted. `serve` does enough work to move the limit.
type Step = acquire(Traffic) | release(u8, i8, Outcome) | serve(Traffic, u8)

type Model {
  limiter: Limiter<Traffic>,
  shares: List<Share<Traffic>>,
  granted: List<Permit> = [],
  running: List<(Permit, Traffic)> = [],
}

const start = MonotonicTime.distant_past() + 1h

fn Model.unfilled(self, class: Traffic) -> Int {
  percent = @shares.first_where(share => share.class == class)?.percent else 0
  max(@limiter.limit() * percent / 100 - @running.count(((_, holder)) => holder == class), 0)
}

fn Model.acquire(edit self, class: Traffic) -> Permit? {
  free = @limiter.limit() - @running.size
  kept_for_others = Traffic.all.filter(other => other != class).sum(other => @unfilled(other))
  is_due = free > 0 and (@unfilled(class) > 0 or free > kept_for_others)
  permit = @limiter.acquire(class, start) catch reason {
    expect not is_due and (reason is :at_limit) == (free <= 0)

    // Rounding never shuts a class that has a share out of an idle limiter.
    has_share = @shares.any(share => share.class == class and share.percent > 0)
    expect not (has_share and @running.is_empty())
    return none
  }

  expect is_due and not @granted.has(permit)
  @granted.push(permit)
  @running.push((permit, class))
  permit
}

fn Model.release(edit self, permit: Permit, latency: Duration, outcome: Outcome) {
  limit = @limiter.limit()
  in_flight = @running.size
  @running.retain(((other, _)) => other != permit)
  is_first = @running.size < in_flight
  expect @limiter.release(permit, start + latency, outcome) == is_first
  expect 1 <= @limiter.limit() <= 12
  if not is_first { expect @limiter.limit() == limit }
  if limit - in_flight > in_flight { expect @limiter.limit() <= limit }
  expect @limiter.in_flight() == @running.size
  expect @running.all(((other, _)) => @limiter.is_held(other))
}

test "it matches a plain list of permits" (checkout: Half, browse: Half, steps: List<Step>) {
  shares: List<Share<Traffic>> = [
    Share { class: :checkout, percent: checkout },
    Share { class: :browse, percent: browse },
  ]

  var model = Model { limiter: Limiter.new(Bounds { min: 1, max: 12, initial: 4 }, shares), shares }
  for step in steps {
    match step {
      :acquire(class) => _ = model.acquire(class)
      :release(pick, ms, outcome) => if not model.granted.is_empty() {
        model.release(model.granted[Int(pick) % model.granted.size], Int(ms) * 1ms, outcome)
      }
      :serve(class, ms) => for _ in 0..90 {
        permit = model.acquire(class) else break
        model.release(permit, Int(ms) * 1ms, :succeeded)
      }
    }
  }
}
