// Compares the limiter with a plain list of permits, over generated calls. The model takes the
// limit as given, and checks only how it may move. It works the allowances out for itself.

import adaptive { Bounds, Limiter, Outcome, Permit, Share }

type Traffic = checkout | browse | export | unlisted
type Half = Int where 0 <= it <= 50

// `release` picks any permit that was ever granted, and `finish` one that's in flight. `serve` does
// enough work to move the limit, and `flood` does that with every permit that the class can take.
// `move` picks any permit too, and `move_all` tries each one that the first class holds.
type Step =
  | acquire(Traffic)
  | release(u8, i8, Outcome)
  | finish(u8, i8, Outcome)
  | serve(Traffic, u8)
  | flood(Traffic, u8)
  | move(u8, Traffic)
  | move_all(Traffic, Traffic)

data Pace { allowance: Int, count: Int = 0 }

type Model {
  limiter: Limiter<Traffic>,
  shares: List<Share<Traffic>>,
  granted: List<Permit> = [],
  running: List<(Permit, Traffic)> = [],
  paces: Map<Traffic, Pace> = Map(),
  bounds: Bounds,
}

const start = MonotonicTime.distant_past() + 1h

fn Model.new(bounds: Bounds, take shares: List<Share<Traffic>>) -> Model {
  var model = Model { limiter: Limiter.new(bounds, shares), shares, bounds }
  for share in shares {
    if share.is_paced { model.paces[share.class] = Pace { allowance: bounds.min } }
  }

  model.adjust_allowances(is_cut: false)
  model.expect_allowances()
  model
}

fn Model.reserved(self, class: Traffic) -> Int {
  percent = @shares.first_where(share => share.class == class)?.percent else 0
  @limiter.limit() * percent / 100
}

fn Model.held(self, class: Traffic) -> Int { @running.count(((_, holder)) => holder == class) }

fn Model.unfilled(self, class: Traffic) -> Int { max(@reserved(class) - @held(class), 0) }

fn Model.room(self, class: Traffic) -> Int {
  unreserved = @limiter.limit() - Traffic.all.sum(each => @reserved(each))
  others = @paces.keys().filter(other => other != class)
  beyond = others.sum(other => max(@held(other) - @reserved(other), 0))
  @reserved(class) + max(unreserved - beyond, unreserved / @paces.size)
}

fn Model.adjust_allowances(edit self, is_cut: Bool) {
  for class in @paces.keys() {
    before = @paces[class].allowance
    lowered = if is_cut { min(before, @room(class)) } else { before }
    after = max(lowered, max(@reserved(class), 1))
    @paces[class].allowance = after
    if after < before { @paces[class].count = 0 }
  }
}

fn Model.count_success(edit self, class: Traffic) {
  (held, room) = (@held(class) + 1, @room(class))
  edit pace = @paces[class]
  if 2 * held >= pace.allowance and held <= pace.allowance { pace.count += 1 }
  if pace.count == pace.allowance {
    pace.allowance = max(pace.allowance, min(pace.allowance + pace.allowance.isqrt(), room))
    pace.count = 0
  }
}

fn Model.expect_allowances(self) {
  for class in Traffic.all {
    expect @limiter.allowance_for(class) == @paces.get(class)?.allowance
  }
}

fn Model.acquire(edit self, class: Traffic) -> Permit? {
  free = @limiter.limit() - @running.size
  kept_for_others = Traffic.all.filter(other => other != class).sum(other => @unfilled(other))
  has_permit = free > 0 and (@unfilled(class) > 0 or free > kept_for_others)
  is_due = has_permit and not (@paces.get(class) is some(pace) and @held(class) >= pace.allowance)
  permit = @limiter.acquire(class, start) catch reason {
    expect not is_due and (reason is :at_limit) == (free <= 0)
    expect (reason is :at_allowance) == has_permit

    // Rounding never shuts a class that has a share out of an idle limiter.
    has_share = @shares.any(share => share.class == class and share.percent > 0)
    expect not (has_share and @running.is_empty())
    return none
  }

  expect is_due and not @granted.has(permit)
  @granted.push(permit)
  @running.push((permit, class))
  permit
}

fn Model.release(edit self, permit: Permit, latency: Duration, outcome: Outcome) {
  limit = @limiter.limit()
  in_flight = @running.size
  holder: Traffic? = @running.first_where(((other, _)) => other == permit)?.1
  @running.retain(((other, _)) => other != permit)
  is_first = @running.size < in_flight
  expect @limiter.release(permit, start + latency, outcome) == is_first
  expect @bounds.min <= @limiter.limit() <= @bounds.max
  if not is_first { expect @limiter.limit() == limit }
  if limit - in_flight > in_flight { expect @limiter.limit() <= limit }
  expect @limiter.in_flight() == @running.size
  expect @running.all(((other, _)) => @limiter.is_held(other))

  paces = copy @paces
  @adjust_allowances(is_cut: @limiter.limit() < limit)
  if holder is some(class) and paces.get(class) is some(before) {
    has_fallen = @paces[class].allowance < before.allowance
    if outcome is :failed { @paces[class].count = 0 }
    if outcome is :succeeded and latency >= 0s and not has_fallen { @count_success(class) }
  }

  @expect_allowances()
}

fn Model.owed(self) -> Int { Traffic.all.sum(class => @unfilled(class)) }

// Makes the move on the list, and takes it back if it leaves an allowance or a reservation worse
// off.
fn Model.try_move(edit self, permit: Permit, class: Traffic) -> Bool {
  at = @running.find_where(((other, _)) => other == permit) else return false
  (held, owed) = (@held(class), @owed())
  holder = replace(edit @running[at].1, class)
  is_over = @paces.get(class) is some(pace) and @held(class) > max(held, pace.allowance)
  is_short = @owed() > max(owed, @limiter.limit() - @running.size)
  if is_over or is_short { @running[at].1 = holder }
  @running[at].1 == class
}

fn Model.move(edit self, permit: Permit, class: Traffic) {
  limit = @limiter.limit()
  is_due = @try_move(permit, class)
  expect @limiter.move(permit, class) == is_due
  expect @limiter.limit() == limit and @limiter.in_flight() == @running.size
  @expect_allowances()
}

fn Model.run(edit self, steps: [Step]) {
  for step in steps {
    match step {
      :acquire(class) => _ = @acquire(class)
      :release(pick, ms, outcome) => if not @granted.is_empty() {
        @release(@granted[Int(pick) % @granted.size], Int(ms) * 1ms, outcome)
      }
      :serve(class, ms) => for _ in 0..90 {
        permit = @acquire(class) else break
        @release(permit, Int(ms) * 1ms, :succeeded)
      }
      :flood(class, ms) => for _ in 0..90 {
        while @acquire(class) is not none {}
        (oldest, _) = @running.first_where(((_, holder)) => holder == class) else break
        @release(oldest, Int(ms) * 1ms, :succeeded)
      }
      :finish(pick, ms, outcome) => if not @running.is_empty() {
        @release(@running[Int(pick) % @running.size].0, Int(ms) * 1ms, outcome)
      }
      :move(pick, class) => if not @granted.is_empty() {
        @move(@granted[Int(pick) % @granted.size], class)
      }
      :move_all(from, to) => for (permit, _) in @running.filter(((_, holder)) => holder == from) {
        @move(permit, to)
      }
    }
  }
}

test "it matches a plain list of permits" (checkout: Half, browse: Half, steps: List<Step>) {
  shares: List<Share<Traffic>> = [
    Share { class: :checkout, percent: checkout },
    Share { class: :browse, percent: browse },
  ]

  var model = Model.new(Bounds { min: 1, max: 12, initial: 4 }, shares)
  model.run(steps)
}

type Third = Int where 0 <= it <= 33
type Limit = Int where 1 <= it <= 30

// The model takes any fall of the limit for a cut, and these are too few successes for a probe.
type FewSteps = List<Step> where it.size <= 100

test "allowances match the model's, whichever classes are paced" (
  settings: [(Third, Bool); 3],
  limits: [Limit; 3],
  steps: FewSteps,
) {
  sorted = limits.sorted()
  shares = List.filled_by(3, at => Share {
    class: Traffic.all[at],
    percent: settings[at].0,
    is_paced: settings[at].1,
  })

  var model = Model.new(Bounds { min: sorted[0], max: sorted[2], initial: sorted[1] }, shares)
  model.run(steps)
}
