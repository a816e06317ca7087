// Laws about several calls, stated as the harm that mustn't happen. Nothing imports this file.

import ./adaptive { Limiter, Outcome, Permit, Refusal }

pub type Step<Class> =
  | acquire(Class, MonotonicTime)
  | move(Permit, Class)
  | release(Permit, MonotonicTime, Outcome)

fn run_step<Class: Key + Copy + Owned>(edit limiter: Limiter<Class>, step: Step<Class>) {
  match step {
    :acquire(class, at) => _ = limiter.acquire(class, at) catch _ { return }
    :move(permit, class) => _ = limiter.move(permit, class)
    :release(permit, at, outcome) => limiter.release(permit, at, outcome)
  }
}

// Once a permit is released, nothing that happens later lets it be released again.
pub fn release_twice<Class: Key + Copy + Owned>(
  edit limiter: Limiter<Class>,
  permit: Permit,
  between: [Step<Class>],
  now: MonotonicTime,
  outcome: Outcome,
) -> Bool {
  claim not result

  if not limiter.release(permit, now, outcome) { return false }
  for step in between {
    invariant limiter.has_retired(permit)

    run_step(edit limiter, step)
  }

  limiter.release(permit, now, outcome)
}

// However many requests one class sends, it's never granted a permit beyond its share that another
// class needs to fill its own. This returns how many it was granted.
pub fn flood<Class: Key + Copy + Owned>(
  edit limiter: Limiter<Class>,
  flooder: Class,
  count: Size,
  now: MonotonicTime,
) -> Int {
  claim if result > 0 and limiter.held_by(flooder) > limiter.reserved_for(flooder) {
    every class: Class { has_room_for(limiter, class) }
  }

  var granted = 0
  for _ in 0..count {
    invariant if granted > 0 and limiter.held_by(flooder) > limiter.reserved_for(flooder) {
      limiter.in_flight() + limiter.owed() <= limiter.limit()
    }

    _ = limiter.acquire(flooder, now) catch _ { continue }
    granted += 1
  }

  granted
}

// From when nothing is in flight until the limit moves, no calls by anyone can get a class refused
// within its share. This returns whether the class was admitted.
pub fn ask_within_share<Class: Key + Copy + Owned>(
  edit limiter: Limiter<Class>,
  earlier: [Step<Class>],
  class: Class,
  now: MonotonicTime,
) -> Bool {
  require limiter.in_flight() == 0
  claim result
    or limiter.limit() != old limiter.limit()
    or limiter.held_by(class) >= limiter.reserved_for(class)

  limit = limiter.limit()
  proof limiter.reservations_fit_when_idle()
  for step in earlier {
    invariant limiter.limit() == limit and limiter.reservations_fit()

    run_step(edit limiter, step)
    if limiter.limit() != limit { return false }
  }

  _ = limiter.acquire(class, now) catch _ { return false }
  true
}

// Whatever came before, the failure of a request that was just granted cuts the limit.
pub fn fail_at_once<Class: Key + Copy + Owned>(
  edit limiter: Limiter<Class>,
  class: Class,
  now: MonotonicTime,
) fails Refusal {
  claim if succeeds {
    limiter.limit() < old limiter.limit() or limiter.limit() == limiter.min_limit()
  }

  limiter.release(limiter.acquire(class, now), now, :failed)
}

// Whatever the other classes do, however fast they raise the limit, a paced class that waited for
// that and then floods gets no more than it had earned, or than its share of the maximum. Nor does
// it help to move their permits to it.
pub fn flood_after_others<Class: Key + Copy + Owned>(
  edit limiter: Limiter<Class>,
  flooder: Class,
  others: [Step<Class>],
  count: Size,
  to_move: [Permit],
  now: MonotonicTime,
) {
  spec earned = (old limiter).allowance_for(flooder) else 0
  spec most = max(earned, old limiter.max_limit() * (old limiter).percent_of(flooder) / 100)

  proved require limiter.is_paced(flooder) and limiter.held_by(flooder) == 0
  claim limiter.held_by(flooder) <= most

  for step in others {
    invariant limiter.has_shares_of(old limiter) and limiter.max_limit() == old limiter.max_limit()
    invariant limiter.held_by(flooder) == 0
    invariant limiter.allowance_for(flooder) is some(allowance) and allowance <= most

    if step is :acquire(class, _) | :move(_, class) and class == flooder { continue }
    run_step(edit limiter, step)
  }

  for _ in 0..count { run_step(edit limiter, :acquire(flooder, now)) }

  for permit in to_move {
    invariant limiter.allowance_for(flooder) is some(allowance)
      and limiter.held_by(flooder) <= allowance <= most

    run_step(edit limiter, :move(permit, flooder))
  }
}

// `new`, `acquire`, `move` and `release` each say that they never panic. This covers the other
// calls.
pub fn read_state<Class: Key + Copy + Owned>(
  limiter: Limiter<Class>,
  class: Class,
  permit: Permit,
) {
  claim never panics

  _ = (limiter.limit(), limiter.min_limit(), limiter.max_limit(), limiter.in_flight())
  _ = (limiter.reserved_for(class), limiter.allowance_for(class), limiter.is_held(permit))
}

// Whether enough permits are free for a class to fill its reservation.
spec fn has_room_for<Class: Key + Copy + Owned>(limiter: Limiter<Class>, class: Class) -> Bool {
  limiter.reserved_for(class) - limiter.held_by(class) <= limiter.limit() - limiter.in_flight()
}
