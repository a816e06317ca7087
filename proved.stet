// Laws about several calls, stated as the harm that mustn't happen. Nothing imports this file.

import ./adaptive { Limiter, Outcome, Permit }

pub type Step = acquire(Text, MonotonicTime) | release(Permit, MonotonicTime, Outcome)

// Once a permit is released, nothing that happens later lets it be released again.
pub fn release_twice(
  edit limiter: Limiter<Text>,
  permit: Permit,
  between: [Step],
  now: MonotonicTime,
  outcome: Outcome,
) -> Bool {
  claim not result

  if not limiter.release(permit, now, outcome) { return false }
  for step in between {
    invariant limiter.has_retired(permit)

    match step {
      :acquire(class, at) => _ = limiter.acquire(class, at) catch _ { continue }
      :release(other, at, its_outcome) => limiter.release(other, at, its_outcome)
    }
  }

  limiter.release(permit, now, outcome)
}

// However many requests one class sends, it's never granted a permit beyond its share that another
// class needs to fill its own. This returns how many it was granted.
pub fn flood(edit limiter: Limiter<Text>, flooder: Text, count: Size, now: MonotonicTime) -> Int {
  claim if result > 0 and limiter.held_by(flooder) > limiter.reserved_for(flooder) {
    every class: Text { has_room_for(limiter, class) }
  }

  var granted = 0
  for _ in 0..count {
    invariant if granted > 0 and limiter.held_by(flooder) > limiter.reserved_for(flooder) {
      limiter.in_flight() + limiter.owed() <= limiter.limit()
    }

    _ = limiter.acquire(flooder, now) catch _ { continue }
    granted += 1
  }

  granted
}

// `new`, `acquire` and `release` each say that they never panic. This covers the other calls.
pub fn read_state<Class: Key + Copy + Owned>(
  limiter: Limiter<Class>,
  class: Class,
  permit: Permit,
) {
  claim never panics

  _ = (limiter.limit(), limiter.min_limit(), limiter.max_limit(), limiter.in_flight())
  _ = (limiter.reserved_for(class), limiter.is_held(permit))
}

// Whether enough permits are free for a class to fill its reservation.
spec fn has_room_for(limiter: Limiter<Text>, class: Text) -> Bool {
  limiter.reserved_for(class) - limiter.held_by(class) <= limiter.limit() - limiter.in_flight()
}
