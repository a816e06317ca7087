// An adaptive concurrency limiter. Ask it for a permit before each request, and return the permit
// when the request ends.
//
// It never waits and never reads a clock, so the caller passes in the time.

pub module

// A panic in a limiter that tasks share would end the whole process.
must only panic explicitly

// The right to run one request. It can be copied, since only its first release counts.
//
// The number is unique within one limiter. The time is part of a permit's identity too, so that
// another limiter is unlikely to mistake it for one of its own.
pub type Permit { number: Int, granted_at: MonotonicTime }

Permit is Equal

// Why a request wasn't admitted.
pub type Refusal = at_limit

pub type Limiter<Class: Key + Copy + Owned> {
  limit: Int,
  holders: Map<Permit, Class> = Map(),  // The permits that are in flight.
  next_number: Int = 0,
}
  claim every permit, _ in @holders { permit.number < @next_number }

pub fn Limiter.new(limit: Int) -> Limiter<Class> { Limiter { limit } }

// Grants a permit for one request, or fails at once. Release every permit that you're granted.
pub fn Limiter.acquire(edit self, class: Class, now: MonotonicTime) -> Permit fails Refusal {
  claim if succeeds {
    old @in_flight() < @limit() and @in_flight() == old @in_flight() + 1
  }

  claim if succeeds { @is_held(result) and not (old self).is_held(result) }
  claim if fails { identical(self, old self) }

  if @in_flight() >= @limit() { fail :at_limit }
  permit = Permit { number: @next_number, granted_at: now }
  @next_number += 1
  @holders[permit] = class
  permit
}

// Takes a permit back. If it isn't in flight, this changes nothing and returns false.
pub fn Limiter.release(edit self, permit: Permit) -> ignorable Bool {
  claim result == (old self).is_held(permit) and not @is_held(permit)
  claim if result { @in_flight() == old @in_flight() - 1 } else { identical(self, old self) }

  // No other permit is revoked.
  claim every other: Permit {
    other == permit or @is_held(other) == (old self).is_held(other)
  }

  @holders.swap_remove(permit) is not none
}

// How many permits may be in flight at once.
pub fn Limiter.limit(self) -> Int { @limit }

// How many permits have been granted and not yet released.
pub fn Limiter.in_flight(self) -> Int { @holders.size }

// Whether a permit was granted by this limiter and hasn't been released.
pub fn Limiter.is_held(self, permit: Permit) -> Bool { @holders.has(permit) }
