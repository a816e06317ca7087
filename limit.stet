// How many permits may be in flight. What moves it is a heuristic, but it can't leave its bounds
// whatever that asks for.

must only panic explicitly

// A failure takes off one part in this many of the limit.
const backoff_divisor = 10

pub type Limit { pub readonly min: Int, pub readonly max: Int, pub readonly value: Int }
  where 1 <= min <= value <= max

pub fn Limit.new(min_limit: Int, max_limit: Int, value: Int) -> Limit {
  require 1 <= min_limit <= value <= max_limit

  Limit { min: min_limit, max: max_limit, value }
}

// Whether at least half of the permits are in use.
pub fn Limit.is_busy(self, in_flight: Size) -> Bool { in_flight >= @value - in_flight }

pub fn Limit.grow(edit self) { @value += min(@value.isqrt(), @max - @value) }

// Leaves about `fraction` of the limit, and takes off at least one permit.
pub fn Limit.cut(edit self, fraction: F64) {
  require @value > @min

  @value = (F64(@value) * fraction).round().to_int_clamped(@min, @value - 1)
}

// These two move the limit one way only, and stop at its bound.
pub fn Limit.raise_to(edit self, target: Int) { @value = max(@value, min(target, @max)) }

pub fn Limit.lower_to(edit self, target: Int) { @value = min(@value, max(target, @min)) }

// What a failure leaves of a limit.
pub fn backed_off(limit: Int) -> Int { limit - limit.ceil_div(backoff_divisor) }

// Half of a limit, rounded up.
pub fn halved(limit: Int) -> Int {
  require limit >= 1
  claim 1 <= result <= limit

  limit - limit / 2
}
