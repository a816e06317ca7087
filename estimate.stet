// Estimates how much concurrent work a service can handle. The numbers here are a heuristic, but
// the limit can't leave its bounds whatever they are.

must only panic explicitly

// A failure takes off one part in this many of the limit.
const backoff_divisor = 10

pub type Estimate {
  pub readonly min_limit: Int,
  pub readonly max_limit: Int,
  pub readonly limit: Int,
} where 1 <= min_limit <= limit <= max_limit

pub fn Estimate.new(min_limit: Int, max_limit: Int, limit: Int) -> Estimate {
  require 1 <= min_limit <= limit <= max_limit

  Estimate { min_limit, max_limit, limit }
}

// Cuts the limit because a request failed.
pub fn Estimate.back_off(edit self) {
  @limit = max(@limit - @limit.ceil_div(backoff_divisor), @min_limit)
}
