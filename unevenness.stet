// Unevenness is the variance of latency divided by the square of its mean. It's 0 if latency is
// constant, and about n if one request in n takes nearly all of the time. The number of requests
// that a trustworthy mean needs grows in proportion to it.
//
// A little unevenness is rounded down to 0, so that it doesn't slow any measurement. Rounds can
// overlook more of it than probes can, since they look for a larger change.

must only panic explicitly

// A round looks for a climb of 50%. Below this, the mean of its 30 requests has a standard error of
// under 13%, which is far too little to pass for one.
const least_for_rounds = 0.5

// A probe looks for a fall of only 20%, and its sudden changes of the limit start waves of quick
// and slow requests. So it overlooks only jitter, which stays within about half of the mean.
const least_for_probes = 0.1

pub fn for_rounds(unevenness: F64) -> F64 {
  if unevenness < least_for_rounds { 0.0 } else { unevenness }
}

pub fn for_probes(unevenness: F64) -> F64 {
  if unevenness < least_for_probes { 0.0 } else { unevenness }
}

// Whether `for_rounds` or `for_probes` found too little unevenness to matter.
pub fn is_even(unevenness: F64) -> Bool { unevenness == 0.0 }

// Enough about some latencies, or some slowdowns, to give their mean and their unevenness.
pub type Tally {
  pub readonly count: F64 = 0.0,  // A float can't overflow, however many are added.
  pub readonly sum: F64 = 0.0,
  square_sum: F64 = 0.0,
}

pub fn Tally.new() -> Tally { Tally {} }

pub fn Tally.add(edit self, value: F64) {
  @count += 1.0
  @sum += value
  @square_sum += value * value
}

// The tally as it would be if one of its values had never been added.
pub fn Tally.without(self, value: F64) -> Tally {
  Tally { count: @count - 1.0, sum: @sum - value, square_sum: @square_sum - value * value }
}

pub fn Tally.mean(self) -> F64 { @sum / @count }

// Rounding can leave the variance of equal numbers just below 0.
pub fn Tally.variance(self) -> F64 { max(@square_sum / @count - @mean() * @mean(), 0.0) }

pub fn Tally.unevenness(self) -> F64 { @variance() / (@mean() * @mean()) }
