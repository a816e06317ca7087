// Decides how long a probe lasts and when the next is due, so that they cost a healthy service
// little.

must only panic explicitly

import ./limit { halved }
import ./sample { Sample }
import ./unevenness { is_even }

// The fewest requests that a probe measures, if latency is even.
const min_probe_size = 150.0

// How many of the slowest latencies a probe lasts, roughly, if latency is uneven.
const uneven_span = 4.0

// Growing back from half of the maximum takes about 0.6 times its square root in rounds, and each
// loses up to half of the maximum. Their product is a little under a third.
const regrowth_divisor = 3.0

// A probe waits for this many successes for each request that it's expected to cost.
const wait_factor = 40.0

// Callers have stopped taking every permit if this much of the wait passes without their doing so.
const lull_fraction = 0.25

// The fewest requests that latency at the maximum is measured over.
const min_window_size = 10_000.0

// Above this maximum, the wait would leave an overload for more than 50,000 successes. So the first
// probe doesn't wait if latency is even, and the second makes up for that.
const largest_patient_limit = 1000

// Half as many requests as the limit. If latency is uneven, enough more to outlast the slow ones,
// and to hold about 150 of those.
pub fn probe_size(limit: Int, unevenness: F64) -> F64 {
  max(F64(limit) * (0.5 + uneven_span * unevenness), min_probe_size * (1.0 + unevenness))
}

// About how many requests a healthy service loses to a probe. If latency is uneven, that includes
// the rounds in which the limit grows back.
fn probe_cost(max_limit: Int, unevenness: F64) -> F64 {
  require max_limit >= 1

  while_halved = max(F64(max_limit), 2.0 * probe_size(halved(max_limit), unevenness))
  if is_even(unevenness) { return while_halved }
  while_halved + F64(max_limit) * F64(max_limit).sqrt() * (1.0 + unevenness) / regrowth_divisor
}

// Decides when a probe is due. It counts successes, so how long they take doesn't matter.
pub type Watch<Kind: Key + Copy + Owned> {
  window: Sample<Kind> = Sample.new(),
  unevenness: F64 = 0.0,  // Of the last whole window.
  until_lull: F64 = 0.0,  // This is 0 or less during a lull.
  waited: F64 = 0.0,      // This is negative after a probe that came early.
  has_probed: Bool = false,
}

pub fn Watch.new() -> Watch<Kind> { Watch {} }

// Counts a success. `is_full` says that the limit was at its maximum, with every permit in use. If
// a probe is due, this returns the latest latencies for it to compare with.
pub fn Watch.observe(
  edit self,
  kind: Kind,
  latency: Duration,
  is_full: Bool,
  max_limit: Int,
) -> Sample<Kind>? {
  require max_limit >= 1

  if is_full {
    if @until_lull <= 0.0 {
      self = Watch { waited: min(@waited, 0.0), has_probed: @has_probed }
    }

    @until_lull = lull_fraction * @wait(max_limit)
  }

  if @until_lull <= 0.0 { return none }
  @until_lull -= 1.0
  @waited += 1.0
  @window.add(kind, latency)

  // Requests that start together finish from quickest to slowest, so a window spans whole waves.
  if not is_full or @window.size() < max(min_window_size, 2.0 * F64(max_limit)) { return none }

  window = replace(edit @window, Sample.new())
  @unevenness = window.unevenness()
  is_urgent = not @has_probed and max_limit > largest_patient_limit and is_even(@unevenness)
  if @waited < @wait(max_limit) and not is_urgent { return none }

  @waited = min(@waited - @wait(max_limit), 0.0)
  @has_probed = true
  window
}

// Puts off the next probe, to pay for one that went on for longer than usual.
pub fn Watch.charge(edit self, successes: F64) { @waited -= wait_factor * successes }

// How many successes pay for one probe.
fn Watch.wait(self, max_limit: Int) -> F64 {
  require max_limit >= 1

  wait_factor * probe_cost(max_limit, @unevenness)
}
