// A queue that's in the baseline shows only when the load changes, and at the maximum the load
// can't grow. So a probe lowers it, to see whether latency follows.

must only panic explicitly

import ./sample { Sample }
import ./unevenness { is_even }

// The fewest requests that a probe measures, if latency is even.
const min_probe_size = 150.0

// How many of the slowest latencies a probe lasts, roughly, if latency is uneven.
const uneven_span = 4.0

// Growing back from half of the maximum takes about 0.6 times its square root in rounds, and each
// loses up to half of the maximum. Their product is a little under a third.
const regrowth_divisor = 3.0

// What a halving leaves of the limit, if there are no long requests.
const whole_halving = 0.5

// A probe waits for this many successes for each request that it's expected to cost.
const wait_factor = 40.0

// Callers have stopped taking every permit if this much of the wait passes without their doing so.
const lull_fraction = 0.25

// The fewest requests that latency at the maximum is measured over.
const min_window_size = 10_000.0

// Above this maximum, the wait would leave an overload for more than 50,000 successes. So the first
// probe doesn't wait if latency is even, and the second makes up for that.
const largest_patient_limit = 1000

// The requests in flight that can't be expected to end as soon as the rest. Halving the whole limit
// could leave it below what they hold, and nothing would be admitted until they ended.
pub data LongRequests {
  count: Size,
  later_grants: F64,  // How many permits have been granted since each began, added up.
}

// The limit that a probe tries next. It withholds half of the permits that aren't held for long.
pub fn LongRequests.limit_to_try(self, limit: Int) -> Int {
  require limit >= 1
  claim 1 <= result <= limit

  if @count < limit { @count + halved(limit - @count) } else { limit }
}

fn halved(limit: Int) -> Int {
  require limit >= 1
  claim 1 <= result <= limit

  limit - limit / 2
}

// Half as many requests as the limit. If latency is uneven, enough more to outlast the slow ones,
// and to hold about 150 of those.
fn probe_size(limit: Int, unevenness: F64) -> F64 {
  max(F64(limit) * (0.5 + uneven_span * unevenness), min_probe_size * (1.0 + unevenness))
}

// About how many requests a healthy service loses to a probe. If latency is uneven, that includes
// the rounds in which the limit grows back.
fn probe_cost(max_limit: Int, unevenness: F64) -> F64 {
  require max_limit >= 1

  while_halved = max(F64(max_limit), 2.0 * probe_size(halved(max_limit), unevenness))
  if is_even(unevenness) { return while_halved }
  while_halved + F64(max_limit) * F64(max_limit).sqrt() * (1.0 + unevenness) / regrowth_divisor
}

// Decides when a probe is due. It counts successes, so how long they take doesn't matter.
pub type Watch<Kind: Key + Copy + Owned> {
  window: Sample<Kind> = Sample.new(),
  unevenness: F64 = 0.0,  // Of the last whole window.
  until_lull: F64 = 0.0,  // This is 0 or less during a lull.
  waited: F64 = 0.0,      // This is negative after a probe that came early.
  has_probed: Bool = false,
}

pub fn Watch.new() -> Watch<Kind> { Watch {} }

// Counts a success. `is_full` says that the limit was at its maximum, with every permit in use. If
// a probe is due, this returns the latest latencies for it to compare with.
pub fn Watch.observe(
  edit self,
  kind: Kind,
  latency: Duration,
  is_full: Bool,
  max_limit: Int,
) -> Sample<Kind>? {
  require max_limit >= 1

  if is_full {
    if @until_lull <= 0.0 {
      self = Watch { waited: min(@waited, 0.0), has_probed: @has_probed }
    }

    @until_lull = lull_fraction * @wait(max_limit)
  }

  if @until_lull <= 0.0 { return none }
  @until_lull -= 1.0
  @waited += 1.0
  @window.add(kind, latency)

  // Requests that start together finish from quickest to slowest, so a window spans whole waves.
  if not is_full or @window.size() < max(min_window_size, 2.0 * F64(max_limit)) { return none }

  window = replace(edit @window, Sample.new())
  @unevenness = window.unevenness()
  is_urgent = not @has_probed and max_limit > largest_patient_limit and is_even(@unevenness)
  if @waited < @wait(max_limit) and not is_urgent { return none }

  @waited = min(@waited - @wait(max_limit), 0.0)
  @has_probed = true
  window
}

// Puts off the next probe, to pay for one that went on for longer than usual.
pub fn Watch.charge(edit self, successes: F64) { @waited -= wait_factor * successes }

// How many successes pay for one probe.
fn Watch.wait(self, max_limit: Int) -> F64 {
  require max_limit >= 1

  wait_factor * probe_cost(max_limit, @unevenness)
}

// Measures latency after the limit has been lowered.
pub type Probe<Kind: Key + Copy + Owned> {
  pub readonly before: Sample<Kind>,
  pub readonly after: Sample<Kind> = Sample.new(),
  pub readonly old_in_flight: Size,
  pub readonly new_limit: Int,
  pub readonly long: LongRequests,
  pub readonly extra_size: F64 = 0.0,  // The successes added to `size`, to outlast long requests.
  limit_ratio: F64,
  size: F64,  // This is fixed at the start, so that a straggler can't prolong the probe.
  last_in_flight: Size = 0,
}

pub fn Probe.new(
  take before: Sample<Kind>,
  old_in_flight: Size,
  old_limit: Int,
  new_limit: Int,
  long: LongRequests,
) -> Probe<Kind> {
  size = probe_size(new_limit, before.unevenness())
  Probe {
    before,
    old_in_flight,
    new_limit,
    long,
    limit_ratio: F64(new_limit) / F64(old_limit),
    size,
  }
}

// Adds a success, and returns whether that's enough. It never is while the load is falling, since
// the requests that are left to finish are the slow ones.
pub fn Probe.add(edit self, kind: Kind, latency: Duration, in_flight: Size) -> Bool {
  is_falling = in_flight < @last_in_flight
  @last_in_flight = in_flight
  @after.add(kind, latency)
  if @after.size() < @size + @extra_size or is_falling { return false }
  if not @is_waiting_for_long() { return true }
  @extra_size += @after.size()
  false
}

// If latency has fallen only a little, the long requests may be what overloads the service. Another
// halving would then just starve the rest, until some of the long ones have ended.
fn Probe.is_waiting_for_long(self) -> Bool {
  @after.size() * F64(@long.count) < @long.later_grants
    and @has_helped()
    and not @has_fallen_as_for(whole_halving)
}

// Whether latency fell with the limit.
pub fn Probe.has_helped(self) -> Bool { @has_fallen_as_for(@limit_ratio) }

// Whether latency fell enough for a limit that fell to `limit_ratio` of what it was. A halving
// takes off a quarter if only half of the latency depends on the load, and has to pass. The cube
// root asks it for a fifth, and asks less of a smaller step.
fn Probe.has_fallen_as_for(self, limit_ratio: F64) -> Bool {
  @after.is_below(@before, limit_ratio.cbrt())
}
