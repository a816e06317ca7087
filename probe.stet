// A queue that's in the baseline shows only when the load changes, and at the maximum the load
// can't grow. So a probe lowers it, to see whether latency follows.
//
// A probe's life is to wait until it's due, halve the limit for as long as that helps, and then
// undo the halving that didn't.

must only panic explicitly

import ./judge { Judge }
import ./limit { Limit, backed_off, halved }
import ./sample { Sample }
import ./success { Success }
import ./unevenness { is_even }
import ./watch { Watch, probe_size }

// What a halving leaves of the limit, if there are no long requests.
const whole_halving = 0.5

pub type Prober<Kind: Key + Copy + Owned> {
  watch: Watch<Kind> = Watch.new(),
  phase: Phase<Kind> = :waiting,
}

// `returning` holds the limit that the next rise restores. The wait for another probe has begun.
type Phase<Kind: Key + Copy + Owned> = waiting | probing(Probe<Kind>) | returning(Int)

pub fn Prober.new() -> Prober<Kind> { Prober {} }

// The halving that's being tried, if any.
pub fn Prober.probe(self) -> read Probe<Kind>? {
  if @phase is :probing(probe) { probe } else { none }
}

// Counts a success. If a halving is due, this returns the latest latencies, for `halve`. It's
// inline because it's on the path of every success.
pub inline fn Prober.observe(
  edit self,
  success: Success<Kind>,
  limit: Limit,
  edit judge: Judge<Kind>,
) -> Sample<Kind>? {
  if edit @phase is :probing(probe) {
    is_over = probe.add(success.kind, success.latency, success.in_flight)
    return if is_over { @conclude(limit, edit judge) } else { none }
  }

  if limit.value == limit.min { return none }

  // If no success were busy, the limit could never come back from a probe.
  is_full = limit.value == limit.max and success.was_full and limit.is_busy(success.in_flight)
  @watch.observe(success.kind, success.latency, is_full, limit.max)
}

// Withholds half of the permits that come back soon, unless there's none to withhold.
pub fn Prober.halve(
  edit self,
  take before: Sample<Kind>,
  long: LongRequests,
  in_flight: Size,
  edit limit: Limit,
  edit judge: Judge<Kind>,
) {
  old_limit = limit.value
  limit.lower_to(long.limit_to_try(old_limit))
  if limit.value == old_limit { return }
  @phase = :probing(Probe.new(before, in_flight, old_limit, limit.value, long))
  judge.note_lowering()
}

// Moves the limit after a success during a probe. Requests that began just before it can turn out
// to be long. So that they can't shut a class out of its share, it gets its last permit back, and
// the limit comes down again as others end.
pub fn Probe.keep_share_going(self, success: Success<Kind>, edit limit: Limit) {
  if success.is_last_of_share {
    limit.raise_to(min(success.in_flight, @return_to))
  } else if limit.value > @new_limit {
    limit.lower_to(limit.value - 1)
  }
}

// Ends a halving. If it helped, another is due, and this returns the latencies that it measured.
fn Prober.conclude(edit self, limit: Limit, edit judge: Judge<Kind>) -> Sample<Kind>? {
  :probing(probe) = replace(edit @phase, :waiting) else return none
  @watch.charge(probe.extra_size)
  if probe.has_helped() {
    judge.note_queue(probe.after.unevenness_within_kinds())
    return probe.after
  }

  // With uneven latency the limit has to grow back. Permits that all came back at once would send a
  // wave of quick requests and then one of slow ones, which would pass for a climb.
  if is_even(probe.before.unevenness()) {
    @phase = :returning(probe.return_to)

    // Any other rise waits for a round, so that new baselines are measured with no queue in them.
    if probe.return_to == limit.max { judge.note_no_queue() }
  }

  none
}

// Adds to a rise, to undo the halving that didn't help.
pub fn Prober.restore(edit self, edit limit: Limit) {
  :returning(return_to) = @phase else return
  limit.raise_to(return_to)
  @phase = :waiting
}

// A failure cuts the limit that a probe would return to as well, so that its end doesn't undo that.
pub fn Prober.back_off(edit self) {
  match edit @phase {
    :waiting => {}
    :probing(probe) => probe.return_to = backed_off(probe.return_to)
    :returning(return_to) => return_to = backed_off(return_to)
  }
}

// The requests in flight that can't be expected to end as soon as the rest. Halving the whole limit
// could leave it below what they hold, and nothing would be admitted until they ended.
pub data LongRequests {
  count: Size,
  later_grants: F64,  // How many permits have been granted since each began, added up.
}

// The limit that a probe tries next. It withholds half of the permits that aren't held for long.
fn LongRequests.limit_to_try(self, limit: Int) -> Int {
  require limit >= 1
  claim 1 <= result <= limit

  if @count < limit { @count + halved(limit - @count) } else { limit }
}

// One halving of the limit, with the latencies from before and after it.
pub type Probe<Kind: Key + Copy + Owned> {
  pub readonly old_in_flight: Size,
  pub readonly long: LongRequests,
  before: Sample<Kind>,
  after: Sample<Kind> = Sample.new(),
  new_limit: Int,
  return_to: Int,  // The limit from before it, less the cuts for any failures since.
  limit_ratio: F64,
  size: F64,  // This is fixed at the start, so that a straggler can't prolong the probe.
  extra_size: F64 = 0.0,  // The successes added to `size`, to outlast long requests.
  last_in_flight: Size = 0,
}

fn Probe.new(
  take before: Sample<Kind>,
  old_in_flight: Size,
  old_limit: Int,
  new_limit: Int,
  long: LongRequests,
) -> Probe<Kind> {
  size = probe_size(new_limit, before.unevenness())
  Probe {
    before,
    old_in_flight,
    new_limit,
    return_to: old_limit,
    long,
    limit_ratio: F64(new_limit) / F64(old_limit),
    size,
  }
}

// Adds a success, and returns whether that's enough. It never is while the load is falling, since
// the requests that are left to finish are the slow ones.
fn Probe.add(edit self, kind: Kind, latency: Duration, in_flight: Size) -> Bool {
  is_falling = in_flight < @last_in_flight
  @last_in_flight = in_flight
  @after.add(kind, latency)
  if @after.size() < @size + @extra_size or is_falling { return false }
  if not @is_waiting_for_long() { return true }
  @extra_size += @after.size()
  false
}

// If latency has fallen only a little, the long requests may be what overloads the service. Another
// halving would then just starve the rest, until some of the long ones have ended.
fn Probe.is_waiting_for_long(self) -> Bool {
  @after.size() * F64(@long.count) < @long.later_grants
    and @has_helped()
    and not @has_fallen_as_for(whole_halving)
}

// Whether latency fell with the limit.
fn Probe.has_helped(self) -> Bool { @has_fallen_as_for(@limit_ratio) }

// Whether latency fell enough for a limit that fell to `limit_ratio` of what it was. A halving
// takes off a quarter if only half of the latency depends on the load, and has to pass. The cube
// root asks it for a fifth, and asks less of a smaller step.
fn Probe.has_fallen_as_for(self, limit_ratio: F64) -> Bool {
  @after.is_below(@before, limit_ratio.cbrt())
}
