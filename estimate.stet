// Estimates how much concurrent work a service can handle. The numbers here are a heuristic, but
// the limit can't leave its bounds whatever they are.

must only panic explicitly

import ./latency { Baseline, Reading, Round }
import ./probe { LongRequests, Probe, Watch }
import ./sample { Sample }
import ./success { Success }
import ./unevenness { for_rounds, is_even }

// A failure takes off one part in this many of the limit.
const backoff_divisor = 10

// A cut for latency aims at this slowdown. It's below 1 so that the service's queue empties.
const target_slowdown = 0.8

// The least fraction of the limit that a cut for latency leaves.
const deepest_cut = 0.4

// A slowdown below this is clearly better than the baseline.
const beaten_slowdown = 0.95

// Two readings clearly differ if the smaller is at most this fraction of the larger.
const clear_change = 0.8

// How much of the unevenness outlasts a more even round, which may just have had few slow requests.
const unevenness_kept = 0.95

// A round of this many requests can't lack slow ones by luck, if at least one in 100 is slow.
const telling_size = 2000.0

// So the slow ones are gone if it's this many times more even than expected, and only this much of
// the unevenness is then kept.
const gone_factor = 10.0
const unevenness_kept_once_gone = 0.5

pub type Estimate<Kind: Key + Copy + Owned> {
  pub readonly min_limit: Int,
  pub readonly max_limit: Int,
  pub readonly limit: Int,
  baselines: Map<Kind, Baseline> = Map(),
  round: Round = Round.new(),
  to_skip: Size? = none,  // Successes to leave unmeasured, or none for all that are in flight.
  may_grow: Bool = false,  // The last round earned a rise, which hasn't been needed yet.
  before_cut: Reading? = none,  // The last reading, if it led to a cut.
  is_repeat_cut: Bool = false,  // That cut came straight after another.
  unevenness: F64 = 0.0,  // Of normal latency, so a climb or a fall doesn't add to it.
  watch: Watch<Kind> = Watch.new(),
  probe: Probe<Kind>? = none,
  return_to: Int = 0,  // The limit from before a probe, while a rise may restore it, or else 0.
} where 1 <= min_limit <= limit <= max_limit and 0 <= return_to <= max_limit

pub fn Estimate.new(min_limit: Int, max_limit: Int, limit: Int) -> Estimate<Kind> {
  require 1 <= min_limit <= limit <= max_limit

  Estimate { min_limit, max_limit, limit }
}

// Learns from a request that succeeded. This returns whether latency cut the limit, which a probe
// doesn't count as. `find_long` is only called when a probe is due to lower the limit.
pub fn Estimate.note_success(
  edit self,
  success: Success<Kind>,
  find_long: fn(Sample<Kind>) -> LongRequests,
) -> ignorable Bool {
  claim if @limit > old @limit { 2 * success.in_flight >= old @limit }
  claim if result { @limit < old @limit }
  claim @min_limit == old @min_limit and @max_limit == old @max_limit

  // The first requests to finish are the quickest, and would make the baseline too low. Those that
  // were running at a cut show the load from before it. Some may have failed since, and a probe
  // doesn't wait for the long ones.
  running = max(success.in_flight - (@probe?.long.count else 0), 0)
  to_skip = min(@to_skip else running, running)
  @to_skip = max(to_skip - 1, 0)
  var is_cut = false
  if to_skip == 0 {
    limit = @limit
    if @measure(success) is some(reading) { @judge(reading, success.now) }
    is_cut = @limit < limit
    @advance_probe(success, find_long)
  }

  // The rise waits for a busy moment, since a round may well end at the quiet end of a batch.
  if @may_grow and @is_busy(success) { @grow() }
  if not is_cut { @keep_share_going(success) }
  is_cut
}

fn Estimate.is_busy(self, success: Success<Kind>) -> Bool {
  success.in_flight >= @limit - success.in_flight
}

// Forgets the successes that were leading up to a rise. The next round is brief, since a long one
// might never fit between failures, and the limit could then only fall.
pub fn Estimate.note_failure(edit self) {
  @round = Round.brief()
  @may_grow = false
}

// Cuts the limit because a request failed.
pub fn Estimate.back_off(edit self) {
  @limit = max(@limit - @limit.ceil_div(backoff_divisor), @min_limit)
  @return_to -= @return_to.ceil_div(backoff_divisor)
}

fn Estimate.measure(edit self, success: Success<Kind>) -> Reading? {
  edit baseline = @baselines.get_or_insert(success.kind, Baseline.new())
  slowdown = try baseline.observe(success.latency, success.now, @unevenness, success.peers)
  if @probe is some(probe) { @round.allow_for_fall_from(probe.old_in_flight) }
  @round.add(slowdown, success.in_flight, @suspected_unevenness())
}

// A cut may have been for slow requests that are normal, but too rare to have been seen before.
// Only a round that's long enough to hold more of them can tell.
fn Estimate.suspected_unevenness(self) -> F64 { max(@unevenness, @before_cut?.unevenness else 0.0) }

// Each cut for latency is also an experiment, and the next reading says if the baselines are right.
fn Estimate.judge(edit self, reading: Reading, now: MonotonicTime) {
  // A probe holds the limit still, and only a climb interrupts it.
  if @probe is not none and reading.agrees() { return }
  if reading.has_fallen() or not reading.agrees() { @restart_watch() }

  suspected_unevenness = @suspected_unevenness()
  before_cut = @before_cut.take()
  @may_grow = false

  // The round before a first cut may be partly from before the climb. It then reads too low, and a
  // cut that worked would look futile.
  is_futile = @is_repeat_cut and before_cut is some(before) and was_futile(before, reading)

  if reading.has_fallen() {
    // A rise would fill the gap with a queue, which the baselines would then come down to meet.
    for _, edit baseline in @baselines { baseline.remeasure_after_fall(now) }
  } else if reading.agrees() {
    @unevenness = max(reading.unevenness, for_rounds(faded(@unevenness, reading)))
    if before_cut is not none and not is_even(@unevenness) {
      // One round is too noisy to say if the baselines are off, and the queue is at its shortest.
      for _, edit baseline in @baselines { baseline.refine() }
    } else if before_cut is not none and reading.slowdown < beaten_slowdown {
      // If a cut beat the baselines, they were measured with a queue in them.
      @baselines.clear()
    } else {
      @may_grow = true
    }
  } else if @limit == @min_limit or is_futile {
    // Less load won't help, so this is the service's new normal.
    @unevenness = max(reading.unevenness, suspected_unevenness)
    @baselines.clear()
  } else {
    @cut(reading)
    @is_repeat_cut = before_cut is not none
  }
}

// What's left of the unevenness after a round that agreed. The stragglers of a slow spell can make
// rounds very long, so it has to go quickly once they're plainly gone.
fn faded(unevenness: F64, reading: Reading) -> F64 {
  is_gone = reading.size >= telling_size and reading.unevenness < unevenness / gone_factor
  unevenness * if is_gone { unevenness_kept_once_gone } else { unevenness_kept }
}

// Whether the load really fell after a cut, and latency stayed about where it was. If the cause is
// a queue, latency falls in step with the load, so the square root lies halfway between the two.
// Latency that's still climbing settles nothing.
fn was_futile(before: Reading, after: Reading) -> Bool {
  load_ratio = after.mean_in_flight / before.mean_in_flight
  latency_ratio = after.slowdown / before.slowdown
  load_ratio <= clear_change and load_ratio.sqrt() < latency_ratio < 1.0 / clear_change
}

fn Estimate.grow(edit self) {
  @limit = max(@limit + min(@limit.isqrt(), @max_limit - @limit), @return_to)
  @return_to = 0
  @may_grow = false
}

// Once a service is saturated, its latency is in proportion to its load.
fn Estimate.cut(edit self, reading: Reading) {
  require @limit > @min_limit

  fraction = max(target_slowdown / reading.slowdown, deepest_cut)
  @limit = (F64(@limit) * fraction).round().to_int_clamped(@min_limit, @limit - 1)
  @to_skip = none
  @before_cut = reading
}

// Starts a probe if one is due, or goes on with the one that's running.
fn Estimate.advance_probe(
  edit self,
  success: Success<Kind>,
  find_long: fn(Sample<Kind>) -> LongRequests,
) {
  if edit @probe is some(probe) {
    if probe.add(success.kind, success.latency, success.in_flight) {
      @conclude_probe(success.in_flight, find_long)
    }
  } else if @limit > @min_limit {
    // If no success were busy, the limit could never come back from a probe.
    is_full = @limit == @max_limit and success.was_full and @is_busy(success)
    if @watch.observe(success.kind, success.latency, is_full, @max_limit) is some(before) {
      @start_probe(before, success.in_flight, find_long(before))
    }
  }
}

fn Estimate.start_probe(edit self, take before: Sample<Kind>, in_flight: Size, long: LongRequests) {
  lowered = max(long.limit_to_try(@limit), @min_limit)
  if lowered == @limit { return }

  @return_to = @limit
  @probe = Probe.new(before, in_flight, old_limit: @limit, new_limit: lowered, long: long)
  @limit = lowered
  @round = Round.new()
  @to_skip = none
  @may_grow = false
}

// Requests that began just before a probe can turn out to be long. So that they can't shut a class
// out of its share, it gets its last permit back, and the limit comes down again as others end.
fn Estimate.keep_share_going(edit self, success: Success<Kind>) {
  lowered = @probe?.new_limit else return
  if success.is_last_of_share {
    @limit = max(@limit, min(success.in_flight, @return_to))
  } else if @limit > max(lowered, @min_limit) {
    @limit -= 1
  }
}

// The limit is halved for as long as that helps, and the halving that doesn't is undone.
fn Estimate.conclude_probe(
  edit self,
  in_flight: Size,
  find_long: fn(Sample<Kind>) -> LongRequests,
) {
  probe = @probe.take() else return
  @watch.charge(probe.extra_size)

  // With uneven latency the limit has to grow back. Permits that all came back at once would send a
  // wave of quick requests and then one of slow ones, which would pass for a climb.
  if not is_even(probe.before.unevenness()) { @return_to = 0 }
  if probe.has_helped() {
    // The baselines were measured with a queue in them, which also evened latency out.
    @baselines.clear()
    @unevenness = for_rounds(probe.after.unevenness_within_kinds())
    @round = Round.new()
    @return_to = 0
    @start_probe(probe.after, in_flight, find_long(probe.after))
  } else {
    // Any other rise waits for a round, so that new baselines are measured with no queue in them.
    @may_grow = @return_to == @max_limit
  }
}

// Latency has moved, so what it was before is nothing to compare with.
fn Estimate.restart_watch(edit self) {
  @watch = Watch.new()
  @probe = none
  @return_to = 0
}
