// Estimates how much concurrent work a service can handle.

must only panic explicitly

import ./judge { Judge }
import ./limit { Limit, backed_off }
import ./probe { LongRequests, Probe, Watch }
import ./sample { Sample }
import ./success { Success }
import ./unevenness { is_even }

pub type Estimate<Kind: Key + Copy + Owned> {
  pub readonly limit: Limit,
  judge: Judge<Kind> = Judge.new(),
  watch: Watch<Kind> = Watch.new(),
  probe: Probe<Kind>? = none,
  return_to: Int = 0,  // The limit from before a probe, while a rise may restore it, or else 0.
}

pub fn Estimate.new(limit: Limit) -> Estimate<Kind> { Estimate { limit } }

// Learns from a request that succeeded. This returns whether latency cut the limit, which a probe
// doesn't count as. `find_long` is only called when a probe is due to lower the limit.
pub fn Estimate.note_success(
  edit self,
  success: Success<Kind>,
  find_long: fn(Sample<Kind>) -> LongRequests,
) -> ignorable Bool {
  claim if @limit.value > old @limit.value { 2 * success.in_flight >= old @limit.value }
  claim if result { @limit.value < old @limit.value }
  claim @limit.min == old @limit.min and @limit.max == old @limit.max

  // A probe doesn't wait for the long requests to end.
  if not @judge.skips(running: max(success.in_flight - (@probe?.long.count else 0), 0)) {
    if @follow_latency(success) { return true }
    @advance_probe(success, find_long)
  }

  if @judge.grow_if_busy(success.in_flight, edit @limit) {
    @limit.raise_to(replace(edit @return_to, 0))
  }

  @keep_share_going(success)
  false
}

// Returns whether latency cut the limit.
fn Estimate.follow_latency(edit self, success: Success<Kind>) -> Bool {
  reading = @judge.measure(success, @probe?.old_in_flight) else return false

  // A probe holds the limit still, and only a climb interrupts it.
  if @probe is not none and reading.trend() is not :climbed { return false }
  if reading.trend() is not :steady { @restart_watch() }
  @judge.follow(reading, success.now, edit @limit)
}

// Learns from any request that failed, even one that shares an earlier cut.
pub fn Estimate.note_failure(edit self) { @judge.note_failure() }

// Cuts the limit because a request failed.
pub fn Estimate.back_off(edit self) {
  @limit.lower_to(backed_off(@limit.value))
  @return_to = backed_off(@return_to)
}

// Starts a probe if one is due, or goes on with the one that's running.
fn Estimate.advance_probe(
  edit self,
  success: Success<Kind>,
  find_long: fn(Sample<Kind>) -> LongRequests,
) {
  if edit @probe is some(probe) {
    if probe.add(success.kind, success.latency, success.in_flight) {
      @conclude_probe(success.in_flight, find_long)
    }
  } else if @limit.value > @limit.min {
    // If no success were busy, the limit could never come back from a probe.
    is_full = @limit.value == @limit.max and success.was_full and @limit.is_busy(success.in_flight)
    if @watch.observe(success.kind, success.latency, is_full, @limit.max) is some(before) {
      @start_probe(before, success.in_flight, find_long(before))
    }
  }
}

fn Estimate.start_probe(edit self, take before: Sample<Kind>, in_flight: Size, long: LongRequests) {
  lowered = max(long.limit_to_try(@limit.value), @limit.min)
  if lowered == @limit.value { return }

  @return_to = @limit.value
  @probe = Probe.new(before, in_flight, old_limit: @limit.value, new_limit: lowered, long: long)
  @limit.lower_to(lowered)
  @judge.note_lowering()
}

// Requests that began just before a probe can turn out to be long. So that they can't shut a class
// out of its share, it gets its last permit back, and the limit comes down again as others end.
fn Estimate.keep_share_going(edit self, success: Success<Kind>) {
  lowered = @probe?.new_limit else return
  if success.is_last_of_share {
    @limit.raise_to(min(success.in_flight, @return_to))
  } else if @limit.value > lowered {
    @limit.lower_to(@limit.value - 1)
  }
}

// The limit is halved for as long as that helps, and the halving that doesn't is undone.
fn Estimate.conclude_probe(
  edit self,
  in_flight: Size,
  find_long: fn(Sample<Kind>) -> LongRequests,
) {
  probe = @probe.take() else return
  @watch.charge(probe.extra_size)

  // With uneven latency the limit has to grow back. Permits that all came back at once would send a
  // wave of quick requests and then one of slow ones, which would pass for a climb.
  if not is_even(probe.before.unevenness()) { @return_to = 0 }
  if probe.has_helped() {
    @judge.note_queue(probe.after.unevenness_within_kinds())
    @return_to = 0
    @start_probe(probe.after, in_flight, find_long(probe.after))
  } else {
    // Any other rise waits for a round, so that new baselines are measured with no queue in them.
    if @return_to == @limit.max { @judge.note_no_queue() }
  }
}

// Latency has moved, so what it was before is nothing to compare with.
fn Estimate.restart_watch(edit self) {
  @watch = Watch.new()
  @probe = none
  @return_to = 0
}
