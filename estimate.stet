// Estimates how much concurrent work a service can handle. A Judge moves the limit with
// latency, and a Prober takes it over now and then. This decides which of them has it.

must only panic explicitly

import ./judge { Judge }
import ./limit { Limit, backed_off }
import ./probe { LongRequests, Prober }
import ./sample { Sample }
import ./success { Success }

pub type Estimate<Kind: Key + Copy + Owned> {
  pub readonly limit: Limit,
  judge: Judge<Kind> = Judge.new(),
  prober: Prober<Kind> = Prober.new(),
}

pub fn Estimate.new(limit: Limit) -> Estimate<Kind> { Estimate { limit } }

// Learns from a request that succeeded. This returns whether latency cut the limit, which a probe
// doesn't count as. `find_long` is only called when a probe is due to lower the limit. It's
// inline because it's on the path of every success.
pub inline fn Estimate.note_success(
  edit self,
  success: Success<Kind>,
  find_long: fn(Sample<Kind>) -> LongRequests,
) -> ignorable Bool {
  claim if @limit.value > old @limit.value { 2 * success.in_flight >= old @limit.value }
  claim if result { @limit.value < old @limit.value }
  claim @limit.min == old @limit.min and @limit.max == old @limit.max

  // A probe doesn't wait for the long requests to end.
  long_count = @prober.probe()?.long.count else 0
  if not @judge.skips(running: max(success.in_flight - long_count, 0)) {
    if @follow_latency(success) { return true }
    if @prober.observe(success, @limit, edit @judge) is some(recent) {
      long = find_long(recent)
      @prober.halve(recent, long, success.in_flight, edit @limit, edit @judge)
    }
  }

  if @prober.probe() is some(probe) {
    probe.keep_share_going(success, edit @limit)
  } else if @judge.grow_if_busy(success.in_flight, edit @limit) {
    @prober.restore(edit @limit)
  }

  false
}

// Returns whether latency cut the limit.
fn Estimate.follow_latency(edit self, success: Success<Kind>) -> Bool {
  reading = @judge.measure(success, @prober.probe()?.old_in_flight) else return false

  // A probe holds the limit still, and only a climb interrupts it.
  if @prober.probe() is not none and reading.trend() is not :climbed { return false }

  // Once latency has moved, what it was before is nothing for a probe to compare with.
  if reading.trend() is not :steady { @prober = Prober.new() }
  @judge.follow(reading, success.now, edit @limit)
}

// Learns from any request that failed, even one that shares an earlier cut.
pub fn Estimate.note_failure(edit self) { @judge.note_failure() }

// Cuts the limit because a request failed.
pub fn Estimate.back_off(edit self) {
  @limit.lower_to(backed_off(@limit.value))
  @prober.back_off()
}
