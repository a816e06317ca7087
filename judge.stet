// How the limit follows latency. Each round of successes is judged against the baselines, and earns
// a rise, causes a cut, or shows that the baselines have to be measured again.

must only panic explicitly

import ./latency { Baseline, Reading, Round }
import ./limit { Limit }
import ./success { Success }
import ./unevenness { for_rounds, is_even }

// A cut for latency aims at this slowdown. It's below 1 so that the service's queue empties.
const target_slowdown = 0.8

// The least fraction of the limit that a cut for latency leaves.
const deepest_cut = 0.4

// A slowdown below this is clearly better than the baseline.
const beaten_slowdown = 0.95

// Two readings clearly differ if the smaller is at most this fraction of the larger.
const clear_change = 0.8

// How much of the unevenness outlasts a more even round, which may just have had few slow requests.
const unevenness_kept = 0.95

// A round of this many requests can't lack slow ones by luck, if at least one in 100 is slow.
const telling_size = 2000.0

// So the slow ones are gone if it's this many times more even than expected, and only this much of
// the unevenness is then kept.
const gone_factor = 10.0
const unevenness_kept_once_gone = 0.5

pub type Judge<Kind: Key + Copy + Owned> {
  baselines: Map<Kind, Baseline> = Map(),
  round: Round = Round.new(),
  to_skip: Size? = none,   // Successes to leave unmeasured, or none for all that are in flight.
  may_grow: Bool = false,  // The last round earned a rise, which hasn't been needed yet.
  last_cut: Cut? = none,   // If the last round led to one.
  unevenness: F64 = 0.0,   // Of normal latency, so a climb or a fall doesn't add to it.
}

// Each cut for latency is also an experiment, and the next reading says if the baselines are right.
// A cut `is_repeat` if it came straight after another.
type Cut { cause: Reading, is_repeat: Bool }

pub fn Judge.new() -> Judge<Kind> { Judge {} }

// Counts a success, and returns whether to leave it unmeasured. The first requests to finish are
// the quickest, and would make the baseline too low. Those that were running at a cut show the load
// from before it. Some may have failed since, so this waits for no more than are still `running`.
pub fn Judge.skips(edit self, running: Size) -> Bool {
  to_skip = min(@to_skip else running, running)
  @to_skip = max(to_skip - 1, 0)
  to_skip > 0
}

// Adds a success to the round, and returns the round's reading if that completes it. If the load
// has just been lowered, `old_in_flight` is what it was.
pub fn Judge.measure(edit self, success: Success<Kind>, old_in_flight: Size?) -> Reading? {
  edit baseline = @baselines.get_or_insert(success.kind, Baseline.new())
  slowdown = try baseline.observe(success.latency, success.now, @unevenness, success.peers)
  if old_in_flight is some(count) { @round.allow_for_fall_from(count) }
  @round.add(slowdown, success.in_flight, @suspected_unevenness())
}

// A cut may have been for slow requests that are normal, but too rare to have been seen before.
// Only a round that's long enough to hold more of them can tell.
fn Judge.suspected_unevenness(self) -> F64 {
  max(@unevenness, @last_cut?.cause.unevenness else 0.0)
}

// Acts on a round's reading, and returns whether that cut the limit.
pub fn Judge.follow(
  edit self,
  reading: Reading,
  now: MonotonicTime,
  edit limit: Limit,
) -> ignorable Bool {
  claim if result { limit.value < old limit.value } else { limit.value == old limit.value }

  @may_grow = false
  match reading.trend() {
    :fallen => @follow_fall(now)
    :steady => @follow_steady(reading)
    :climbed if limit.value == limit.min or @is_cutting_futile(reading) => @accept_climb(reading)
    :climbed => {
      @cut(reading, edit limit)
      return true
    }
  }

  @last_cut = none
  false
}

// A rise would fill the gap with a queue, which the baselines would then come down to meet.
fn Judge.follow_fall(edit self, now: MonotonicTime) {
  for _, edit baseline in @baselines { baseline.remeasure_after_fall(now) }
}

fn Judge.follow_steady(edit self, reading: Reading) {
  @unevenness = max(reading.unevenness, for_rounds(faded(@unevenness, reading)))
  if @last_cut is not none and not is_even(@unevenness) {
    // One round is too noisy to say if the baselines are off, and the queue is at its shortest.
    for _, edit baseline in @baselines { baseline.refine() }
  } else if @last_cut is not none and reading.slowdown < beaten_slowdown {
    // If a cut beat the baselines, they were measured with a queue in them.
    @baselines.clear()
  } else {
    @may_grow = true
  }
}

// What's left of the unevenness after a round that agreed. The stragglers of a slow spell can make
// rounds very long, so it has to go quickly once they're plainly gone.
fn faded(unevenness: F64, reading: Reading) -> F64 {
  is_gone = reading.size >= telling_size and reading.unevenness < unevenness / gone_factor
  unevenness * if is_gone { unevenness_kept_once_gone } else { unevenness_kept }
}

// The round before a first cut may be partly from before the climb. It then reads too low, and a
// cut that worked would look futile.
fn Judge.is_cutting_futile(self, reading: Reading) -> Bool {
  @last_cut is some(cut) and cut.is_repeat and was_futile(cut.cause, reading)
}

// Whether the load really fell after a cut, and latency stayed about where it was. If the cause is
// a queue, latency falls in step with the load, so the square root lies halfway between the two.
// Latency that's still climbing settles nothing.
fn was_futile(before: Reading, after: Reading) -> Bool {
  load_ratio = after.mean_in_flight / before.mean_in_flight
  latency_ratio = after.slowdown / before.slowdown
  load_ratio <= clear_change and load_ratio.sqrt() < latency_ratio < 1.0 / clear_change
}

// Less load won't help, so this is the service's new normal.
fn Judge.accept_climb(edit self, reading: Reading) {
  @unevenness = max(reading.unevenness, @suspected_unevenness())
  @baselines.clear()
}

// Once a service is saturated, its latency is in proportion to its load.
fn Judge.cut(edit self, reading: Reading, edit limit: Limit) {
  require limit.value > limit.min

  limit.cut(max(target_slowdown / reading.slowdown, deepest_cut))
  @to_skip = none
  @last_cut = Cut { cause: reading, is_repeat: @last_cut is not none }
}

// Makes the rise that the last round earned, if any, and returns whether it did. That waits for a
// busy moment, since a round may well end at the quiet end of a batch.
pub fn Judge.grow_if_busy(edit self, in_flight: Size, edit limit: Limit) -> Bool {
  if not (@may_grow and limit.is_busy(in_flight)) { return false }
  limit.grow()
  @may_grow = false
  true
}

// Forgets the successes that were leading up to a rise. The next round is brief, since a long one
// might never fit between failures, and the limit could then only fall.
pub fn Judge.note_failure(edit self) {
  @round = Round.brief()
  @may_grow = false
}

// The rest is for a probe to say what it has done or found.

// The limit has been lowered, so the round so far is from another load.
pub fn Judge.note_lowering(edit self) {
  @round = Round.new()
  @to_skip = none
  @may_grow = false
}

// The baselines were measured with a queue in them, which also evened latency out. `unevenness` is
// that of latency with a shorter queue.
pub fn Judge.note_queue(edit self, unevenness: F64) {
  @baselines.clear()
  @unevenness = for_rounds(unevenness)
  @round = Round.new()
}

// There was no queue, so the limit can rise without waiting for a round.
pub fn Judge.note_no_queue(edit self) { @may_grow = true }
