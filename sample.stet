// Compares the latencies of two stretches of requests. It needs no baseline, so it still works when
// the baselines are wrong.

must only panic explicitly

import ./latency { to_micros }
import ./unevenness { Tally, for_probes }

// How many standard errors a comparison allows for luck.
const luck_allowance = 1.5

// A request is long if it takes more than this many times the mean.
const long_factor = 4.0

// The latencies of a stretch of requests, in microseconds.
pub type Sample<Kind: Key + Copy + Owned> {
  whole: Tally = Tally.new(),
  kinds: Map<Kind, Tally> = Map(),
}

pub fn Sample.new() -> Sample<Kind> { Sample {} }

pub fn Sample.add(edit self, kind: Kind, latency: Duration) {
  micros = to_micros(latency)
  @whole.add(micros)
  @kinds.get_or_insert(kind, Tally.new()).add(micros)
}

pub fn Sample.size(self) -> F64 { @whole.count }

// Whether a request that's still running is long, by its time so far or by what its kind takes.
// Of a kind that hasn't been seen to end, it has to be assumed.
pub fn Sample.is_long(self, kind: Kind, elapsed: Duration) -> Bool {
  tally = @kinds.get(kind) else return true
  max(to_micros(elapsed), tally.mean()) > long_factor * @whole.mean()
}

// How much requests differ from others of their own kind.
pub fn Sample.unevenness_within_kinds(self) -> F64 {
  var total = 0.0
  for _, tally in @kinds { total += tally.count * tally.unevenness() }
  total / @size()
}

// How much requests differ, whether within a kind or between kinds. It's 0 for mere jitter.
pub fn Sample.unevenness(self) -> F64 {
  for_probes(max(@unevenness_within_kinds(), @whole.unevenness()))
}

// Whether latency is under `fraction` of what it was before, by more than luck would explain. Each
// request is compared with its own kind, so that a change in the mix doesn't look like a fall.
pub fn Sample.is_below(self, before: Sample<Kind>, fraction: F64) -> Bool {
  var count = 0.0, ratio_sum = 0.0, sum_variance = 0.0
  for kind, now in @kinds {
    earlier = before.kinds.get(kind) else continue
    count += now.count
    ratio_sum += now.sum / earlier.mean()
    sum_variance += earlier.unevenness() * now.count * (1.0 + now.count / earlier.count)
  }

  ratio_sum + luck_allowance * sum_variance.sqrt() < fraction * count
}
