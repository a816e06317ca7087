// Compares recent latency with a long-run baseline. A slowdown is a latency divided by its
// baseline, so 1 is normal for quick and slow requests alike. The sizes below are for even
// latency.

must only panic explicitly

import ./unevenness { Tally, for_rounds }

// Latency agrees with the baseline up to this slowdown.
const tolerated_slowdown = 1.5

// How many requests a baseline is first measured over.
const warm_up_size = 50.0

// About how many requests the long-run average remembers.
const memory_size = 256.0

// Both of those are multiplied by this many times the unevenness, or by enough for the warm-up to
// have this many times the requests that were in flight at once.
const baseline_stretch = 3.0

// After latency falls, this many of the old latencies pass before a baseline is measured again.
const settling_time = 2.0

// A streak has to be as long as this many rounds at its own load. When the load rises, the quick
// requests finish first, and can fill one.
const streak_rounds = 3.0

// The fewest requests that a round is judged on.
const min_round_size = 30

// To show a climb in uneven latency, a round must exceed the tolerance by about this many of its
// slow requests.
const climb_evidence = 30.0

// A request that's too quick for the clock counts as one tick, so that no mean is 0.
pub fn to_micros(latency: Duration) -> F64 { F64(max(latency, 1us).micros()) }

// The usual latency of one kind of request, in microseconds.
//
// After its warm-up, it follows the long-run average down but never up. If it rose with the
// average, it would come to accept the queue that the limiter is there to prevent.
pub type Baseline {
  samples: F64 = 0.0,
  average: F64 = 0.0,
  usual: F64 = F64.infinity(),  // During the warm-up, this is the highest that it may come out.
  is_warm: Bool = false,
  peak_peers: Size = 0,
  settles_at: MonotonicTime = MonotonicTime.distant_past(),  // The warm-up waits until then.
  streak: Streak = Streak {},
}

// The latest requests in a row that were far quicker than a baseline.
type Streak { size: F64 = 0.0, peak_peers: Size = 0 }

pub fn Baseline.new() -> Baseline { Baseline {} }

// Learns from a latency and returns its slowdown, or none during the warm-up. `peers` is how many
// other requests of its kind are in flight.
pub fn Baseline.observe(
  edit self,
  latency: Duration,
  now: MonotonicTime,
  unevenness: F64,
  peers: Size,
) -> F64? {
  if now < @settles_at { return none }
  micros = to_micros(latency)
  if @has_fallen_with_load(micros, unevenness, peers) {
    @remeasure_after_fall(now)
    return none
  }

  // A batch finishes from quickest to slowest, so a fair mean has to span several whole ones.
  @peak_peers = max(@peak_peers, peers)
  stretch = max(baseline_stretch * max(unevenness, F64(@peak_peers) / warm_up_size), 1.0)
  @samples = min(@samples + 1.0, memory_size * stretch)
  @average += (micros - @average) / @samples

  // Once a warm-up is sure to come out at its highest, going on would only hide an overload.
  was_warm = @is_warm
  needed = warm_up_size * stretch
  if @samples >= needed or @samples * @average >= needed * @usual { @is_warm = true }
  if @samples >= needed and @average < @usual { @usual = @average }
  if was_warm { micros / @usual } else { none }
}

// A warm-up or a round that began under a heavy load takes far longer under a light one, and would
// show a fall too late. So a streak shows it instead.
fn Baseline.has_fallen_with_load(edit self, micros: F64, unevenness: F64, peers: Size) -> Bool {
  if micros * tolerated_slowdown >= min(@average, @usual) {
    @streak = Streak {}
    return false
  }

  @streak = Streak { size: @streak.size + 1.0, peak_peers: max(@streak.peak_peers, peers) }
  round_size = max(min_round_size, @streak.peak_peers)
  @peak_peers > 2 * round_size
    and @streak.size >= streak_rounds * F64(round_size) * (1.0 + unevenness)
}

// Repeats the warm-up for a baseline that's roughly right. It can rise only as far as the
// tolerance, so that an overload which begins meanwhile isn't taken for normal.
pub fn Baseline.refine(edit self) { self = Baseline { usual: @usual * tolerated_slowdown } }

// Repeats the warm-up for a baseline that's far too high, once the slow requests that are still
// running have had time to finish.
pub fn Baseline.remeasure_after_fall(edit self, now: MonotonicTime) {
  wait = 1us * (settling_time * @average).to_int_clamped(0, Int.max_value())
  self = Baseline { usual: @usual, settles_at: now + wait }
}

// What a round of `size` requests showed. `error` is the standard error of the mean `slowdown`. A
// round that was too short for the unevenness `is_rough`, since it may have held no slow request.
pub data Reading {
  slowdown: F64,
  error: F64,
  mean_in_flight: F64,
  unevenness: F64,
  size: F64,
  is_rough: Bool,
}

// Where latency is, compared with the baseline.
pub type Trend = fallen | steady | climbed

// Latency has fallen if it's below the baseline by more than it may be above it.
pub fn Reading.trend(self) -> Trend {
  if @beyond_tolerance() > 0.0 { return :climbed }
  if not @is_rough and (@slowdown + @error) * tolerated_slowdown < 1.0 { :fallen } else { :steady }
}

// Taking off the error keeps noise, or one straggler, from passing for a climb.
fn Reading.beyond_tolerance(self) -> F64 { @slowdown - @error - tolerated_slowdown }

// The successes since the last reading. A round has as many as were in flight at once, so that it
// lasts about as long as one request. If latency is uneven, it lasts as long as a slow one.
pub type Round {
  is_brief: Bool = false,
  slowdowns: Tally = Tally.new(),
  worst_slowdown: F64 = 0.0,
  peak_in_flight: Size = 0,
  deepest_fall: Int = 0,  // The most that the load has been below its peak so far.
  in_flight_sum: F64 = 0.0,
}

pub fn Round.new() -> Round { Round {} }

// A round that can agree with the baseline as soon as if latency were even.
pub fn Round.brief() -> Round { Round { is_brief: true } }

// Allows for the slow requests that are left from a higher load before the round began.
pub fn Round.allow_for_fall_from(edit self, in_flight: Size) {
  @peak_in_flight = max(@peak_in_flight, in_flight)
}

// Adds a success. If that completes the round, this returns its reading and starts another.
pub fn Round.add(edit self, slowdown: F64, in_flight: Size, unevenness: F64) -> Reading? {
  @slowdowns.add(slowdown)
  @worst_slowdown = max(@worst_slowdown, slowdown)
  @peak_in_flight = max(@peak_in_flight, in_flight)
  @deepest_fall = max(@deepest_fall, @peak_in_flight - in_flight)
  @in_flight_sum += F64(in_flight)
  if @slowdowns.count < @least_size() { return none }

  reading = @reading(unevenness)
  if not @is_conclusive(reading, unevenness) { return none }
  self = Round.new()
  reading
}

fn Round.least_size(self) -> F64 { F64(max(min_round_size, @peak_in_flight)) }

// Whether the round has seen enough to rule out luck. With even latency and a steady load, it
// always has.
fn Round.is_conclusive(self, reading: Reading, unevenness: F64) -> Bool {
  if reading.trend() is not :climbed { return @is_brief or not reading.is_rough }

  // When the load falls, the requests that are left to finish are the slow ones, so they can be at
  // most half of the round. They're allowed for twice over, since the unevenness is only a rough
  // measure of what each one adds.
  twice_fall = 2.0 * F64(@deepest_fall)
  reading.size >= twice_fall
    and reading.size * reading.beyond_tolerance() > (climb_evidence + twice_fall) * unevenness
}

fn Round.reading(self, expected_unevenness: F64) -> Reading {
  (size, slowdown) = (@slowdowns.count, @slowdowns.mean())

  // One straggler doesn't make a service uneven, but it confirms that an uneven one still is. So
  // the worst request counts only toward the unevenness that was expected.
  of_rest = @slowdowns.without(@worst_slowdown).variance() / (slowdown * slowdown)
  unevenness = for_rounds(max(of_rest, min(@slowdowns.unevenness(), expected_unevenness)))
  error = (@slowdowns.variance() / (size - 1.0)).sqrt()
  is_rough = size < @least_size() * (1.0 + expected_unevenness)
  Reading { slowdown, error, mean_in_flight: @in_flight_sum / size, unevenness, size, is_rough }
}
